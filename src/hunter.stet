// A predator: how it prowls, what it notices, and how it gives chase.
import ./grid { Cell, Direction }
import ./land { Land }
import ./sight { Tail }

// `stride` is how many squares it covers in a step along its beat, and `pace` is how many while it
// can see its prey. `rest` is how many steps it lies up at each end of the beat.
pub table Species | title: Str | letter: Str | stride: Size | pace: Size | rest: Size {
  hyena           | "Hyena"    | "H"         | 1            | 2          | 4
  leopard         | "Leopard"  | "L"         | 1            | 2          | 24
  cheetah         | "Cheetah"  | "C"         | 2            | 3          | 10
  lion            | "Lion"     | "Ω"         | 1            | 2          | 4
}

pub type Mood =
  | prowling
  | resting(steps_left: Size)
  | staring(at: Cell)  // It has just noticed a warthog, which has this one step to hide.
  | chasing(at: Cell)
  | stalking(last_sighting: Cell)
  | searching(steps_left: Size)
  | retreating(steps_left: Size)

// It walks back and forth between `heading_for` and `came_from`, which are the ends of its beat.
pub data Hunter {
  species: Species,
  at: Cell,
  heading_for: Cell,
  came_from: Cell,
  mood: Mood = :prowling,
}

// A warthog, as it looks to a hunter.
pub data Prey { at: Cell, tail: Tail }

const search_steps = 3
const retreat_steps = 16

pub fn Hunter.new(species: Species, from: Cell, to: Cell) -> Hunter {
  Hunter { species, at: from, heading_for: to, came_from: from }
}

// Both ends of a lion's beat are its lair. So to prowl is to walk home, and there it stays.
pub fn Hunter.lion(lair: Cell) -> Hunter { Hunter.new(:lion, lair, lair) }

// Only a lion has one.
pub fn Hunter.lair(self) -> Cell? {
  if @species is :lion { @heading_for } else { none }
}

// Whether it's a lion that's lying in wait.
pub fn Hunter.is_lying(self) -> Bool { @lair() == @at and @mood is :prowling | :resting(_) }

// A hunter that's retreating takes no notice of anything.
pub fn Hunter.is_dangerous(self) -> Bool { @mood is not :retreating(_) }

// Where the warthog is that it has its eyes on.
pub fn Hunter.quarry(self) -> Cell? {
  match @mood {
    :staring(cell) | :chasing(cell) => cell
    :prowling | :resting(_) | :stalking(_) | :searching(_) | :retreating(_) => none
  }
}

// Which way its next step along its beat will go.
pub fn Hunter.heading(self, land: Land) -> Direction? {
  if @mood is not :prowling { return none }
  next = land.step_toward(@at, @heading_for)
  Direction.all.first_where(direction => @at.neighbor(direction) == next)
}

// Plays the hunter's step. Returns the square that it pounced on, if it reached a warthog.
pub fn Hunter.act(edit self, land: Land, prey: [Prey]) -> Cell? {
  // It only ever has its eyes on a warthog that it could see, by everyone's rule of sight.
  claim if @quarry() is some(cell) {
    any animal in prey {
      animal.at == cell and sight.sees(land, old @at, cell, animal.tail)
    }
  }

  // Unless it's retreating, it never overlooks one.
  claim if old @mood is not :retreating(_)
      and any animal in prey { sight.sees(land, old @at, animal.at, animal.tail) } {
    @quarry() is not none
  }

  // It pounces only on its quarry, only from the same square, and never without a step's warning.
  claim if result is some(cell) {
    @quarry() == cell and @at == cell and old @mood is not :prowling | :resting(_) | :retreating(_)
  }

  // Only the sight of a warthog puts it on the alert, and it never begins a retreat by itself.
  claim if old @mood is :prowling | :resting(_) | :retreating(_) {
    @mood is :prowling | :resting(_) | :retreating(_) | :staring(_)
  }

  claim if @mood is :retreating(_) { old @mood is :retreating(_) }

  // Once it's on the alert, it pounces whenever it reaches its quarry.
  claim if @quarry() == @at and old @mood is not :prowling | :resting(_) { result == @at }

  // Its quarry is the nearest that it sees. It stands and stares, or else runs straight at it.
  claim if @quarry() is some(cell) {
    every animal in prey {
      not sight.sees(land, old @at, animal.at, animal.tail)
        or (old @at).distance_squared(cell) <= (old @at).distance_squared(animal.at)
    }
  }

  claim if @quarry() is some(cell) {
    if old @mood is :prowling | :resting(_) {
      @at == old @at
    } else {
      @at == land.walk_toward(old @at, cell, @species.pace)
    }
  }

  // With no quarry, it keeps to its beat, stays put, or goes to where it last saw one.
  claim if @quarry() is none {
    @at == match old @mood {
      :prowling => land.walk_toward(old @at, old @heading_for, @species.stride)
      :resting(_) | :searching(_) => old @at
      :staring(cell) | :chasing(cell) | :stalking(cell) => land.step_toward(old @at, cell)
      :retreating(_) => land.step_toward(old @at, old @heading_for)
    }
  }

  // Nothing else can steer it later: it remembers only a place where it saw its quarry, and its
  // beat doesn't move.
  claim if @mood is :stalking(cell) { old @mood == :chasing(cell) or old @mood == :stalking(cell) }
  claim @species == old @species and @has_beat_of(old self)

  // A lion keeps its lair. Lying there or walking home, it only stares at what it sees, and
  // otherwise a lying one stays lying.
  claim if (old self).is_lion_of(old @heading_for) {
    @is_lion_of(old @heading_for)
      and if old @mood is :prowling | :resting(_) {
        result is none
          and if any animal in prey { sight.sees(land, old @at, animal.at, animal.tail) } {
            @mood is :staring(_) and @at == old @at
          } else {
            land.can_walk(old @at, @at, 1) and (@is_lying() or not (old self).is_lying())
          }
      }
  }

  // It never outruns its pace, or goes through thorns.
  claim @has_walked_from(old self, land)

  if @is_dangerous() and nearest_in_sight(land, @at, prey) is some(quarry) {
    return @hunt(land, quarry)
  }

  match @mood {
    :prowling => @prowl(land)
    :resting(steps_left) => @mood = if steps_left > 1 {
      :resting(steps_left - 1)
    } else {
      :prowling
    }
    :staring(glimpse) => {
      // One glimpse isn't enough to go on, so it only comes a little closer.
      @at = land.step_toward(@at, glimpse)
      @mood = :searching(search_steps)
    }
    :chasing(cell) | :stalking(cell) => @stalk(land, cell)
    :searching(steps_left) => {
      @mood = if steps_left > 1 { :searching(steps_left - 1) } else { :prowling }
    }
    :retreating(steps_left) => {
      @at = land.step_toward(@at, @heading_for)
      @mood = if steps_left > 1 { :retreating(steps_left - 1) } else { :prowling }
    }
  }

  none
}

// A warthog that a hunter can't see makes no difference to anything that it does. The game never
// calls this: its claim is the proof, and a test tries it on generated input too.
pub fn Hunter.ignores_the_unseen(self, land: Land, prey: [Prey]) -> Bool {
  claim result

  in_sight = prey.filter(animal => sight.sees(land, @at, animal.at, animal.tail))
  var with_all = copy self, with_seen = copy self
  with_all.act(land, prey) == with_seen.act(land, in_sight) and with_all == with_seen
}

// The hunter after a step with no warthogs about, for claims to name.
pub fn Hunter.left_alone(self, land: Land) -> Hunter {
  var hunter = copy self
  _ = hunter.act(land, [])
  hunter
}

// Whether it's neither after a warthog nor leaving one.
pub spec fn Hunter.is_idle(self) -> Bool { @quarry() is none and @is_dangerous() }

// A retreat lasts 16 steps. That's written out, so that a change to `retreat_steps` is noticed.
pub spec fn Hunter.is_starting_retreat(self) -> Bool { @mood == :retreating(16) }

// The paces are written out, so that a change to the table is noticed.
pub spec fn Hunter.has_walked_from(self, before: Hunter, land: Land) -> Bool {
  @species == before.species
    and land.can_walk(before.at, @at, if @species is :cheetah { 3 } else { 2 })
}

pub spec fn Hunter.is_lion_of(self, lair: Cell) -> Bool {
  @species is :lion and @heading_for == lair and @came_from == lair
}

spec fn Hunter.has_beat_of(self, other: Hunter) -> Bool {
  (@heading_for, @came_from) == (other.heading_for, other.came_from)
    or (@heading_for, @came_from) == (other.came_from, other.heading_for)
}

// Sends it off to the further end of its beat, after a kill or a beating.
pub fn Hunter.retreat(edit self) {
  claim @at == old @at and @species == old @species and @has_beat_of(old self)
  claim @is_starting_retreat() and @at.steps_to(@heading_for) >= @at.steps_to(@came_from)

  if @at.steps_to(@came_from) > @at.steps_to(@heading_for) { @turn_around() }
  @mood = :retreating(retreat_steps)
}

fn nearest_in_sight(land: Land, eye: Cell, prey: [Prey]) -> Cell? {
  in_sight = prey.filter(animal => sight.sees(land, eye, animal.at, animal.tail))
  in_sight.min_by(animal => eye.distance_squared(animal.at))?.at
}

// Only a hunter that was already after something runs at once.
fn Hunter.hunt(edit self, land: Land, quarry: Cell) -> Cell? {
  if @mood is :prowling | :resting(_) {
    @mood = :staring(quarry)
    return none
  }

  @at = land.walk_toward(@at, quarry, @species.pace)
  @mood = :chasing(quarry)
  if @at == quarry { quarry } else { none }
}

fn Hunter.stalk(edit self, land: Land, last_sighting: Cell) {
  @at = land.step_toward(@at, last_sighting)
  @mood = if @at == last_sighting { :searching(search_steps) } else { :stalking(last_sighting) }
}

fn Hunter.prowl(edit self, land: Land) {
  @at = land.walk_toward(@at, @heading_for, @species.stride)
  if @at == @heading_for {
    @turn_around()
    @mood = :resting(@species.rest)
  }
}

fn Hunter.turn_around(edit self) { swap(edit @heading_for, edit @came_from) }
