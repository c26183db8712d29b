// A predator: how it prowls, what it notices, and how it gives chase.
import ./grid { Cell, Direction }
import ./land { Land }
import ./sight { Tail }

// `stride` is how many squares it covers in a step along its beat, and `pace` is how many while it
// can see its prey. `rest` is how many steps it lies up at each end of the beat.
pub table Species | title: Str | stride: Size | pace: Size | rest: Size {
  hyena           | "Hyena"    | 1            | 2          | 4
  leopard         | "Leopard"  | 1            | 2          | 24
  cheetah         | "Cheetah"  | 2            | 3          | 10
}

pub type Mood =
  | prowling
  | resting(steps_left: Size)
  | staring(at: Cell)  // It has just noticed a warthog, which has this one step to hide.
  | chasing(at: Cell)
  | stalking(last_sighting: Cell)
  | searching(steps_left: Size)
  | retreating(steps_left: Size)

// It walks back and forth between `heading_for` and `came_from`, which are the ends of its beat.
pub data Hunter {
  species: Species,
  at: Cell,
  heading_for: Cell,
  came_from: Cell,
  mood: Mood = :prowling,
}

// A warthog, as it looks to a hunter.
pub data Prey { at: Cell, tail: Tail }

const search_steps = 3
const retreat_steps = 16

pub fn Hunter.new(species: Species, from: Cell, to: Cell) -> Hunter {
  Hunter { species, at: from, heading_for: to, came_from: from }
}

// A hunter that's retreating takes no notice of anything.
pub fn Hunter.is_dangerous(self) -> Bool { @mood is not :retreating(_) }

// Where the warthog is that it has its eyes on.
pub fn Hunter.quarry(self) -> Cell? {
  match @mood {
    :staring(cell) | :chasing(cell) => cell
    :prowling | :resting(_) | :stalking(_) | :searching(_) | :retreating(_) => none
  }
}

// Which way its next step along its beat will go.
pub fn Hunter.heading(self, land: Land) -> Direction? {
  if @mood is not :prowling { return none }
  next = land.step_toward(@at, @heading_for)
  Direction.all.first_where(direction => @at.neighbor(direction) == next)
}

// Plays the hunter's step. Returns the square that it pounced on, if it reached a warthog.
pub fn Hunter.act(edit self, land: Land, prey: [Prey]) -> Cell? {
  // It only ever has its eyes on a warthog that it could see, by everyone's rule of sight.
  claim if @quarry() is some(cell) {
    any animal in prey {
      animal.at == cell and sight.sees(land, old @at, cell, animal.tail)
    }
  }

  // Unless it's retreating, it never overlooks one.
  claim if old @is_dangerous()
      and any animal in prey { sight.sees(land, old @at, animal.at, animal.tail) } {
    @quarry() is not none
  }

  // It pounces only on its quarry, only from the same square, and never without a step's warning.
  claim if result is some(cell) {
    @quarry() == cell and @at == cell and old @mood is not :prowling | :resting(_) | :retreating(_)
  }

  if @is_dangerous() and nearest_in_sight(land, @at, prey) is some(quarry) {
    return @hunt(land, quarry)
  }

  match @mood {
    :prowling => @prowl(land)
    :resting(steps_left) => @mood = if steps_left > 1 {
      :resting(steps_left - 1)
    } else {
      :prowling
    }
    :staring(glimpse) => {
      // One glimpse isn't enough to go on, so it only comes a little closer.
      @at = land.step_toward(@at, glimpse)
      @mood = :searching(search_steps)
    }
    :chasing(cell) | :stalking(cell) => @stalk(land, cell)
    :searching(steps_left) => {
      @mood = if steps_left > 1 { :searching(steps_left - 1) } else { :prowling }
    }
    :retreating(steps_left) => {
      @at = land.step_toward(@at, @heading_for)
      @mood = if steps_left > 1 { :retreating(steps_left - 1) } else { :prowling }
    }
  }

  none
}

// Sends it off to the further end of its beat, after a kill or a beating.
pub fn Hunter.retreat(edit self) {
  if @at.steps_to(@came_from) > @at.steps_to(@heading_for) { @turn_around() }
  @mood = :retreating(retreat_steps)
}

fn nearest_in_sight(land: Land, eye: Cell, prey: [Prey]) -> Cell? {
  in_sight = prey.filter(animal => sight.sees(land, eye, animal.at, animal.tail))
  in_sight.min_by(animal => eye.distance_squared(animal.at))?.at
}

// Only a hunter that was already after something runs at once.
fn Hunter.hunt(edit self, land: Land, quarry: Cell) -> Cell? {
  if @mood is :prowling | :resting(_) {
    @mood = :staring(quarry)
    return none
  }

  for _ in 0..@species.pace { @at = land.step_toward(@at, quarry) }
  @mood = :chasing(quarry)
  if @at == quarry { quarry } else { none }
}

fn Hunter.stalk(edit self, land: Land, last_sighting: Cell) {
  @at = land.step_toward(@at, last_sighting)
  @mood = if @at == last_sighting { :searching(search_steps) } else { :stalking(last_sighting) }
}

fn Hunter.prowl(edit self, land: Land) {
  for _ in 0..@species.stride { @at = land.step_toward(@at, @heading_for) }
  if @at == @heading_for {
    @turn_around()
    @mood = :resting(@species.rest)
  }
}

fn Hunter.turn_around(edit self) { swap(edit @heading_for, edit @came_from) }
