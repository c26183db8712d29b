// One day's walk, played a step at a time. This is the whole truth, including what the mother can't
// see. The screen is drawn from an Outlook instead.
import ./grid { Cell, Direction }
import ./hunter { Hunter, Prey, Species }
import ./land { Land }
import ./line
import ./piglet { Name, Piglet }
import ./savanna { Savanna }
import ./sight { Tail }

part day_rules

// How many fights the mother can survive.
pub const full_strength = 2

// She hears a hunter this far off, as a squared distance. It's further than anything can see.
const hearing_range = 150

pub type Strength = Int where 0 <= it <= full_strength
pub type Move = walk(Direction) | wait

pub data Sighting { at: Cell, step: Size }
pub data Kill { victim: Name, at: Cell, species: Species }

// Something that the mother noticed, or worked out.
pub type News =
  | drove_off(Species)
  | saw_kill(Name, Species)
  | heard_squeal
  | gave_up(List<Name>)  // These must be dead, since she has heard a squeal for each.

pub type Ending =
  | in_burrow
  | benighted  // Night fell while she was out in the grass.
  | killed(Species)
  | no_piglets  // She knows that they're all dead.

// How the day turned out for one piglet.
pub type Fate = safe | killed(Species) | left_out | hungry | thirsty

pub data Day {
  land: Land,
  roots: Cell,
  water: Cell,
  burrow: Cell,
  // The number of steps from dawn to nightfall.
  daylight: Size,
  mother: Cell,
  tail: Tail = :raised,
  strength: Strength,
  piglets: List<Piglet> = [],
  hunters: List<Hunter> = [],
  fed: Set<Name> = Set(),
  watered: Set<Name> = Set(),
  kills: List<Kill> = [],
  steps_taken: Size = 0,
  // The squares that the mother has left, oldest first.
  track: List<Cell> = [],
  // Where and when she last saw each of the piglets that set out this morning, unless she knows
  // that it's dead.
  sightings: Map<Name, Sighting> = Map(),
  // The lair of each lion that she has found, and the step on which she found it.
  found_lions: Map<Cell, Size> = Map(),
  // What the last step brought.
  news: List<News> = [],
  // Whether, since that step, she has tried to charge with no strength left.
  is_charge_refused: Bool = false,
  ending: Ending? = none,
}

// The day begins with the piglets huddled around their mother.
pub fn Day.new(place: Savanna, litter: [Name], strength: Strength) -> Day {
  claim if every cell: Cell {
    not cell.touches(place.start) or place.land.is_walkable(cell)
  } {
    result.has_true_footprints()
  }

  claim if litter.all_distinct(name => name) { result.has_true_tally() }

  var huddle = grid.all_cells.filter(cell => cell.touches(place.start) and cell != place.start)
  huddle.sort_by(cell => cell.x)
  piglets = List.filled_by(litter.size, i => Piglet.new(litter[i], huddle[i]))
  var day = Day {
    land: place.land,
    roots: place.roots,
    water: place.water,
    burrow: place.burrow,
    daylight: place.daylight,
    mother: place.start,
    strength,
    piglets,
    hunters: place.hunters,
    sightings: Map.of(piglets, piglet => (piglet.name, Sighting { at: piglet.at, step: 0 })),
  }

  day.move_piglets(place.start)
  day
}

pub fn Day.can_see(self, piglet: Piglet) -> Bool { @is_seen_from(@mother, piglet) }

fn Day.is_seen_from(self, eye: Cell, piglet: Piglet) -> Bool {
  sight.sees(@land, eye, piglet.at, piglet.tail(@tail))
}

// She doesn't hear a lion until she has found it.
pub fn Day.can_hear(self, hunter: Hunter) -> Bool {
  if hunter.lair() is some(lair) and not @found_lions.has(lair) { return false }
  @is_in_earshot(hunter)
}

fn Day.is_in_earshot(self, hunter: Hunter) -> Bool {
  @mother.distance_squared(hunter.at) <= hearing_range
}

// The piglets that she's counting on and can't see.
fn Day.missing(self) -> List<Name> {
  claim every name: Name { result.has(name) == @is_missing(name) }
  claim result.size == Name.all.count(name => @is_missing(name))

  Name.all.filter(name => {
    @sightings.has(name) and not @piglets.any(piglet => piglet.name == name and @can_see(piglet))
  })
}

// How many kills she has heard and not accounted for. She forgets a piglet once she knows that it's
// dead, so these are the kills of piglets that she still remembers.
pub fn Day.squeals(self) -> Size { @kills.count(kill => @sightings.has(kill.victim)) }

// Plays one step, during which the mother holds her tail this way. A move that she can't make takes
// no time.
pub fn Day.play(edit self, move: Move, tail: Tail) {
  claim @land == old @land and @hunters.size == (old @hunters).size
  claim if (old self).allows(move) {
    @tail == tail and @steps_taken == old @steps_taken + 1
  } else {
    identical(self, Day { ..old self, is_charge_refused: @is_charge_refused })
  }

  // The piglets move as the line does. `moved` has them as they then are, before any is taken.
  claim if (old self).allows(move)
      and line.advanced(old @piglets, @land, @mother, old @mother, tail) returns moved {
    // A hunter takes only a piglet that it saw and reached, and has its eyes only on what it saw.
    @has_lost_only_prey(moved, old @hunters)
      and (@ending is not none or @has_only_fair_quarries(moved, old @hunters))
      // She learns nothing of an unseen piglet, and gives up the missing by the squeals alone.
      and @learns_only_of_the_seen(moved, old self)
      and (not (old self).has_true_tally() or @goes_by_the_squeals(moved, old self))
  }

  // A hunter that's after nobody could see nobody, and has done what it would in an empty country.
  claim if (old self).allows(move) and @ending is none { @has_only_fair_idlers(old @hunters) }

  // She never gives up a piglet that's alive, and never misses only the dead.
  claim if (old self).has_true_tally() { @has_true_tally() }
  claim if (old self).has_true_tally() and (old self).allows(move) { @misses_the_living() }
  claim if old @ending is none and @ending == :no_piglets { @sightings.is_empty() }

  // She finds just the lions that the step leaves up and within her hearing, and forgets none.
  claim if (old self).allows(move) { @has_found_the_risen(old @found_lions) }

  // Nobody outruns their pace, or goes through thorns.
  claim @land.can_walk(old @mother, @mother, 1)
  claim every i in 0..@hunters.size { @hunters[i].has_walked_from((old @hunters)[i], @land) }
  claim if (old self).allows(move) and (old self).has_true_footprints() {
    every piglet in @piglets {
      any before in old @piglets { piglet.has_walked_from(before, @land) }
    }
  }

  if @ending is not none { return }
  came_from = @mother
  to = if move is :walk(direction) {
    @land.step(came_from, direction) else return
  } else {
    came_from
  }

  opponent =
    @hunters.find_where(hunter => hunter.is_dangerous() and hunter.at == to and to != came_from)
  @is_charge_refused = opponent is not none and @strength == 0
  if @is_charge_refused { return }

  @news.clear()
  @steps_taken += 1
  @tail = tail
  @mother = to
  if to != came_from { @track.push(came_from) }
  if opponent is some(index) { @fight(index) }
  @move_piglets(came_from)
  spec looked = self  // `conclusions_add_up` takes this, `rested` and `listened`.
  @give_up_the_dead()
  @share_stop()
  spec rested = self

  // For the proof: only a hunter that she charged has changed so far, and it's still leaving.
  spec waiting = @hunters
  prove every i in 0..waiting.size {
    waiting[i] == (old @hunters)[i] or waiting[i].is_starting_retreat()
  }

  @move_hunters()
  prove every i in 0..waiting.size { waiting[i] == (old @hunters)[i] or not @hunters[i].is_idle() }
  prove if @ending is none { @has_only_fair_idlers(old @hunters) }

  // The hunters' turns tell her nothing of the unseen either. Saying so makes the proof quicker.
  prove @learns_only_of_the_seen(looked.piglets, old self)

  spec listened = self
  @give_up_the_dead()
  @find_lions()
  if @ending is none and @sightings.is_empty() { @ending = :no_piglets }
  if @ending is none and @steps_taken >= @daylight {
    @ending = if @mother == @burrow { :in_burrow } else { :benighted }
  }

  proof conclusions_add_up(old self, looked, rested, listened, self)
}

// Ends the day with whoever is beside her, if she's at the burrow.
pub fn Day.turn_in(edit self) {
  if @ending is none and @mother == @burrow { @ending = :in_burrow }
}

// What has become of a piglet, which is only final once the day has ended. It's none for one that
// didn't set out this morning.
pub fn Day.fate(self, name: Name) -> Fate? {
  if @kills.first_where(kill => kill.victim == name) is some(kill) { return :killed(kill.species) }
  if not @piglets.any(piglet => piglet.name == name) { return none }
  if @ending is not some(:in_burrow) or not @huddle().has(name) { return :left_out }
  if not @fed.has(name) { :hungry } else if not @watered.has(name) { :thirsty } else { :safe }
}

// The piglets that are near enough to share what she has found. She can always see them.
fn Day.huddle(self) -> List<Name> {
  @piglets.filter(piglet => piglet.at.touches(@mother)).map(piglet => piglet.name)
}

// With a squeal for each of the missing, none of them can be alive.
fn Day.give_up_the_dead(edit self) {
  claim identical(self, Day { ..old self, sightings: @sightings, news: @news })
  claim @news == old @news or @news == old @news + [:gave_up((old self).missing())]
  claim every name: Name {
    @sightings.get(name) == (old @sightings).get(name) or @has_given_up(name)
  }

  claim if (old self).has_true_tally() { @has_true_tally() and @misses_the_living() }
  claim @has_concluded(old self)

  missing = @missing()
  if missing.is_empty() or missing.size != @squeals() { return }
  @sightings.retain((name, _) => not missing.has(name))
  @news.push(:gave_up(missing))
}

// A lying lion is silent, and any other gives itself away.
fn Day.find_lions(edit self) {
  claim identical(self, Day { ..old self, found_lions: @found_lions })
  claim @has_found_the_risen(old @found_lions)

  for hunter in @hunters {
    lair = hunter.lair() else continue
    if hunter.is_lying() or not @is_in_earshot(hunter) or @found_lions.has(lair) { continue }
    @found_lions[lair] = @steps_taken
  }
}

fn Day.share_stop(edit self) {
  claim identical(self, Day { ..old self, fed: @fed, watered: @watered, ending: @ending })
  claim @feeds_only_the_seen(@piglets, old self)
  claim @ending == old @ending or @ending == :in_burrow

  huddle = @huddle()
  match @land.at(@mother) {
    :roots => @fed.extend(huddle)
    :water => @watered.extend(huddle)
    :burrow => {
      // She goes by what she knows, so she waits for a dead piglet until she has given it up.
      is_all_well =
        @sightings.all((name, _) => huddle.has(name) and @fed.has(name) and @watered.has(name))
      if is_all_well { @turn_in() }
    }
    :long_grass | :short_grass | :thorns => {}
  }
}

fn Day.move_piglets(edit self, came_from: Cell) {
  claim identical(self, Day { ..old self, piglets: @piglets, sightings: @sightings })
  claim @piglets == line.advanced(old @piglets, @land, @mother, came_from, @tail)
  claim if (old self).has_true_tally() {
    @has_true_tally() and every name: Name { @sightings.has(name) == (old @sightings).has(name) }
  }

  // She notes every piglet that she sees, and no other.
  claim @remembers_only_the_seen(@piglets, old @sightings)
  claim every piglet in @piglets {
    if @is_in_view(@mother, piglet) {
      @sightings.get(piglet.name) is some(sighting) and sighting.step == @steps_taken
    }
  }

  line.advance(edit @piglets, @land, @mother, came_from, @tail)
  in_sight = @piglets.filter(piglet => @can_see(piglet))
  for index, piglet in in_sight {
    invariant every noted in in_sight[..index] {
      @sightings.get(noted.name) is some(sighting) and sighting.step == @steps_taken
    }

    @sightings[piglet.name] = Sighting { at: piglet.at, step: @steps_taken }
  }
}

fn Day.move_hunters(edit self) {
  claim @has_same_setting(old self)
  claim @has_lost_only_prey(old @piglets, old @hunters)
  claim if (old self).has_true_tally() { @has_true_tally() and @has_only_listened(old self) }
  claim every i in 0..@hunters.size { @hunters[i].has_walked_from((old @hunters)[i], @land) }
  claim @remembers_only_the_seen(old @piglets, old @sightings)
  claim @names_only_the_seen(old @piglets, old @news)
  claim every item in old @news { @news.has(item) }
  claim @ending == old @ending or @ending is some(:killed(_))
  claim every i in 0..@hunters.size {
    if (old @hunters)[i].is_starting_retreat() { not @hunters[i].is_dangerous() }
  }

  claim if @ending is none { @has_only_fair_quarries(old @piglets, old @hunters) }

  claim if @ending is none { @has_only_fair_idlers(old @hunters) }

  for index in 0..@hunters.size {
    invariant every i in index..@hunters.size { @hunters[i] == (old @hunters)[i] }

    // A piglet that's gone was taken by one of the hunters that have had their turn.
    invariant every piglet in old @piglets {
      @piglets.has(piglet)
        or any i in 0..index { @could_take(piglet, (old @hunters)[i].at, @hunters[i].at) }
    }

    // Each of those saw its quarry among the piglets that were there before any was taken.
    invariant every i in 0..index {
      @is_quarry_fair(@hunters[i], (old @hunters)[i].at, old @piglets)
    }

    invariant every i in 0..index { @is_idle_fairly(@hunters[i], (old @hunters)[i]) }

    if @ending is not none { return }
    spec before = self
    @move_hunter(index)
    proof memory_adds_up(old self, before, self)
  }
}

fn Day.move_hunter(edit self, index: Size) {
  require index < @hunters.size
  spec eye_before = (old @hunters)[index].at
  claim @has_same_setting(old self)
  claim @remembers_only_the_seen(old @piglets, old @sightings)
  claim @names_only_the_seen(old @piglets, old @news)
  claim every item in old @news { @news.has(item) }
  claim every i in 0..@hunters.size { i == index or @hunters[i] == (old @hunters)[i] }
  claim @hunters[index].has_walked_from((old @hunters)[index], @land)
  claim @is_quarry_fair(@hunters[index], eye_before, old @piglets)
  claim if (old self).has_true_tally() { @has_true_tally() and @has_only_listened(old self) }
  claim every piglet in @piglets { (old @piglets).has(piglet) }
  claim every piglet in old @piglets {
    @piglets.has(piglet) or @could_take(piglet, eye_before, @hunters[index].at)
  }

  claim @is_idle_fairly(@hunters[index], (old @hunters)[index])

  (prey, eye) = (@prey(), @hunters[index].at)
  pounce = @hunters[index].act(@land, prey) else return

  // The mother shields any piglet that's on her own square.
  if pounce == @mother { @fight(index) } else { @lose_piglet(index, eye, pounce) }
}

fn Day.prey(self) -> List<Prey> {
  // The hunters are shown every warthog, each with its own tail.
  claim result.size == @piglets.size + 1
  claim every i, piglet in @piglets { result[i] == Prey { at: piglet.at, tail: @tail_of(piglet) } }
  claim result[@piglets.size] == Prey { at: @mother, tail: @tail }

  var prey = @piglets.map(piglet => Prey { at: piglet.at, tail: piglet.tail(@tail) })
  prey.push(Prey { at: @mother, tail: @tail })
  prey
}

fn Day.fight(edit self, hunter_index: Size) {
  species = @hunters[hunter_index].species
  if @strength == 0 {
    @ending = :killed(species)
    return
  }

  @strength -= 1
  @hunters[hunter_index].retreat()
  @news.push(:drove_off(species))
}

// The hunter takes a piglet that it saw from `eye`, and not one that's hiding on the same square.
fn Day.lose_piglet(edit self, hunter_index: Size, eye: Cell, at: Cell) {
  proved require any piglet in @piglets { piglet.at == at and @is_in_view(eye, piglet) }

  // One piglet dies. If she sees it she knows which, and otherwise she only hears a squeal.
  claim any i, victim in old @piglets {
    @piglets == (old @piglets).without(i)
      and victim.at == at
      and @is_in_view(eye, victim)
      and @is_told_of_kill(victim, (old @hunters)[hunter_index].species, old self)
  }

  claim @remembers_only_the_seen(old @piglets, old @sightings)
  claim if (old self).has_true_tally() { @has_true_tally() and @has_only_listened(old self) }

  index = @piglets.find_where(piglet => piglet.at == at and @is_seen_from(eye, piglet))
    else panic("a hunter pounces on a warthog that it saw")
  victim = @piglets.remove(index)
  species = @hunters[hunter_index].species
  @hunters[hunter_index].retreat()
  @kills.push(Kill { victim: victim.name, at, species })
  if @can_see(victim) {
    @sightings.retain((name, _) => name != victim.name)
    @news.push(:saw_kill(victim.name, species))
    prove @is_noted_fairly(victim.name, old @piglets, old @sightings)
  } else {
    @news.push(:heard_squeal)
  }

  proof kill_keeps_the_tally(old self, self, index, species)
}
