// One day's walk, played a step at a time. This is the whole truth, including what the mother can't
// see. The screen is drawn from an Outlook instead.
import ./grid { Cell, Direction }
import ./hunter { Hunter, Prey, Species }
import ./land { Land }
import ./line
import ./piglet { Leader, Name, Piglet }
import ./savanna { Savanna }
import ./sight { Tail }

// How many fights the mother can survive.
pub const full_strength = 2

pub type Strength = Int where 0 <= it <= full_strength
pub type Move = walk(Direction) | wait

pub data Sighting { at: Cell, step: Size }
pub data Kill { victim: Name, at: Cell, species: Species }

// Something that the mother noticed.
pub type News = drove_off(Species) | too_weak_to_charge | saw_kill(Name, Species) | heard_squeal

pub type Ending = killed(Species)

pub data Day {
  land: Land,
  mother: Cell,
  tail: Tail = :raised,
  strength: Strength,
  piglets: List<Piglet> = [],
  hunters: List<Hunter> = [],
  kills: List<Kill> = [],
  steps_taken: Size = 0,
  // The squares that the mother has left, oldest first.
  track: List<Cell> = [],
  // Where and when she last saw each of the piglets that set out this morning, unless she saw it
  // killed.
  sightings: Map<Name, Sighting> = Map(),
  // What the last move brought.
  news: List<News> = [],
  ending: Ending? = none,
}

// The day begins with the piglets huddled around their mother.
pub fn Day.new(place: Savanna, litter: [Name], strength: Strength) -> Day {
  var huddle = grid.all_cells.filter(cell => cell.touches(place.start) and cell != place.start)
  huddle.sort_by(cell => cell.x)
  piglets = List.filled_by(litter.size, i => Piglet.new(litter[i], huddle[i]))
  var day = Day { land: place.land, mother: place.start, strength, piglets, hunters: place.hunters }
  day.move_piglets(place.start)
  day
}

pub fn Day.can_see(self, piglet: Piglet) -> Bool {
  sight.sees(@land, @mother, piglet.at, piglet.tail(@tail))
}

// Plays one step, during which the mother holds her tail this way. A move that she can't make takes
// no time.
pub fn Day.play(edit self, move: Move, tail: Tail) {
  if @ending is not none { return }
  came_from = @mother
  to = if move is :walk(direction) {
    @land.step(came_from, direction) else return
  } else {
    came_from
  }

  opponent = @hunters.find_where(hunter => hunter.is_dangerous() and hunter.at == to)
  if opponent is not none and @strength == 0 {
    @news = [:too_weak_to_charge]
    return
  }

  @news.clear()
  @steps_taken += 1
  @tail = tail
  @mother = to
  if to != came_from { @track.push(came_from) }
  if opponent is some(index) { @fight(index) }
  @move_piglets(came_from)
  @move_hunters()
}

fn Day.move_piglets(edit self, came_from: Cell) {
  line.advance(edit @piglets, @land, Leader { at: @mother, came_from }, @tail)
  for piglet in @piglets.filter(piglet => @can_see(piglet)) {
    @sightings[piglet.name] = Sighting { at: piglet.at, step: @steps_taken }
  }
}

fn Day.move_hunters(edit self) {
  for index in 0..@hunters.size {
    if @ending is not none { return }
    prey = @prey()
    pounce = @hunters[index].act(@land, prey) else continue

    // The mother shields any piglet that's on her own square.
    if pounce == @mother { @fight(index) } else { @lose_piglet(index, pounce) }
  }
}

fn Day.prey(self) -> List<Prey> {
  var prey = @piglets.map(piglet => Prey { at: piglet.at, tail: piglet.tail(@tail) })
  prey.push(Prey { at: @mother, tail: @tail })
  prey
}

fn Day.fight(edit self, hunter_index: Size) {
  species = @hunters[hunter_index].species
  if @strength == 0 {
    @ending = :killed(species)
    return
  }

  @strength -= 1
  @hunters[hunter_index].retreat()
  @news.push(:drove_off(species))
}

fn Day.lose_piglet(edit self, hunter_index: Size, at: Cell) {
  index = @piglets.find_where(piglet => piglet.at == at) else panic("a hunter pounces on a warthog")
  victim = @piglets.remove(index)
  species = @hunters[hunter_index].species
  @hunters[hunter_index].retreat()
  @kills.push(Kill { victim: victim.name, at, species })
  if @can_see(victim) {
    @sightings.retain((name, _) => name != victim.name)
    @news.push(:saw_kill(victim.name, species))
  } else {
    @news.push(:heard_squeal)
  }
}
