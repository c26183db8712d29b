// One day's walk, played a step at a time. This is the whole truth, including what the mother can't
// see. The screen is drawn from an Outlook instead.
import ./grid { Cell, Direction }
import ./land { Land }
import ./line
import ./piglet { Leader, Name, Piglet }
import ./savanna { Savanna }
import ./sight { Tail }

pub type Move = walk(Direction) | wait

pub data Sighting { at: Cell, step: Size }

pub data Day {
  land: Land,
  mother: Cell,
  tail: Tail = :raised,
  piglets: List<Piglet> = [],
  steps_taken: Size = 0,
  // The squares that the mother has left, oldest first.
  track: List<Cell> = [],
  // Where and when she last saw each of the piglets that set out this morning.
  sightings: Map<Name, Sighting> = Map(),
}

// The day begins with the piglets huddled around their mother.
pub fn Day.new(place: Savanna, litter: [Name]) -> Day {
  var huddle = grid.all_cells.filter(cell => cell.touches(place.start) and cell != place.start)
  huddle.sort_by(cell => cell.x)
  piglets = List.filled_by(litter.size, i => Piglet.new(litter[i], huddle[i]))
  var day = Day { land: place.land, mother: place.start, piglets }
  day.move_piglets(place.start)
  day
}

pub fn Day.can_see(self, piglet: Piglet) -> Bool {
  sight.sees(@land, @mother, piglet.at, piglet.tail(@tail))
}

// Plays one step, during which the mother holds her tail this way. Walking into thorns takes no
// time.
pub fn Day.play(edit self, move: Move, tail: Tail) {
  came_from = @mother
  if move is :walk(direction) {
    @mother = @land.step(@mother, direction) else return
    @track.push(came_from)
  }

  @tail = tail
  @steps_taken += 1
  @move_piglets(came_from)
}

fn Day.move_piglets(edit self, came_from: Cell) {
  line.advance(edit @piglets, @land, Leader { at: @mother, came_from }, @tail)
  for piglet in @piglets.filter(piglet => @can_see(piglet)) {
    @sightings[piglet.name] = Sighting { at: piglet.at, step: @steps_taken }
  }
}
