// One day's walk, played a step at a time.
import ./grid { Cell, Direction }
import ./land { Land }
import ./line
import ./piglet { Leader, Name, Piglet }
import ./savanna { Savanna }
import ./sight { Tail }

pub type Move = walk(Direction) | wait

pub data Day { land: Land, mother: Cell, tail: Tail = :raised, piglets: List<Piglet> = [] }

// The day begins with the piglets huddled around their mother.
pub fn Day.new(place: Savanna, litter: [Name]) -> Day {
  huddle = grid.all_cells
    .filter(cell => cell.touches(place.start) and cell != place.start)
    .sorted_by(cell => cell.x)
  piglets = List.filled_by(litter.size, i => Piglet.new(litter[i], huddle[i]))
  var day = Day { land: place.land, mother: place.start, piglets }
  line.advance(
    edit day.piglets,
    day.land,
    Leader { at: day.mother, came_from: day.mother },
    day.tail,
  )
  day
}

// Plays one step, during which the mother holds her tail this way. Walking into thorns takes no
// time.
pub fn Day.play(edit self, move: Move, tail: Tail) {
  came_from = @mother
  if move is :walk(direction) { @mother = @land.step(@mother, direction) else return }
  @tail = tail
  line.advance(edit @piglets, @land, Leader { at: @mother, came_from }, tail)
}
