// One day's walk, played a step at a time.
import ./grid { Cell, Direction }
import ./land { Land }
import ./savanna { Savanna }
import ./sight { Tail }

pub type Move = walk(Direction) | wait

pub data Day { land: Land, mother: Cell, tail: Tail = :raised }

pub fn Day.new(place: Savanna) -> Day { Day { land: place.land, mother: place.start } }

// Plays one step, during which the mother holds her tail this way. Walking into thorns takes no
// time.
pub fn Day.play(edit self, move: Move, tail: Tail) {
  if move is :walk(direction) { @mother = @land.step(@mother, direction) else return }
  @tail = tail
}
