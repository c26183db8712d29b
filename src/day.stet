// One day's walk, played a step at a time.
import ./grid { Cell, Direction }
import ./land { Land }
import ./savanna { Savanna }

pub data Day { land: Land, mother: Cell }

pub fn Day.new(place: Savanna) -> Day { Day { land: place.land, mother: place.start } }

pub fn Day.walk(edit self, direction: Direction) {
  if @land.step(@mother, direction) is some(to) { @mother = to }
}
