// One day's walk, played a step at a time.
import ./grid { Cell, Direction }
import ./land { Land }

pub data Day { land: Land, mother: Cell }

pub fn Day.new() -> Day { Day { land: Land.new(), mother: Cell { x: 2, y: 8 } } }

pub fn Day.walk(edit self, direction: Direction) {
  if @land.step(@mother, direction) is some(to) { @mother = to }
}
