// Slow models of the rules, for the tests of more than one file. They're written from the rules'
// words, so keep them apart from the code that they check, however alike the two look.
import ../day { Day }
import ../grid { Cell }
import ../hunter { Hunter }
import ../piglet { Piglet }
import ../sight { Tail }

// Whether a piglet shows from `eye`. One on its own keeps its tail low.
pub fn shows(today: Day, piglet: Piglet, eye: Cell) -> Bool {
  tail = if piglet.place_in_line is none { Tail.lowered } else { today.tail }
  sight.sees(today.land, eye, piglet.at, tail)
}

// She hears those within about twelve squares, apart from lions that she hasn't found.
pub fn is_heard(today: Day, hunter: Hunter) -> Bool {
  today.mother.distance_squared(hunter.at) <= 150
    and (hunter.species is not :lion or today.found_lions.has(hunter.came_from))
}

// A lion is lying if it's at home, with nothing on its mind.
pub fn is_lying_lion(hunter: Hunter) -> Bool {
  hunter.species is :lion
    and hunter.at == hunter.came_from
    and hunter.mood is :prowling | :resting(_)
}

// Whether a piglet that she's counting on is hungry, and whether one is thirsty.
pub fn needs(today: Day) -> (Bool, Bool) {
  (
    today.sightings.any((name, _) => not today.fed.has(name)),
    today.sightings.any((name, _) => not today.watered.has(name)),
  )
}

// Counts the steps by taking them, around any thorns.
pub fn steps_home(today: Day) -> Size {
  var here = today.mother, steps = 0
  while here != today.burrow {
    here = today.land.step_toward(here, today.burrow)
    steps += 1
  }

  steps
}

// Tries every walk, a step at a time, until one is on the burrow with no stop left to make.
pub fn steps_to_finish(today: Day) -> Size {
  var walks: List<(Cell, (Bool, Bool))> = [(today.mother, needs(today))]
  var tried = Set.of(walks), steps = 0
  loop {
    var longer = List<(Cell, (Bool, Bool))>()
    for (cell, (is_hungry, is_thirsty)) in walks {
      ground = today.land.at(cell)
      left = (is_hungry and ground is not :roots, is_thirsty and ground is not :water)
      if ground is :burrow and left == (false, false) { return steps }
      for next in today.land.within_a_step(cell) {
        if tried.has((next, left)) { continue }
        tried.add((next, left))
        longer.push((next, left))
      }
    }

    expect not longer.is_empty()
    walks = longer
    steps += 1
  }
}
