// When it's getting late, and what the player is then told. It goes by what the mother knows.
import ./grid { Cell }
import ./outlook { Outlook }

// It's late once there are only this many steps to spare.
const late_margin = 20

// Whether the dusk warning has begun.
pub fn is_late(known: Outlook) -> Bool {
  // She's warned just when no walk would finish the day with more than 20 steps to spare, which
  // is 21 or more. The number is written out, so that a change to `late_margin` is noticed.
  claim if every cell in [known.mother, known.roots, known.water, known.burrow] {
    known.land.is_walkable(cell)
  } {
    result == not can_finish(known, known.daylight_left - 21)
  }

  known.daylight_left <= steps_to_finish(known) + late_margin
}

// Whether it's late even for the walk straight to the burrow.
pub fn is_late_for_burrow(known: Outlook) -> Bool {
  known.daylight_left <= steps_to_burrow(known) + late_margin
}

pub fn warning(known: Outlook) -> Text {
  distance = steps_to_burrow(known).with_noun("step", "steps")
  stops = match known.needed_stops() {
    :neither => return "The light is going, and the burrow is {distance} away."
    :roots => "the roots"
    :water => "the water"
    :both => "both stops"
  }

  walk = steps_to_finish(known)
  if known.mother == known.burrow {
    "The light is going. Turn in with Enter, or take {walk} steps by way of {stops}."
  } else {
    "The light is going. The burrow is {distance} away, or {walk} by way of {stops}."
  }
}

fn steps_to_burrow(known: Outlook) -> Size { known.land.walk_length(known.mother, known.burrow) }

// The shortest walk to the burrow by way of every needed stop. It ignores hunters.
fn steps_to_finish(known: Outlook) -> Size {
  match known.needed_stops() {
    :neither => steps_to_burrow(known)
    :roots => known.land.walk_length(known.mother, known.roots)
      + known.land.walk_length(known.roots, known.burrow)
    :water => known.land.walk_length(known.mother, known.water)
      + known.land.walk_length(known.water, known.burrow)
    :both => min(
      steps_by_way_of(known, known.roots, known.water),
      steps_by_way_of(known, known.water, known.roots),
    )
  }
}

fn steps_by_way_of(known: Outlook, first: Cell, second: Cell) -> Size {
  known.land.walk_length(known.mother, first)
    + known.land.walk_length(first, second)
    + known.land.walk_length(second, known.burrow)
}

// Whether she can reach the burrow in this many steps, by way of each stop that anyone needs.
spec fn can_finish(known: Outlook, steps: Int) -> Bool {
  are_all_fed = every name in known.litter() { known.fed.has(name) }
  are_all_watered = every name in known.litter() { known.watered.has(name) }
  match (are_all_fed, are_all_watered) {
    (true, true) => can_go_by(known, known.mother, known.mother, steps)
    (false, true) => can_go_by(known, known.mother, known.roots, steps)
    (true, false) => can_go_by(known, known.mother, known.water, steps)
    (false, false) => can_go_by(known, known.roots, known.water, steps)
      or can_go_by(known, known.water, known.roots, steps)
  }
}

// Whether she can reach the burrow in this many steps, by way of two squares in turn.
spec fn can_go_by(known: Outlook, first: Cell, second: Cell, steps: Int) -> Bool {
  any outward: Size {
    known.land.can_walk(known.mother, first, outward) and any across: Size {
      known.land.can_walk(first, second, across) and any homeward: Size {
        known.land.can_walk(second, known.burrow, homeward) and outward + across + homeward <= steps
      }
    }
  }
}
