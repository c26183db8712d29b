// When a march stops. It goes only by what the mother knows, since a stop for anything else would
// give away a hidden lion.
import ./day { Day, Move }
import ./dusk
import ./grid { Direction }
import ./outlook { Outlook }
import ./sight { Tail }

// Whether a march may take its next step, with her tail held this way.
pub fn may_step(today: Day, direction: Direction, tail: Tail) -> Bool {
  claim result == (is_calm(today) and is_unseen_step(today, :walk(direction), tail))

  known = Outlook.new(today)
  next = known.land.step(known.mother, direction) else return false
  not known.is_watched(next, tail)
    and not known.threats.any(threat => threat.alarm is :suspicious | :hunting)
}

// Whether the step between these two days is the last of a march.
pub fn is_last_step(before: Day, after: Day) -> Bool {
  // One hunter may come into her hearing as another leaves it, so a count won't do.
  hears_another = any index, hunter in after.hunters {
    after.can_hear(hunter) and not before.can_hear(before.hunters[index])
  }

  (knew, knows) = (Outlook.new(before), Outlook.new(after))
  after.land.at(after.mother) is :roots | :water | :burrow
    or not after.news.is_empty()
    or after.is_charge_refused
    or hears_another
    or (dusk.is_late(knows) and not dusk.is_late(knew))
    or (dusk.is_late_for_burrow(knows) and not dusk.is_late_for_burrow(knew))
    or after.ending is not none
}

// Whether no hunter that she hears is staring, chasing, stalking or searching.
pub spec fn is_calm(today: Day) -> Bool {
  every hunter in today.hunters {
    not today.can_hear(hunter) or hunter.mood is :prowling | :resting(_) | :retreating(_)
  }
}

// Whether a move is a step onto a square where no hunter that she hears would see this tail.
pub spec fn is_unseen_step(today: Day, move: Move, tail: Tail) -> Bool {
  :walk(direction) = move else return false
  next = today.mother.neighbor(direction) else return false
  today.land.at(next) is not :thorns and every hunter in today.hunters {
    not today.can_hear(hunter)
      or hunter.mood is :retreating(_)
      or not sight.sees(today.land, hunter.at, next, tail)
  }
}
