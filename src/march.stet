// When a march stops. It goes only by what the mother knows, since a stop for anything else would
// give away a hidden lion.
import ./grid { Direction }
import ./outlook { Outlook }
import ./sight { Tail }

// Whether a march may take its next step, with her tail held this way.
pub fn may_step(known: Outlook, direction: Direction, tail: Tail) -> Bool {
  next = known.land.step(known.mother, direction) else return false
  not known.is_watched(next, tail)
    and not known.threats.any(threat => threat.alarm is :suspicious | :hunting)
}
