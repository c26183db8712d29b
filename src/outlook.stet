// What the mother knows. The screen is drawn from this alone, so that it can't give away a piglet
// that's out of her sight.
import ./day { Day }
import ./grid { Cell }
import ./land { Land }
import ./piglet { Name }
import ./sight { Tail }

pub data Outlook {
  land: Land,
  mother: Cell,
  track: List<Cell>,
  in_sight: List<SeenPiglet>,
  missing: List<MissingPiglet>,
}

pub data SeenPiglet { name: Name, at: Cell, tail: Tail, is_following: Bool }
pub data MissingPiglet { name: Name, last_seen: Cell, steps_ago: Int }

pub fn Outlook.new(day: Day) -> Outlook {
  // The head count is the number of piglets that she can see.
  claim result.head_count() == day.piglets.count(piglet => {
    sight.sees(day.land, day.mother, piglet.at, piglet.tail(day.tail))
  })

  in_sight = day.piglets.filter(piglet => day.can_see(piglet)).map(piglet => SeenPiglet {
    name: piglet.name,
    at: piglet.at,
    tail: piglet.tail(day.tail),
    is_following: piglet.is_following(),
  })

  missing = day.sightings.filter_map((name, sighting) => {
    if in_sight.any(seen => seen.name == name) { return none }
    some(MissingPiglet { name, last_seen: sighting.at, steps_ago: day.steps_taken - sighting.step })
  })

  Outlook { land: day.land, mother: day.mother, track: day.track, in_sight, missing }
}

pub fn Outlook.head_count(self) -> Size { @in_sight.size }

// The number of piglets that she's counting on.
pub fn Outlook.litter_size(self) -> Size { @in_sight.size + @missing.size }
