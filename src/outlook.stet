// What the mother knows. The screen is drawn from this alone, so that it can't give away a piglet
// that's out of her sight, or a lion that she hasn't found.
import ./day { Day, Kill, News, Strength }
import ./grid { Cell, Direction }
import ./hunter { Hunter, Mood, Species }
import ./land { Land }
import ./piglet { Name, Piglet }
import ./sight { Tail }

pub data Outlook {
  land: Land,
  mother: Cell,
  strength: Strength,
  roots: Cell,
  water: Cell,
  burrow: Cell,
  daylight_left: Int,
  fed: Set<Name>,
  watered: Set<Name>,
  track: List<Cell>,
  in_sight: List<SeenPiglet>,
  missing: List<MissingPiglet>,
  threats: List<Threat>,
  // Those of the lions that she has found.
  lairs: List<Cell>,
  has_just_found_lion: Bool,
  // She knows how many there are, found or not.
  lion_count: Size,
  is_dawn: Bool,
  news: List<News>,
  is_charge_refused: Bool,
  // How many kills she has heard, without knowing which of the missing they were.
  squeals: Size,
}

pub data SeenPiglet { name: Name, at: Cell, tail: Tail, is_following: Bool }
pub data MissingPiglet { name: Name, last_seen: Cell, steps_ago: Int }

// A hunter that she can see or hear. Its species is none if it's only a rustle in the grass, and
// its heading is none unless it's walking its beat.
pub data Threat { at: Cell, species: Species?, alarm: Alarm, heading: Direction? }

pub type NeededStops = neither | roots | water | both

// How much of a danger a hunter is, from least to most.
pub type Alarm = leaving | unaware | suspicious | hunting

table alarm_for(mood: Mood) -> Alarm {
  :retreating(_)                => :leaving
  :prowling or :resting(_)      => :unaware
  :stalking(_) or :searching(_) => :suspicious
  :staring(_) or :chasing(_)    => :hunting
}

pub fn Outlook.new(day: Day) -> Outlook {
  // The head count is the number of piglets that she can see.
  claim result.head_count() == day.piglets.count(piglet => {
    sight.sees(day.land, day.mother, piglet.at, piglet.tail(day.tail))
  })

  // Each of them is shown as it is, and no other.
  claim every shown in result.in_sight {
    any piglet in day.piglets {
      day.is_in_view(day.mother, piglet)
        and shown == SeenPiglet {
          name: piglet.name,
          at: piglet.at,
          tail: day.tail_of(piglet),
          is_following: piglet.place_in_line is not none,
        }
    }
  }

  // Everyone that she's counting on is either in sight or missing.
  claim every name: Name {
    if day.sightings.has(name) {
      (any shown in result.in_sight { shown.name == name })
        or any missing in result.missing { missing.name == name }
    }
  }

  // Every death that she doesn't know of is one squeal, whoever it was and wherever it happened.
  claim result.squeals == day.kills.count(kill => day.sightings.has(kill.victim))

  piece_together(day, seen_piglets(day), day.squeals())
}

pub fn SeenPiglet.new(piglet: Piglet, mothers_tail: Tail) -> SeenPiglet {
  SeenPiglet {
    name: piglet.name,
    at: piglet.at,
    tail: piglet.tail(mothers_tail),
    is_following: piglet.is_following(),
  }
}

fn seen_piglets(day: Day) -> List<Piglet> {
  claim result == day.piglets.filter(piglet => day.is_in_view(day.mother, piglet))

  day.piglets.filter(piglet => day.can_see(piglet))
}

// This mustn't read the day's piglets or kills, which `hides_the_unseen` would notice.
fn piece_together(day: Day, seen: [Piglet], squeals: Size) -> Outlook {
  in_sight = seen.map(piglet => SeenPiglet.new(piglet, day.tail))
  missing = day.sightings.filter_map((name, sighting) => {
    if in_sight.any(piglet => piglet.name == name) { return none }
    some(MissingPiglet { name, last_seen: sighting.at, steps_ago: day.steps_taken - sighting.step })
  })

  Outlook {
    land: day.land,
    mother: day.mother,
    strength: day.strength,
    roots: day.roots,
    water: day.water,
    burrow: day.burrow,
    daylight_left: day.daylight - day.steps_taken,
    fed: day.fed,
    watered: day.watered,
    track: day.track,
    in_sight,
    missing,
    threats: day.hunters.filter_map(hunter => notice(day, hunter)),
    lairs: day.found_lions.keys(),
    has_just_found_lion: day.found_lions.any((_, step) => step == day.steps_taken),
    lion_count: day.hunters.count(hunter => hunter.species is :lion),
    is_dawn: day.steps_taken == 0,
    news: day.news,
    is_charge_refused: day.is_charge_refused,
    squeals,
  }
}

// Two days look the same to her if they differ only in the piglets that she can't see, and in which
// of the missing were killed, where and by what. Nothing calls this: its claim is the proof.
pub fn hides_the_unseen(day: Day, piglets: List<Piglet>, kills: List<Kill>) -> ProofOnly<Bool> {
  claim result

  other = Day { ..day, piglets, kills }
  if seen_piglets(other) != seen_piglets(day) or other.squeals() != day.squeals() {
    return proof_only(true)
  }

  (known, other_known) = (Outlook.new(day), Outlook.new(other))
  proof_only(identical(known, other_known))
}

// Two days look the same to her if they differ only in a lion that she hasn't found: where its lair
// is, and even where it is and what it's doing. Nothing calls this: its claim is the proof.
pub fn hides_the_lion(day: Day, index: Size, stand_in: Hunter) -> ProofOnly<Bool> {
  require index < day.hunters.size
  claim if is_unfound_lion(day, day.hunters[index]) and is_unfound_lion(day, stand_in) { result }

  var other = copy day
  other.hunters[index] = stand_in
  (known, other_known) = (Outlook.new(day), Outlook.new(other))
  proof_only(identical(known, other_known))
}

spec fn is_unfound_lion(day: Day, hunter: Hunter) -> Bool {
  hunter.species is :lion and not day.found_lions.has(hunter.heading_for)
}

// Hearing only reaches so far from her, so a hunter may find a piglet that she has left behind
// without her knowing.
fn notice(day: Day, hunter: Hunter) -> Threat? {
  if not day.can_hear(hunter) { return none }
  Threat.new(hunter, day.land, is_seen: sight.sees(day.land, day.mother, hunter.at, :lowered))
}

// Once the day is over, every lion is in plain view.
pub fn threats_at_evening(day: Day) -> List<Threat> {
  require day.ending is not none

  day.hunters.filter_map(hunter => {
    if hunter.species is :lion {
      some(Threat.new(hunter, day.land, is_seen: true))
    } else {
      notice(day, hunter)
    }
  })
}

fn Threat.new(hunter: Hunter, land: Land, is_seen: Bool) -> Threat {
  Threat {
    at: hunter.at,
    species: if is_seen { hunter.species } else { none },
    alarm: alarm_for(hunter.mood),
    heading: hunter.heading(land),
  }
}

// Whether a hunter that she knows of would see a warthog here, from where it is now.
pub fn Outlook.is_watched(self, cell: Cell, tail: Tail) -> Bool {
  @threats.any(threat => threat.alarm is not :leaving and sight.sees(@land, threat.at, cell, tail))
}

// A stop is needed while any piglet that she's counting on, seen or not, hasn't had it.
pub fn Outlook.needed_stops(self) -> NeededStops {
  is_hungry = @litter().any(name => not @fed.has(name))
  is_thirsty = @litter().any(name => not @watered.has(name))
  match (is_hungry, is_thirsty) {
    (false, false) => :neither
    (true, false) => :roots
    (false, true) => :water
    (true, true) => :both
  }
}

pub fn Outlook.head_count(self) -> Size { @in_sight.size }

// The piglets that she's counting on.
pub fn Outlook.litter(self) -> List<Name> {
  @in_sight.map(piglet => piglet.name) + @missing.map(piglet => piglet.name)
}

pub fn Outlook.is_at_her_side(self, name: Name) -> Bool {
  @in_sight.any(piglet => piglet.name == name and piglet.at.touches(@mother))
}
