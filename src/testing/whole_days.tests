// Plays whole days with generated moves, so that a test can check its rule after every step.
import random { Rng }
import ../day { Day, Move }
import ../grid { Direction }
import ../line
import ../piglet { Name, Piglet }
import ../savanna { Savanna }
import ../sight { Tail }
import ./helpers { lions_tangle, move_toward, stops, tangle }

// Random moves alone would seldom leave the first clearing, so a stretch can also head for a stop.
pub type Course = any_way(Move) | to_stop(StopIndex)
pub type StopIndex = Int where 0 <= it < 3
pub type Length = Int where 1 <= it <= 12
pub data Stretch { course: Course, tail: Tail, steps: Length }

// Every run ends with a walk across the map, so that even a short one meets the hunters.
const crossing: List<Stretch> = List.filled_by(9, i => Stretch {
  course: :to_stop(i / 3),
  tail: if i % 3 == 1 { :lowered } else { :raised },
  steps: if i % 3 == 1 { 2 } else { 12 },
})

// Plays one day on a real savanna and some in tangles. Calls `check` with the day before and after
// each move.
pub fn play_days(seed: Int, stretches: [Stretch], check: fn(Day, Day)) {
  var rng = random.new(seed)
  place = savanna.generate(edit rng, [:cheetah, :leopard, :hyena, :lion, :lion])
  play_day(place, stretches + crossing, check)
  for _ in 0..3 {
    thicket = tangle(edit rng)
    play_day(thicket, stretches + wandering(edit rng), check)
  }

  den = lions_tangle(edit rng)
  play_day(den, stretches + wandering(edit rng), check)
}

// Short walks and waits, with the tail going up and down.
fn wandering(edit rng: Rng) -> List<Stretch> {
  List.filled_by(30, _ => Stretch {
    course: :any_way(if Direction.all.get(rng.below(5)) is some(way) { :walk(way) } else { :wait }),
    tail: Tail.all[rng.below(2)],
    steps: rng.between(1, 4),
  })
}

fn play_day(place: Savanna, stretches: [Stretch], check: fn(Day, Day)) {
  var today = Day.new(place, Name.all, day.full_strength)
  for stretch in stretches {
    for _ in 0..stretch.steps {
      move = match stretch.course {
        :any_way(chosen) => chosen
        :to_stop(index) => move_toward(today, stops(today.land)[index])
      }

      before = copy today
      today.play(move, stretch.tail)
      if today.steps_taken > before.steps_taken { check(before, today) }
      if today.ending is not none { return }
    }
  }
}

pub fn piglet_named(today: Day, name: Name) -> Piglet? {
  today.piglets.first_where(piglet => piglet.name == name)
}

// The piglets as the hunters found them during a step, including those that were then killed.
pub fn piglets_at_large(before: Day, after: Day) -> List<Piglet> {
  var piglets = copy before.piglets
  line.advance(edit piglets, after.land, after.mother, before.mother, after.tail)
  piglets
}

// Most piglets have had each meal, so that one of them often makes the difference.
pub fn with_random_meals(today: Day, edit rng: Rng) -> Day {
  var (fed, watered) = (Set<Name>(), Set<Name>())
  for name in Name.all {
    if rng.below(5) > 0 { fed.add(name) }
    if rng.below(5) > 0 { watered.add(name) }
  }

  Day { ..today, fed, watered }
}

// The day with no news and no hunters to take the hint's place.
pub fn at_peace(today: Day) -> Day { Day { ..today, news: [], hunters: [], found_lions: Map() } }
