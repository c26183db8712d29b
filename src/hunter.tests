// What a hunter does, lions included.
import ./testing/helpers { Patch, Spot, at, land_of, land_with }
import ./testing/models
import ./testing/whole_days { Stretch, play_days }

fn hyena() -> Hunter { Hunter.new(:hyena, at(0, 0), at(0, 3)) }

// Plays a step in long grass, with one warthog in the top row.
fn Hunter.meets(edit self, x: grid.Column, tail: Tail) -> Cell? {
  @act(Land.new(), [Prey { at: at(x, 0), tail }])
}

test "a hunter walks its beat, and rests at each end" {
  var hunter = hyena(), rows = List<Int>()
  for _ in 0..13 {
    _ = hunter.act(Land.new(), [])
    rows.push(hunter.at.y)
  }

  expect rows == [1, 2, 3, 3, 3, 3, 3, 2, 1, 0, 0, 0, 0]
}

test "it stares at a raised tail for one step, and then runs it down" {
  var hunter = hyena()
  expect hunter.meets(4, :raised) is none and hunter.mood == :staring(at(4, 0))
  expect hunter.at == at(0, 0)
  expect hunter.meets(4, :raised) is none and hunter.at == at(2, 0)
  expect hunter.meets(4, :raised) == at(4, 0)
}

test "it stares first, wherever it is on its beat and however long it has rested" {
  var hunter = hyena()
  for _ in 0..each(0..15) { _ = hunter.act(Land.new(), []) }
  place = hunter.at
  expect hunter.meets(1, :raised) is none
  expect hunter.mood == :staring(at(1, 0)) and hunter.at == place
}

test "a cheetah prowls two squares at a step, and runs three" {
  var hunter = Hunter { ..hyena(), species: :cheetah }
  _ = hunter.act(Land.new(), [])
  expect hunter.at == at(0, 2)
  hunter.at = at(0, 0)
  expect hunter.meets(3, :raised) is none
  expect hunter.meets(3, :raised) == at(3, 0)
}

test "it misses a lowered tail two squares away, and a raised one five away" {
  var hunter = hyena()
  _ = each(hunter.meets(2, :lowered), hunter.meets(5, :raised))
  expect hunter.mood is :prowling
}

test "it sees a lowered tail across open ground" {
  var hunter = hyena()
  _ = hunter.act(land_of([".........."]), [Prey { at: at(6, 0), tail: :lowered }])
  expect hunter.quarry() == at(6, 0)
}

test "after one glimpse, it comes a square closer, searches and gives up" {
  var hunter = hyena()
  _ = hunter.meets(4, :raised)
  for _ in 0..3 {
    _ = hunter.meets(4, :lowered)
    expect hunter.mood is :searching(_) and hunter.at == at(1, 0)
  }

  _ = hunter.meets(4, :lowered)
  expect hunter.mood is :prowling
}

test "when a chase is lost, it walks to where it last saw the tail" {
  var hunter = hyena()
  for _ in 0..2 { _ = hunter.meets(4, :raised) }
  for x in 3..=4 {
    expect hunter.meets(7, :lowered) is none and hunter.at == at(x, 0)
  }

  expect hunter.mood is :searching(_)
}

test "while it's searching, it runs at a tail without staring first" {
  var hunter = Hunter { ..hyena(), mood: :searching(2) }
  expect hunter.meets(2, :raised) == at(2, 0)
}

test "it goes for the nearest warthog that it can see" {
  var hunter = hyena()
  _ = hunter.act(Land.new(), [
    Prey { at: at(4, 0), tail: :raised },
    Prey { at: at(2, 0), tail: :lowered },
    Prey { at: at(3, 0), tail: :raised },
  ])
  expect hunter.quarry() == at(3, 0)
}

test "it ignores everything for sixteen steps of a retreat" {
  var hunter = hyena()
  hunter.retreat()
  for _ in 0..16 {
    expect hunter.meets(1, :raised) is none and hunter.quarry() is none
  }

  expect hunter.at == at(0, 3) and hunter.is_dangerous()
}

test "a searching hunter stays where it is, however many warthogs are hiding" {
  var hunter = Hunter { ..hyena(), mood: :searching(3) }
  _ = hunter.act(Land.new(), [
    Prey { at: at(3, 0), tail: :lowered },
    Prey { at: at(0, 2), tail: :lowered },
  ])
  expect hunter == Hunter { ..hyena(), mood: :searching(2) }
}

test "warthogs that it can't see make no difference, in any mood" (
  patches: List<Patch>,
  eye: Spot,
  mood: Mood,
  warthogs: List<(Spot, Tail)>,
) {
  hunter = Hunter { ..hyena(), at: eye.cell(), mood }
  prey = warthogs.map(((spot, tail)) => Prey { at: spot.cell(), tail })
  expect hunter.ignores_the_unseen(land_with(patches, :long_grass), prey)
}

test "a lion lies in its lair for as long as it sees nobody" {
  var lion = Hunter.lion(at(0, 0))
  for _ in 0..20 {
    expect lion.is_lying() and lion.at == at(0, 0) and lion.heading(Land.new()) is none
    _ = lion.meets(2, :lowered)
    _ = lion.meets(5, :raised)
  }
}

test "a lion stares first, however long it has lain, and on its way home" {
  var lion = Hunter { ..Hunter.lion(at(0, 0)), at: at(3, 0) }
  for _ in 0..each(0..15) { _ = lion.act(Land.new(), []) }
  place = lion.at
  expect lion.meets(2, :raised) is none and lion.mood == :staring(at(2, 0)) and lion.at == place
  expect not lion.is_lying()
  expect lion.meets(2, :raised) == at(2, 0)
}

test "after a search, a lion walks home a square a step, and lies down" {
  var lion = Hunter { ..Hunter.lion(at(0, 0)), at: at(3, 0), mood: :searching(1) }
  for x in [3, 2, 1, 0, 0] {
    _ = lion.act(Land.new(), [])
    expect lion.at == at(x, 0) and lion.is_lying() == (x == 0)
  }
}

test "a lion retreats to its lair, and lies down once the sixteen steps are up" {
  var lion = Hunter { ..Hunter.lion(at(0, 0)), at: at(3, 0) }
  lion.retreat()
  for step in 1..=16 {
    expect lion.meets(1, :raised) is none and lion.quarry() is none
    expect lion.at == at(max(3 - step, 0), 0) and lion.is_lying() == (step == 16)
  }
}

test "a lion does just what a hyena would that was heading for its lair" (
  patches: List<Patch>,
  eye: Spot,
  lair: Spot,
  mood: Mood,
  warthogs: List<(Spot, Tail)>,
) {
  country = land_with(patches, :long_grass)
  prey = warthogs.map(((spot, tail)) => Prey { at: spot.cell(), tail })
  var lion = Hunter { ..Hunter.lion(lair.cell()), at: eye.cell(), mood }
  var twin = Hunter { ..lion, species: :hyena }
  expect lion.act(country, prey) == twin.act(country, prey)
  expect lion == Hunter { ..twin, species: :lion } and lion.lair() == lair.cell()
}

test "a hunter goes after a warthog just when it sees one, by that warthog's own tail" (
  seed: Int,
  stretches: List<Stretch>,
) {
  play_days(seed, stretches, (before, after) => {
    // A kill or a fight changes what there is to see, partway through the hunters' turn.
    if after.ending is not none or not after.news.is_empty() { return }
    for index, hunter in before.hunters {
      var seen = after.piglets
        .filter(piglet => models.shows(after, piglet, hunter.at))
        .map(piglet => piglet.at)
      if sight.sees(after.land, hunter.at, after.mother, after.tail) { seen.push(after.mother) }
      if after.hunters[index].quarry() is some(quarry) {
        expect seen.has(quarry)
      } else {
        expect seen.is_empty() or not hunter.is_dangerous()

        // It did just what it would have done in an empty country.
        var alone = copy hunter
        _ = alone.act(after.land, [])
        expect after.hunters[index] == alone
      }
    }
  })
}

test "a lion keeps its lair, and one that's lying or walking home only stares" (
  seed: Int,
  stretches: List<Stretch>,
) {
  play_days(seed, stretches, (before, after) => {
    for index, lion in before.hunters {
      now = after.hunters[index]
      expect now.lair() == lion.lair()
      if lion.species is not :lion or lion.mood is not :prowling | :resting(_) { continue }

      // She may have charged it, and otherwise it goes nowhere but home.
      expect now.at == lion.at or now.at == after.land.step_toward(lion.at, lion.came_from)
      expect now.mood is :prowling | :resting(_) | :staring(_) or after.mother == lion.at
    }
  })
}
