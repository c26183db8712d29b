// How the piglets follow, gather, and act when they see no tail.
import random
import ./day { Day }
import ./journey { Journey }
import ./piglet { Name }
import ./savanna { Savanna }
import ./testing/helpers { at, land_of, move_toward, walk }
import ./testing/whole_days { Stretch, piglet_named, play_days }

fn litter(cells: [Cell]) -> List<Piglet> {
  List.filled_by(cells.size, i => Piglet.new(Name.all[i], cells[i]))
}

// The mother walks along `track`, from its first cell.
fn lead(edit piglets: [Piglet], land: Land, track: [Cell], tail: Tail) {
  for i in 1..track.size { advance(edit piglets, land, track[i], track[i - 1], tail) }
}

fn cells(piglets: [Piglet]) -> List<Cell> { piglets.map(piglet => piglet.at) }

test "piglets keep to their mother's track, in single file" {
  var piglets = litter([at(4, 0), at(3, 0), at(2, 0), at(1, 0), at(0, 0)])
  lead(edit piglets, Land.new(), [at(5, 0), at(6, 0), at(6, 1), at(6, 2), at(7, 2)], :raised)
  expect cells(piglets) == [at(6, 2), at(6, 1), at(6, 0), at(5, 0), at(4, 0)]
}

test "a straggler trots until it's back on her track" {
  var piglets = litter([at(2, 1)])
  lead(edit piglets, Land.new(), eastward(5, 10), :raised)
  expect cells(piglets) == [at(9, 0)]
}

test "they huddle around her when she waits" {
  var piglets = litter([at(4, 5), at(3, 5), at(2, 5), at(1, 5), at(0, 5)])
  lead(edit piglets, Land.new(), [at(5, 5); 9], :raised)
  expect piglets.all(piglet => piglet.at.touches(at(5, 5)) and piglet.at != at(5, 5))
  expect Set.of(cells(piglets)).size == 5
}

test "she changes places with a piglet that she walks into" {
  var piglets = litter([at(4, 5)])
  lead(edit piglets, Land.new(), [at(5, 5), at(4, 5)], :raised)
  expect cells(piglets) == [at(5, 5)]
}

test "a sibling's tail leads a piglet that's too far away to see hers" {
  var piglets = litter([at(2, 0), at(6, 0)])
  lead(edit piglets, Land.new(), [at(9, 0), at(10, 0)], :raised)
  expect cells(piglets) == [at(4, 0), at(8, 0)]
  expect piglets[0].place_in_line == 2
}

test "two lost piglets don't follow each other" {
  var piglets = litter([at(1, 0), at(3, 0)])
  lead(edit piglets, Land.new(), [at(6, 0), at(7, 0)], :raised)
  expect piglets.all(piglet => piglet.is_following())
  lead(edit piglets, Land.new(), [at(20, 0), at(21, 0)], :raised)
  expect not piglets.any(piglet => piglet.is_following())
}

test "a lowered tail is followed only where both are in the open" {
  var piglets = litter([at(1, 0), at(0, 0), at(3, 1)])
  lead(edit piglets, land_of(["....'"]), [at(2, 0), at(3, 0)], :lowered)
  expect piglets.map(piglet => piglet.is_following()) == [true, true, false]
  lead(edit piglets, land_of(["....'"]), [at(3, 0), at(4, 0)], :lowered)
  expect not piglets.any(piglet => piglet.is_following())
}

test "on open ground a lowered tail is followed from as far as it's seen" {
  var piglets = litter([at(0, 0)])
  x = each(6, 7)
  lead(edit piglets, land_of(["........"]), [at(x - 1, 0), at(x, 0)], :lowered)
  expect piglets[0].is_following() == (x == 6)
}

test "thorns hide her tail" {
  var piglets = litter([at(0, 1)])
  lead(edit piglets, land_of([".#.", ".#.", ".#."]), [at(2, 1), at(3, 1)], :raised)
  expect not piglets[0].is_following()
}

// A track that runs east along the top row.
fn eastward(from: Int, to: Int) -> List<Cell> {
  List.filled_by(to - from + 1, i => at(from + i, 0))
}

// Fig, Moss, Burr, Rue and Dash, in that order, after a walk behind their mother to (20, 0).
fn after_a_walk() -> List<Piglet> {
  var piglets = litter(eastward(0, 4).reversed())
  lead(edit piglets, Land.new(), eastward(5, 20), :raised)
  expect columns(piglets) == [19, 18, 17, 16, 15]
  piglets
}

fn columns(piglets: [Piglet]) -> List<Int> { piglets.map(piglet => Int(piglet.at.x)) }

test "when the tail drops, each piglet acts on its nature" {
  var piglets = after_a_walk()
  lead(edit piglets, Land.new(), eastward(20, 22), :lowered)
  expect columns(piglets) == [19, 18, 15, 14, 17]
  lead(edit piglets, Land.new(), eastward(22, 35), :lowered)

  // From the back of the file, the furthest tail that Dash could see was Fig's.
  expect columns(piglets) == [19, 18, 14, 10, 19]
}

test "a glimpse of the tail starts a backtracker's count again" {
  var piglets = after_a_walk()
  lead(edit piglets, Land.new(), [at(20, 0); 4], :lowered)
  expect piglets[2].at == at(14, 0)
  lead(edit piglets, Land.new(), eastward(20, 21), :raised)
  expect piglets[2].at == at(16, 0)
  lead(edit piglets, Land.new(), [at(21, 0); 9], :lowered)
  expect piglets[2].at == at(13, 0)
}

test "a backtracker goes back around corners, and no further than it has come" {
  var piglets = [Piglet.new(:rue, at(0, 0))]
  lead(edit piglets, Land.new(), [at(1, 0), at(2, 0), at(2, 1), at(2, 2)], :raised)
  for expected in [at(2, 0), at(1, 0), at(0, 0), at(0, 0)] {
    lead(edit piglets, Land.new(), [at(2, 2); 2], :lowered)
    expect piglets[0].at == expected
  }
}

test "the last sighting is the tail nearest the front, once the piglet has taken its step" {
  var piglets = [Piglet.new(:fig, at(6, 0)), Piglet.new(:dash, at(4, 0))]
  lead(edit piglets, Land.new(), eastward(9, 10), :raised)
  lead(edit piglets, Land.new(), eastward(10, 20), :lowered)
  expect columns(piglets) == [8, 10]
}

// The mother stands at `mother` for ten steps.
fn wait(edit piglets: [Piglet], land: Land, mother: Cell, tail: Tail) {
  lead(edit piglets, land, [mother; 11], tail)
}

fn are_gathered(piglets: [Piglet], mother: Cell) -> Bool {
  piglets.all(piglet => piglet.is_following() and piglet.at.touches(mother))
}

test "waiting in a narrow gap sends nobody around the thicket" {
  var piglets = litter([at(3, 0), at(2, 0), at(1, 0)])
  wait(edit piglets, land_of(["", "'''###", "'''###", "'''###"]), at(4, 0), :raised)
  expect are_gathered(piglets, at(4, 0))
}

test "a piglet that sees only a sibling comes around the thorns to its mother" {
  var piglets = litter([at(1, 1), at(2, 0)])
  wait(edit piglets, land_of(["", "''##"]), at(2, 2), :raised)
  expect are_gathered(piglets, at(2, 2))
}

test "with her tail down, nobody huddles into the long grass" {
  var piglets = litter([at(1, 0), at(0, 0)])
  wait(edit piglets, land_of(["..."]), at(2, 0), :lowered)
  expect are_gathered(piglets, at(2, 0))
}

test "no piglet follows through long grass while the tail is down" (
  seed: Int,
  stretches: List<Stretch>,
) {
  play_days(seed, stretches, (before, after) => {
    for piglet in before.piglets {
      now = piglet_named(after, piglet.name) else continue
      is_hidden =
        after.land.at(piglet.at) is :long_grass or after.land.at(after.mother) is :long_grass
      if after.tail is :lowered and is_hidden { expect not now.is_following() }
    }
  })
}

test "wherever she waits, she loses no piglet that sees her tail, and they come to her side" (
  seed: Int,
) {
  var rng = random.new(seed)
  place = Savanna { ..savanna.generate(edit rng, []), daylight: 1000 }
  var today = Day.new(place, Name.all, day.full_strength)

  // She walks from one thicket to another, since there's least room beside them.
  thorns = grid.all_cells.filter(cell => not place.land.is_walkable(cell))
  goals = grid.all_cells.filter(cell => {
    place.land.is_walkable(cell) and thorns.any(thorn => thorn.touches(cell))
  })

  for _ in 0..3 {
    goal = rng.choice(goals) else return
    while today.mother != goal {
      today.play(move_toward(today, goal), :raised)
      if today.ending is not none { return }
      for tail in Tail.all { expect_to_gather(today, tail) }
    }
  }
}

// With her tail down, long grass may lie between them. Then a piglet only has to go on following.
fn expect_to_gather(before: Day, tail: Tail) {
  var today = copy before
  for waits in 1..=11 {
    today.play(:wait, tail)
    if waits < 10 or today.ending is not none { continue }
    for index, piglet in today.piglets {
      if can_follow(before.land, before.piglets[index].at, before.mother, tail) {
        expect piglet.is_following()
      }

      if piglet.is_following() and tail is :raised { expect piglet.at.touches(today.mother) }
    }
  }
}

test "a lost piglet is where a player would work out that it is" (
  seed: Int,
  stretches: List<Stretch>,
) {
  // Each piglet as it was when it last had a tail to follow, and the step on which that was.
  var parted = Map<Name, (Piglet, Int)>()
  play_days(seed, stretches, (before, after) => {
    for piglet in before.piglets {
      if piglet.is_following() { parted[piglet.name] = (piglet, before.steps_taken) }
      now = piglet_named(after, piglet.name) else continue
      if now.is_following() { continue }
      (then, step) = parted[piglet.name]
      steps_lost = after.steps_taken - step
      way_back = [then.at] + then.footprints.reversed()
      match piglet.name {
        :fig | :moss => expect now.at == then.at
        :burr => expect now.at == way_back[min(min(steps_lost, 3), way_back.size - 1)]
        :rue => expect now.at == way_back[min(min(steps_lost, 6), way_back.size - 1)]
        :dash => {
          routes = after.land.routes_to(then.last_sighting)
          distance = routes.steps_from(then.at) else panic("it saw the place")
          expect routes.steps_from(now.at) == max(distance - steps_lost, 0)
        }
      }
    }
  })
}

test "the last piglet comes to her side, and doesn't run to and fro behind the rest" {
  var journey = Journey.new(0)
  walk(edit journey.today, "ddddwdw..........", :raised)
  expect journey.today.piglets.count(piglet => piglet.at.touches(journey.today.mother)) == 5
}
