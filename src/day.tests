// A step of a day: moves, fights, kills, meals, and how the day ends.
import ./testing/helpers { at, day_in_long_grass, land_of, lurker, visit, walk }
import ./testing/models
import ./testing/whole_days { Stretch, piglet_named, piglets_at_large, play_days }

// The mother is at (15, 8), and Fig, Moss, Burr, Rue and Dash are in a file to the west of her.
fn in_single_file() -> Day {
  var day = day_in_long_grass()
  walk(edit day, "dddddddddd", :raised)
  day.piglets.sort_by(piglet => -piglet.at.x)
  for place, name in Name.all { day.piglets[place].name = name }
  expect day.piglets.map(piglet => Int(piglet.at.x)) == [14, 13, 12, 11, 10]
  day
}

test "walking into thorns takes no time, and shows no tail" {
  var day = day_in_long_grass()
  day.land.set(at(6, 8), :thorns)
  before = copy day
  walk(edit day, "d", :lowered)
  expect day == before
}

test "a piglet's raised tail gives it away, though its mother is out of range" {
  var day = in_single_file()
  day.hunters = [lurker(at(9, 4))]
  walk(edit day, "d", :raised)
  expect day.hunters[0].quarry() == at(11, 8)
}

test "with the tail down, a hunter two squares away notices nobody" {
  var day = in_single_file()
  day.hunters = [lurker(at(13, 6))]
  walk(edit day, "..........", :lowered)
  expect day.hunters[0].mood is :resting(_) and day.piglets.size == 5
}

test "a piglet on its own lies low, though its mother's tail is up" {
  var day = day_in_long_grass([:fig])
  day.piglets[0].at = at(20, 8)
  day.hunters = [lurker(at(22, 8))]
  walk(edit day, "...", :raised)
  expect day.hunters[0].mood is :resting(_) and day.kills.is_empty()
}

test "the mother shields a piglet that's on her own square" {
  var day = day_in_long_grass([:fig])
  day.piglets[0].at = day.mother
  day.hunters = [lurker(at(6, 8))]
  walk(edit day, "..", :lowered)
  expect day.news == [:drove_off(:leopard)] and day.kills.is_empty()
}

test "a hunter takes one piglet and leaves, and the mother knows if she saw it" {
  var day = in_single_file()
  day.hunters = [lurker(at(13, 10))]
  walk(edit day, "dd", :raised)
  expect day.news == [:saw_kill(:rue, :leopard)]
  expect day.piglets.size == 4 and day.sightings.size == 4
  walk(edit day, "ddddd", :raised)
  expect day.piglets.size == 4
}

test "of a kill that's out of sight, she only hears a squeal" {
  var day = in_single_file()
  day.hunters = [lurker(at(13, 9))]
  walk(edit day, "dd", :lowered)
  expect day.news == [:heard_squeal] and day.kills[0].victim is :moss
  expect day.piglets.size == 4 and day.sightings.size == 5
}

test "a piglet that's killed too far back in the file is only heard, and given up at once" {
  var day = in_single_file()
  day.hunters = [Hunter { ..lurker(at(9, 8)), mood: :searching(3) }]
  walk(edit day, "d", :raised)
  expect day.kills[0].victim is :dash and day.news == [:heard_squeal, :gave_up([:dash])]
  expect not day.sightings.has(:dash)
}

test "of two piglets on one square, a hunter takes the one that it saw" {
  var day = day_in_long_grass([:burr, :dash])
  day.land = land_of(["", "", "", "", "", "'''#'#"])
  (day.mother, day.piglets[0].at, day.piglets[1].at) = (at(6, 4), at(4, 5), at(2, 4))

  // Thorns hide every tail from Burr, who backs onto the square that Dash trots to.
  day.piglets[0].footprints = [at(4, 4)]
  day.hunters = [Hunter { ..lurker(at(4, 2)), mood: :searching(3) }]
  walk(edit day, ".", :raised)
  expect day.kills == [Kill { victim: :dash, at: at(4, 4), species: :leopard }]
  expect day.piglets[0].at == at(4, 4) and not day.piglets[0].is_following()
}

test "a charge drives a hunter off, and costs strength" {
  var day = in_single_file()
  day.hunters = [lurker(at(16, 8))]
  walk(edit day, "d", :raised)
  expect day.news == [:drove_off(:leopard)] and day.strength == 1
  expect not day.hunters[0].is_dangerous()
}

test "she fights off a hunter that reaches her, while she has the strength" {
  var day = day_in_long_grass([:fig])
  day.hunters = [lurker(at(7, 8))]
  day.strength = 1
  walk(edit day, "..", :raised)
  expect day.strength == 0 and day.ending is none
  day.hunters = [lurker(at(7, 8))]
  walk(edit day, "..", :raised)
  expect day.ending == :killed(:leopard)
}

test "with no strength left, a charge is refused" {
  var day = in_single_file()
  (day.hunters, day.strength) = ([lurker(at(16, 8))], 0)
  before = copy day
  walk(edit day, "d", :raised)
  expect day == Day { ..before, is_charge_refused: true }
}

test "waiting is never a charge, even with a hunter on her own square" {
  var day = in_single_file()
  (day.hunters, day.strength) = ([lurker(day.mother)], 0)
  walk(edit day, ".", :raised)
  expect day.steps_taken == 11 and day.news.is_empty() and not day.is_charge_refused
}

const roots = at(15, 2)
const water = at(25, 14)

fn fates(day: Day) -> List<Fate> { Name.all.filter_map(name => day.fate(name)) }

test "the day ends when everyone has eaten, drunk and gathered at the burrow" {
  var day = day_in_long_grass()
  for stop in each([roots, water], [water, roots]) { visit(edit day, stop) }
  expect day.ending is none
  visit(edit day, day.burrow)
  expect day.ending == :in_burrow and fates(day) == [Fate.safe; 5]
}

test "only the piglets beside her eat" {
  var day = day_in_long_grass()
  walk(edit day, "wwwwwwddddddddddd", :raised)
  expect day.fed.size == 1
}

test "she doesn't turn in by herself with a hungry or thirsty piglet" {
  var day = day_in_long_grass()
  (stop, fate) = each((roots, Fate.thirsty), (water, Fate.hungry))
  visit(edit day, stop)
  visit(edit day, day.burrow)
  expect day.ending is none
  day.turn_in()
  expect fates(day) == [fate; 5]
}

test "a piglet that isn't beside her is left out" {
  var day = day_in_long_grass([:fig, :dash])
  for stop in [roots, water, at(34, 8)] { visit(edit day, stop) }
  day.turn_in()
  expect day.ending is none
  walk(edit day, "ddd", :lowered)
  expect day.ending is none
  day.turn_in()
  expect day.ending == :in_burrow and day.fate(:fig) is :left_out
}

test "she doesn't wait at the burrow for a piglet that must be dead" {
  var day = in_single_file()
  day.hunters = [lurker(at(13, 9))]
  walk(edit day, "dd", :lowered)
  day.hunters = []
  for stop in [at(12, 8), roots, water, day.burrow] { visit(edit day, stop) }
  expect day.ending == :in_burrow
  expect fates(day) == [:safe, :killed(:leopard), :safe, :safe, :safe]
}

// Fig is killed out of sight, while Moss is frozen out of sight at `cell`.
fn with_one_squeal_for_two(others: [Name], cell: Cell) -> Day {
  var day = day_in_long_grass([:fig, :moss] + others)
  (day.piglets[0].at, day.piglets[1].at) = (at(20, 16), cell)
  day.hunters = [lurker(at(21, 16))]
  walk(edit day, "..", :raised)
  expect day.news == [:heard_squeal]
  day.hunters = []
  day
}

test "with fewer squeals than missing piglets, she waits at the burrow for them all" {
  var day = with_one_squeal_for_two([:dash], at(0, 16))
  for stop in [roots, water, day.burrow] { visit(edit day, stop) }
  expect day.ending is none and day.sightings.size == 3
  day.turn_in()
  expect fates(day) == [:killed(:leopard), :left_out, :safe]
}

test "the day ends in the very step in which she finds the last living piglet at the burrow" {
  var day = with_one_squeal_for_two([], at(38, 8))
  (day.mother, day.fed, day.watered) = (at(36, 8), Set.of([Name.moss]), Set.of([Name.moss]))
  walk(edit day, "d", :lowered)
  expect day.ending == :in_burrow and fates(day) == [:killed(:leopard), :safe]
}

test "she gives up the dead before the hunters act, and hears of both" {
  var day = with_one_squeal_for_two([], at(7, 16))
  day.mother = at(5, 16)
  day.hunters = [Hunter { ..lurker(at(8, 16)), mood: :searching(3) }]
  walk(edit day, "d", :lowered)
  expect day.news == [:gave_up([:fig]), :saw_kill(:moss, :leopard)] and day.ending == :no_piglets
}

test "at nightfall she goes in if she's at the burrow, and otherwise all is lost" {
  var day = day_in_long_grass()
  (goal, ending) = each((day.burrow, Ending.in_burrow), (at(36, 8), Ending.benighted))
  visit(edit day, goal)
  walk(edit day, ".".repeat(149 - day.steps_taken), :raised)
  expect day.ending is none
  walk(edit day, "...", :raised)
  expect day.ending == ending and day.steps_taken == 150
}

test "the day ends if she sees her last piglet killed" {
  var day = day_in_long_grass([:fig])
  day.hunters = [lurker(at(2, 7))]
  walk(edit day, "..", :raised)
  expect day.ending == :no_piglets
}

test "the day ends if her last piglet is killed out of sight" {
  var day = day_in_long_grass([:fig])
  day.piglets[0].at = at(20, 8)
  day.hunters = [lurker(at(21, 8))]
  walk(edit day, "...", :raised)
  expect day.piglets.is_empty() and day.ending == :no_piglets
}

test "nobody outruns their pace, or walks through thorns" (seed: Int, stretches: List<Stretch>) {
  play_days(seed, stretches, (before, after) => {
    walks_within = [(before.mother, after.mother, 1)]
      + List.filled_by(
        after.hunters.size,
        i => (before.hunters[i].at, after.hunters[i].at, Int(after.hunters[i].species.pace)),
      )
      + before.piglets.filter_map(piglet => {
        now = try piglet_named(after, piglet.name)
        some((piglet.at, now.at, if now.is_following() { 2 } else { 1 }))
      })

    for (from, to, pace) in walks_within {
      expect after.land.routes_to(from).steps_from(to) is some(steps) and steps <= pace
    }
  })
}

test "a piglet vanishes only under a hunter that could see it" (
  seed: Int,
  stretches: List<Stretch>,
) {
  play_days(seed, stretches, (before, after) => {
    expect after.piglets.size + after.kills.size == 5
    for kill in after.kills[before.kills.size..] {
      expect piglet_named(before, kill.victim) is not none
        and piglet_named(after, kill.victim) is none
      index = after.hunters.find_where(hunter => {
        hunter.species == kill.species and hunter.at == kill.at and hunter.mood == :retreating(16)
      }) else panic("it has a killer")

      expect sight.sees(after.land, before.hunters[index].at, kill.at, after.tail)
      victim = piglets_at_large(before, after).first_where(piglet => piglet.name == kill.victim)
        else panic("it was alive")
      expect victim.at == kill.at and models.shows(after, victim, before.hunters[index].at)
      expect kill.at != after.mother
    }
  })
}
