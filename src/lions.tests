// Meetings with a lion, as the player sees them.
import random
import extra/tui { Frame }
import ./app { App }
import ./day { Day, Move }
import ./grid { Cell }
import ./hunter { Hunter }
import ./outlook { Outlook }
import ./savanna
import ./testing/helpers { at, day_with_lions, finish_day, lurker, move_toward }
import ./testing/models
import ./testing/screens { game, news_line, press, red_ground, screen_of, square }
import ./testing/whole_days { Stretch, play_days }

const lair = at(14, 8)
const warning = "A lion! Lower your tail, creep away, and keep it down until the search is over."

fn with_lions(lairs: [Cell]) -> App { game(day_with_lions(lairs), day_number: 2) }

// She has walked east to (10, 8), and the lion in `lair` is staring at her.
fn stared_at() -> App {
  var state = with_lions([lair])
  _ = press(edit state, "dddddddd")
  state
}

fn shows_a_lion(screen: Frame) -> Bool {
  ["*", "Ω", "^"].any(mark => screen.text().contains(mark)) or not red_ground(screen).is_empty()
}

fn App.lion(self) -> Hunter { @journey.today.hunters[0] }

test "nothing shows of a lion until it stirs" {
  var state = with_lions([lair])
  unwary = press(edit state, "ddddddd")
  expect state.journey.today.mother == at(9, 8) and not shows_a_lion(unwary)
  expect news_line(unwary).starts_with("Lead them to the roots")
  found = press(edit state, "d")
  expect square(found, lair) == "*!" and news_line(found) == warning
}

test "a lion runs and fights, and then ignores her from its lair" {
  var state = stared_at()
  running = press(edit state, ".")
  expect square(running, at(12, 8)) == "*!" and square(running, lair) == "^^"
  expect news_line(running) == "A hunter has seen one of you!" and red_ground(running).has(lair)
  fought = press(edit state, ".")
  expect news_line(fought) == "You drive off the lion with your tusks, and it hurts."
  expect fought.text().contains("Strength ♥·")
  for _ in 0..16 {
    _ = press(edit state, ".")
    expect state.lion().quarry() is none
  }

  expect state.lion().at == lair
  expect square(press(edit state, "."), lair) == "*!" and state.lion().mood is :staring(_)
}

test "backing away from a lion with the tail up costs a piglet" {
  var state = stared_at()
  screen = press(edit state, "aaa")
  expect news_line(screen) == "The lion carries off Rue."
  expect state.journey.today.kills[0].at == at(10, 8)
  expect screen.text().contains("Head count 4 of 4")
}

test "a lion that's searching runs at once" {
  var state = stared_at()
  hiding = press(edit state, "_.")
  expect square(hiding, at(13, 8)) == "*?" and hiding.text().contains("Head count 0 of 5")
  expect square(press(edit state, "._."), at(11, 8)) == "Ω!"
}

test "a lion that has turned for home stares again" {
  var state = stared_at()
  expect square(press(edit state, "_...."), at(13, 8)) == "*→"
  expect square(press(edit state, "_."), at(13, 8)) == "*!" and state.lion().mood is :staring(_)
}

test "she hears a lion that she has found while it lies, and knows its lair from any distance" {
  var state = stared_at()
  crept = press(edit state, "_......aa")
  expect square(crept, lair) == "* " and state.journey.today.mother == at(8, 8)
  expect crept.text().contains("Head count 3 of 5")
  red = red_ground(press(edit state, "_")).filter(cell => cell.y == 8)
  expect red.map(cell => Int(cell.x)) == [10, 11, 12, 13, 15, 16, 17, 18]
  gathered = press(edit state, ".").text()
  expect gathered.contains("Head count 5 of 5") and gathered.count("following") == 5
  expect state.lion().is_lying()
  expect square(press(edit state, "aaaaaa"), lair) == "* "
  far_off = press(edit state, "a")
  expect state.journey.today.mother == at(1, 8) and square(far_off, lair) == "^^"
  expect red_ground(far_off).is_empty()
}

test "passing a lion on either side looks the same, until the evening" {
  var south = with_lions([at(14, 13)]), north = with_lions([at(14, 3)])
  for _ in 0..24 {
    screen = press(edit south, "d")
    expect screen.runs() == press(edit north, "d").runs() and not shows_a_lion(screen)
  }

  until_dark = ".".repeat(126)
  expect square(press(edit south, until_dark), at(14, 13)) == "Ω "
  expect square(press(edit north, until_dark), at(14, 3)) == "Ω "
}

test "the evening shows each lion once, and its lair, whether or not she found it" {
  var state = with_lions([lair, at(30, 2)])
  _ = press(edit state, "dddddddd_.")
  state.journey.today.hunters[1] = Hunter { ..Hunter.lion(at(30, 2)), at: at(33, 2) }
  state.journey.today.ending = :benighted
  night = press(edit state, "")
  expect square(night, at(13, 8)) == "Ω?" and square(night, lair) == "^^"
  expect square(night, at(33, 2)) == "Ω←" and square(night, at(30, 2)) == "^^"
  expect night.text().count("Ω") == 2 and not night.text().contains("*")
}

test "in the evening, a lion that she never found turns no ground red, even under a piglet" {
  var state = with_lions([lair])
  state.journey.today.piglets[0].at = at(17, 8)
  night = press(edit state, ".".repeat(150))
  expect night.text().contains("Night falls")
  expect square(night, lair) == "Ω " and square(night, at(17, 8)) == "F_"
  expect red_ground(night).is_empty()
}

test "a lion that kills beyond her hearing is only a squeal, until she comes near while it's up" {
  var state = with_lions([at(20, 8)])
  state.journey.today.piglets[0].at = at(21, 8)
  squeal = press(edit state, "..")
  expect news_line(squeal) == "A piglet squeals. Fig must be dead." and not shows_a_lion(squeal)
  is_up = each(true, false)
  if not is_up { _ = press(edit state, ".".repeat(16)) }
  expect not shows_a_lion(press(edit state, "ddddd"))
  near = press(edit state, "d")
  expect if is_up { square(near, at(20, 8)) == "*~" } else { not shows_a_lion(near) }
  expect (news_line(near) == warning) == is_up
}

test "finding one lion tells her nothing of the other" {
  var one = with_lions([lair, at(4, 1)]), other = with_lions([lair, at(30, 8)])
  for key in "dddddddd_....".chars {
    expect press(edit one, "{key}").runs() == press(edit other, "{key}").runs()
  }
}

test "a last seen mark covers a lair, and a lair covers her track" {
  var state = stared_at()
  state.journey.today.track.push(lair)
  expect square(press(edit state, "_."), lair) == "^^"
  state.journey.today.sightings[:fig] = day.Sighting { at: lair, step: 0 }
  expect square(press(edit state, ""), lair) == "f?"
}

test "until the first step, the hint gives way to the number of lions" {
  (count, line) = each(
    (0, "Lead them to the roots %% and the water ~~. Hunters can see the red ground."),
    (1, "A lion lies somewhere in the long grass."),
    (2, "Two lions lie somewhere in the long grass."),
  )

  var state = with_lions([lair, at(30, 8)][..count])
  expect news_line(press(edit state, "")) == line and news_line(press(edit state, "__")) == line
  expect news_line(press(edit state, ".")).starts_with("Lead them to the roots")
}

test "the warning comes once for each lion, ahead of the dusk and of other hunters" {
  var state = with_lions([lair, at(16, 2)])
  state.journey.today.daylight = 30
  state.journey.today.hunters.insert(0, lurker(at(14, 10)))
  expect news_line(press(edit state, "dddddddd")) == warning
  expect news_line(press(edit state, "_.")).starts_with("A hunter is searching")
  state.journey.today.hunters[2].mood = :searching(3)
  expect news_line(press(edit state, ".")) == warning
  expect news_line(press(edit state, ".")).starts_with("A hunter is searching")
}

test "the warning gives way to a fight, and isn't given later" {
  var state = with_lions([lair])
  _ = press(edit state, "ddddddd")
  state.journey.today.hunters.insert(0, lurker(at(10, 8)))
  fought = press(edit state, "d")
  expect news_line(fought).starts_with("You drive off the leopard") and square(fought, lair) == "*!"
  expect news_line(press(edit state, ".")) == "A hunter has seen one of you!"
}

test "seed 0 keeps its days, and the second gains a lion and 20 steps" {
  var state = App.new(0)
  first = press(edit state, "")
  expect first.text().contains("Dark in 145 steps") and news_line(first).starts_with("Lead them")
  finish_day(edit state.journey.today)
  second = press(edit state, "\r")
  expect second.text().contains("Dark in 171 steps")
  expect news_line(second) == "A lion lies somewhere in the long grass."
  var rng = random.stream(0, 2)
  without = savanna.generate(edit rng, [:cheetah])
  today = state.journey.today
  expect today.land == without.land and today.hunters[..1] == without.hunters
}

// Day 2 of seed 0, on the step that she finds its lion.
fn met_in_seed_0() -> App {
  var state = App.new(0)
  _ = press(edit state, "ddddwdwdwdwdwdwdwdwdwd...dddsdsdsdsdsdsdsdsdsds...dddddddddwd...\r")
  _ = press(edit state, "dddsdsdsdsdsdsdsdsds...dddwdwd")
  state
}

test "the line and the help both say to keep the tail down until the search is over" {
  var state = met_in_seed_0()
  expect news_line(press(edit state, "")) == warning
  help = press(edit state, "?\t").text().words().list().join(" ")
  expect help.contains(warning.trim_prefix("A lion! "))
  expect help.contains(
    "Space takes no time, so you can check that none of you would be on red ground"
  )
}

test "Space shows that a searching lion would see her, before she raises her tail" {
  var state = met_in_seed_0()
  expect state.journey.today.mother == at(18, 11)
  crept = press(edit state, "_a")
  expect state.journey.today.mother == at(17, 11) and square(crept, at(21, 11)) == "*?"
  expect not red_ground(crept).has(at(17, 11))
  expect red_ground(press(edit state, "_")).has(at(17, 11))
}

test "she knows of a lion just from the step that leaves it up and within her hearing" (
  seed: Int,
  stretches: List<Stretch>,
) {
  // Their places in the day's list of hunters.
  var found = Set<Int>()
  play_days(seed, stretches, (before, after) => {
    if before.steps_taken == 0 { found = Set() }
    found_before = found.size
    var heard = List<Cell>()
    for index, hunter in after.hunters {
      if after.mother.distance_squared(hunter.at) > 150 { continue }
      if hunter.species is :lion and not models.is_lying_lion(hunter) { found.add(index) }
      if hunter.species is not :lion or found.has(index) { heard.push(hunter.at) }
    }

    known = Outlook.new(after)
    expect known.threats.map(threat => threat.at) == heard
    expect Set.of(known.lairs) == Set.of(found.map(index => after.hunters[index].came_from))
    expect known.has_just_found_lion == (found.size > found_before)
    if known.has_just_found_lion and after.ending is none {
      expect news_line(screen_of(after)).starts_with("A lion!") == after.news.is_empty()
    }
  })
}

// Going by the screen, where news or another lion would take the place of the line about a search.
fn is_search_over(edit state: App) -> Bool {
  said = news_line(press(edit state, ""))
  state.journey.today.news.is_empty()
    and not ["A hunter", "A lion!"].any(words => said.starts_with(words))
}

fn move_away(today: Day, from: Cell) -> Move {
  ways = today.land.within_a_step(today.mother)
  move_toward(today, ways.max_by(cell => cell.distance_squared(from)) else panic("she can wait"))
}

test "if she does as the advice on lions says, nothing that she hears runs without a stare" (
  seed: Int,
  stretches: List<Stretch>,
) {
  play_days(seed, stretches, (_, after) => {
    latest = after.found_lions.keys().last() else return
    if after.ending is not none or after.found_lions[latest] != after.steps_taken { return }
    if not after.news.is_empty() { return }
    var state = game(after)

    // If the advice is reworded, have the rest of this test do what the new words say.
    expect news_line(press(edit state, "_"))
      == "A lion! Lower your tail, creep away, and keep it down until the search is over."
    while not is_search_over(edit state) {
      state.play(move_away(state.journey.today, latest))
      if state.journey.today.is_charge_refused { state.play(:wait) }
      if state.journey.today.ending is not none { return }
    }

    hidden = copy state.journey.today
    _ = press(edit state, "_.")
    raised = state.journey.today
    for index, hunter in hidden.hunters {
      if models.is_heard(hidden, hunter) { expect raised.hunters[index].mood is not :chasing(_) }
    }
  })
}

test "the screen is the same wherever a lion lies that she hasn't found" (
  seed: Int,
  stretches: List<Stretch>,
) {
  var rng = random.new(seed)
  play_days(seed, stretches, (_, after) => {
    if after.ending is not none { return }
    var other = copy after
    for edit lion in other.hunters {
      if not models.is_lying_lion(lion) or after.found_lions.has(lion.at) { continue }

      // If she could walk into it, a refused charge would give it away.
      expect not lion.at.touches(after.mother)
      other_lair = grid.all_cells[rng.below(grid.all_cells.size)]
      if not after.found_lions.has(other_lair) { lion = Hunter.lion(other_lair) }
    }

    if other != after and after.steps_taken % 3 == 0 {
      expect screen_of(other).runs() == screen_of(after).runs()
    }
  })
}
