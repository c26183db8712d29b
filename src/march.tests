// Marches, as the player sees them.
import random { Rng }
import ./app { App, Overlay }
import ./grid { Cell }
import ./hunter { Hunter, Mood }
import ./piglet { Name }
import ./testing/helpers {
  at, day_in_long_grass, day_with_lions, finish_day, lurker, stops, walking_key,
}
import ./testing/models
import ./testing/screens { game, news_line, press, square }
import ./testing/whole_days { Stretch, play_days }

table march_keys(direction: Direction) -> [Str; 3] {
  :north => ["W", "K", "\x1b[1;2A"]
  :east  => ["D", "L", "\x1b[1;2C"]
  :south => ["S", "J", "\x1b[1;2B"]
  :west  => ["A", "H", "\x1b[1;2D"]
}

// She starts at (5, 8), with no piglets to trail behind her but Fig.
fn among(hunters: [Hunter]) -> App { game(Day { ..day_in_long_grass([:fig]), hunters }) }

// Presses the keys, and checks where she then is and how much daylight the screen says is left.
fn expect_stop(edit state: App, keys: Str, cell: Cell, steps_left: Int) {
  screen = press(edit state, keys)
  expect state.journey.today.mother == cell
  expect screen.text().contains("Dark in {steps_left} steps")
}

fn expect_no_change(edit state: App, keys: Str) {
  before = copy state
  screen = press(edit state, "")
  expect press(edit state, keys).runs() == screen.runs() and state == before
}

test "a march stops short of thorns, and is the same as its steps" {
  var state = App.new(0), walker = App.new(0)
  key = each("W", "K", "\x1b[1;2A")
  expect_stop(edit state, key, at(2, 4), 137)
  expect press(edit state, "").runs() == press(edit walker, "wwwwwwww").runs() and state == walker
  expect_no_change(edit state, key)
}

test "each capital, and Shift with each arrow, marches to the map's edge" {
  (direction, steps) =
    each((Direction.north, 8), (Direction.east, 34), (Direction.south, 8), (Direction.west, 5))

  var state = among([])
  state.journey.today.land.set(at(37, 8), :long_grass)
  var walker = copy state
  tail_key = each("", "_")
  _ = press(edit state, "{tail_key}{each(march_keys(direction))}")
  _ = press(edit walker, "{tail_key}{walking_key(direction).repeat(steps)}")
  expect state == walker and state.journey.today.mother.neighbor(direction) is none
}

test "a march stops short of the ground that's red for the tail she has chosen" {
  var state = among([lurker(at(15, 8))])
  expect_stop(edit state, "D", at(10, 8), 145)
  expect_no_change(edit state, "D")
  expect_stop(edit state, "_D", at(13, 8), 142)
  expect_no_change(edit state, "D")
}

test "a march passes a hunter that's ignoring everything" {
  var state = among([Hunter { ..Hunter.new(:hyena, at(5, 4), at(5, 4)), mood: :retreating(16) }])
  expect_stop(edit state, "W", at(5, 0), 142)
}

test "only an alerted hunter that's on the map holds a march back" {
  mood = each(Mood.staring(at(9, 8)), :chasing(at(9, 8)), :stalking(at(9, 8)), :searching(3))
  var near = among([Hunter { ..lurker(at(17, 8)), mood }])
  expect_no_change(edit near, "WASDHJKL")
  var far = among([Hunter { ..lurker(at(18, 8)), mood }])
  expect_stop(edit far, "A", at(0, 8), 145)
}

test "an alerted hunter holds a march back even if a letter covers its mark" {
  var state = among([Hunter { ..lurker(at(14, 8)), mood: :searching(3) }, lurker(at(14, 8))])
  expect square(press(edit state, ""), at(14, 8)) == "**"
  expect_no_change(edit state, "A")
}

test "a march of no steps leaves the news line, and her tail as it was last seen" {
  var state = App.new(0)
  _ = press(edit state, "W_")
  state.journey.today.news = [:heard_squeal]
  expect_no_change(edit state, "W")
  expect news_line(press(edit state, "")) == "A piglet squeals, somewhere out of sight."
}

test "a lion that she hasn't found doesn't stop a march until it stares" {
  var state = game(day_with_lions([at(14, 8)]))
  expect_stop(edit state, "DDDD", at(10, 8), 142)
  expect square(press(edit state, ""), at(14, 8)) == "*!"
}

test "a refused charge ends a march, though it takes no time" {
  var state = game(Day { ..day_with_lions([at(3, 8)]), strength: 0 })
  expect_stop(edit state, "D", at(2, 8), 150)
  expect news_line(press(edit state, "")) == "You're too badly hurt to charge."
}

test "a march stops short of what a found lion would see from its lair" {
  var state = game(day_with_lions([at(14, 8)]))
  expect square(press(edit state, "dddddddd_......aa"), at(14, 8)) == "* "
  expect state.journey.today.mother == at(8, 8)
  (keys, end) = each(("D", at(12, 8)), ("_D", at(9, 8)))
  _ = press(edit state, keys)
  expect state.journey.today.mother == end and state.journey.today.hunters[0].is_lying()
}

test "the march keys do nothing in the help, a dialog or the evening" {
  var state = game(day_in_long_grass())
  state.overlay = each(Overlay.all.map(overlay => some(overlay)) + [none])
  if state.overlay is none { finish_day(edit state.journey.today) }
  for direction in Direction.all {
    for key in march_keys(direction) { expect_no_change(edit state, key) }
  }
}

test "a march stops on first hearing a hunter, and on the burrow, and the next goes on" {
  var state = App.new(0)
  expect_stop(edit state, "D", at(18, 12), 129)
  expect square(press(edit state, ""), at(25, 3)).starts_with("*")
  expect_stop(edit state, "D", at(37, 12), 110)
  expect state.journey.today.burrow == at(37, 12)
  expect_stop(edit state, "D", at(39, 12), 108)
}

test "a march stops short of a hunter's sight, where a small letter doesn't" {
  var state = App.new(0)
  expect_stop(edit state, "DW", at(18, 7), 124)
  expect state.journey.today.hunters[0].at == at(20, 3)
  expect_no_change(edit state, "W")
  if each(false, true) {
    expect_stop(edit state, "w", at(18, 6), 123)
    expect state.journey.today.hunters[0].mood is :staring(_)
  } else {
    expect_stop(edit state, "_W", at(18, 5), 122)
    expect state.journey.today.hunters[0].at == at(18, 3)
  }
}

test "a march stops on the water" {
  var state = App.new(1)
  expect_stop(edit state, "DD", at(15, 4), 123)
  expect state.journey.today.land.at(at(15, 4)) is :water
}

test "a march stops on the roots, even if everyone has eaten" {
  var state = among([])
  state.journey.today.land.set(at(9, 8), :roots)
  if each(false, true) { state.journey.today.fed.add(:fig) }
  expect_stop(edit state, "D", at(9, 8), 146)
}

test "holding a march key takes no step while a hunter stares or searches" {
  var state = App.new(2)
  expect_stop(edit state, "DD", at(21, 10), 126)
  expect square(press(edit state, ""), at(15, 16)) == "*!"
  expect_no_change(edit state, "DDDA")
  expect_stop(edit state, "_a", at(20, 10), 125)
  expect square(press(edit state, ""), at(15, 15)) == "*?"
  expect_no_change(edit state, "A")
}

test "a march stops at a squeal, and the next goes on" {
  var state = App.new(5)
  expect_stop(edit state, "D_A", at(1, 5), 112)
  expect news_line(press(edit state, "")) == "A piglet squeals, somewhere out of sight."
  expect_stop(edit state, "A", at(0, 5), 111)
}

test "a march stops for the dusk warning, again when even the burrow is late, and at nightfall" {
  var state = App.new(2)
  expect_stop(edit state, "WDA", at(21, 0), 80)
  expect news_line(press(edit state, ""))
    == "The light is going. The burrow is 24 steps away, or 60 by way of both stops."
  expect_stop(edit state, "A", at(3, 0), 62)
  expect_stop(edit state, "AD", at(39, 0), 20)
  expect_stop(edit state, "A", at(19, 0), 0)
  expect state.journey.today.ending == :benighted and state.journey.stage() is :lost
}

test "a march stops on hearing one hunter, though another goes out of hearing in that step" {
  var state = among([lurker(at(1, 0)), lurker(at(20, 0))])
  expect_stop(edit state, "D", at(11, 8), 144)
  expect Outlook.new(state.journey.today).threats.map(threat => threat.at) == [at(20, 0)]
  var walker = among([lurker(at(1, 0)), lurker(at(20, 0))])
  _ = press(edit walker, "ddddd")
  expect Outlook.new(walker.journey.today).threats.map(threat => threat.at) == [at(1, 0)]
}

test "a march stops on finding a lion that's within earshot, even one that ignores her" {
  var state = game(day_with_lions([at(9, 1)]))
  state.journey.today.hunters[0].retreat()
  expect_stop(edit state, "D", at(3, 8), 149)
  expect news_line(press(edit state, "")).starts_with("A lion!")
}

test "a dusk warning that other news covers doesn't stop the next march" {
  far_off = Hunter { ..lurker(at(30, 16)), mood: :searching(3) }
  var state = game(Day { ..day_in_long_grass(), hunters: [far_off], daylight: 53 })
  state.journey.today.piglets[0].at = at(31, 16)
  state.journey.today.fed.extend(Name.all)
  state.journey.today.watered.extend(Name.all)
  expect not news_line(press(edit state, "")).starts_with("The light is going")
  expect_stop(edit state, "W", at(5, 7), 52)
  expect news_line(press(edit state, "")).starts_with("A piglet squeals")
  expect_stop(edit state, "W", at(5, 0), 45)
  expect news_line(press(edit state, "")).starts_with("The light is going")
}

test "the line of keys and both pages of help mention marching, and fit the screen" {
  var state = App.new(0)
  screen = press(edit state, each("", "?", "?\t")).text()
  expect screen.lines()[23].contains("walk   shift march") and not screen.contains("…")
  expect screen.contains("To march, hold Shift") == (state.overlay == :more_help)
}

// Whether a step brought the time to spare beyond a walk down to 20 steps.
fn grew_late(before: Day, after: Day, steps_needed: fn(Day) -> Size) -> Bool {
  after.daylight - after.steps_taken <= steps_needed(after) + 20
    and before.daylight - before.steps_taken > steps_needed(before) + 20
}

// A slow model of a march: a careful player, who presses a small letter for each step.
fn march_by_hand(edit state: App, direction: Direction) {
  loop {
    before = copy state.journey.today
    next = before.mother.neighbor(direction) else return
    if before.land.at(next) is :thorns { return }
    for hunter in before.hunters.filter(hunter => models.is_heard(before, hunter)) {
      match hunter.mood {
        :staring(_) | :chasing(_) | :stalking(_) | :searching(_) => return
        :prowling | :resting(_) => if sight.sees(before.land, hunter.at, next, state.tail) {
          return
        }
        :retreating(_) => {}
      }
    }

    _ = press(edit state, walking_key(direction))
    after = state.journey.today
    if after.ending is not none or stops(after.land).has(after.mother) { return }
    if after.strength < before.strength or after.kills.size > before.kills.size { return }
    if after.sightings.size < before.sightings.size { return }
    if grew_late(before, after, models.steps_to_finish)
        or grew_late(before, after, models.steps_home) {
      return
    }

    for index, hunter in after.hunters {
      if models.is_heard(after, hunter) and not models.is_heard(before, before.hunters[index]) {
        return
      }
    }
  }
}

// The game at this point of a day, with either tail chosen.
fn game_at(today: Day, edit rng: Rng) -> App { App { ..game(today), tail: Tail.all[rng.below(2)] } }

test "a march key does just what a careful player would with the small letter" (
  seed: Int,
  stretches: List<Stretch>,
) {
  var rng = random.new(seed)
  play_days(seed, stretches, (_, after) => {
    if after.ending is not none or rng.below(8) != 0 { return }
    direction = Direction.all[rng.below(4)]
    var state = game_at(after, edit rng)
    var model = copy state
    _ = press(edit state, walking_key(direction).upper_ascii())
    march_by_hand(edit model, direction)
    expect state == model
  })
}

test "holding a march key never gets her into a fight, or sets a hunter running at her" (
  seed: Int,
  stretches: List<Stretch>,
) {
  var rng = random.new(seed)
  play_days(seed, stretches, (_, after) => {
    if after.ending is not none or rng.below(4) != 0 { return }
    direction = Direction.all[rng.below(4)]
    var state = game_at(after, edit rng)
    for _ in 0..5 { state.march(direction) }
    today = state.journey.today
    expect today.strength == after.strength and today.ending is not some(:killed(_))

    if today.steps_taken == after.steps_taken { return }
    expect today.hunters.all(hunter => hunter.mood != :chasing(today.mother))
  })
}
