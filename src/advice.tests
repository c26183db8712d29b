// The dusk warning and the hint, as the player sees them.
import extra/tui { Frame }
import ./app { App }
import ./piglet { Name }
import ./testing/helpers { at, day_in_long_grass }
import ./testing/screens { game, has_red_clock, news_line, press, status }

fn expect_line(screen: Frame, steps_left: Int, line: Str) {
  expect screen.text().contains("Dark in {steps_left} steps") and news_line(screen) == line
  expect has_red_clock(screen) == line.starts_with("The light is going")
}

test "the dusk warning leaves time for both stops" {
  var state = App.new(15)
  expect_line(
    press(edit state, ".".repeat(69)),
    87,
    "Lead them to the roots %% and the water ~~. Hunters can see the red ground.",
  )
  expect_line(
    press(edit state, "."),
    86,
    "The light is going. The burrow is 42 steps away, or 66 by way of both stops.",
  )
}

test "the dusk warning leaves time for the one stop that's still needed" {
  var state = App.new(1)
  expect_line(
    press(edit state, "DD{".".repeat(69)}"),
    54,
    "Someone still needs the roots %%, before you make for the burrow ().",
  )
  expect_line(
    press(edit state, "."),
    53,
    "The light is going. The burrow is 29 steps away, or 33 by way of the roots.",
  )
}

test "on the burrow, the dusk warning offers to turn in or to go back for the stops" {
  var state = App.new(0)
  expect not has_red_clock(press(edit state, "DD{".".repeat(25)}"))
  expect_line(
    press(edit state, "."),
    84,
    "The light is going. Turn in with Enter, or take 64 steps by way of both stops.",
  )
}

test "the dusk warning names just the stops that are needed, on the burrow or off it" {
  // The burrow is at (37, 8), 28 steps from the roots and 18 from the water, which are 22 apart.
  (x, is_fed, is_watered, line) = each(
    (36, true, true, "The light is going, and the burrow is 1 step away."),
    (36, true, false, "The light is going. The burrow is 1 step away, or 35 by way of the water."),
    (37, true, true, "The light is going, and the burrow is 0 steps away."),
    (
      37,
      true,
      false,
      "The light is going. Turn in with Enter, or take 36 steps by way of the water.",
    ),
    (
      37,
      false,
      true,
      "The light is going. Turn in with Enter, or take 56 steps by way of the roots.",
    ),
  )

  var today = day_in_long_grass()
  (today.mother, today.daylight) = (at(x, 8), 20)
  if is_fed { today.fed.extend(Name.all) }
  if is_watered { today.watered.extend(Name.all) }
  var state = game(today)
  expect_line(press(edit state, ""), 20, line)
}

test "on the burrow, the hint names the stops that are needed" {
  var state = App.new(0)
  expect_line(
    press(edit state, "DD"),
    110,
    "Someone still needs the roots %% and the water ~~. Enter gives up on them.",
  )

  edit today = state.journey.today
  expect today.mother == today.burrow
  stop = each("the roots %%", "the water ~~")
  if stop == "the roots %%" { today.watered.extend(Name.all) } else { today.fed.extend(Name.all) }
  expect_line(press(edit state, ""), 110, "Someone still needs {stop}. Enter gives up on them.")
}

test "on the water, the hint says to wait only if she sees a thirsty piglet following" {
  var together = App.new(1), alone = App.new(1)
  expect news_line(press(edit together, "DD"))
    == "Wait here until each piglet has come to your side and drunk."
  screen = press(edit alone, "ddddd_DD_")
  expect alone.journey.today.mother == alone.journey.today.water
  expect screen.text().contains("Head count 0 of 5")
  expect news_line(screen) == "You see no thirsty piglet following. Go and look, with your tail up."
}

test "on the burrow, the hint says to wait only if she sees a piglet on its way" {
  var state = App.new(0)
  alone = press(edit state, "ddddwdwdwdwdwdwdwdwdwd...dddsdsdsdsdsdsdsdsdsds..._dddddddddwd")
  expect state.journey.today.mother == state.journey.today.burrow
  expect alone.text().contains("Head count 0 of 5")
  expect news_line(alone)
    == "You see nobody else following. Go and look, or press Enter to give up on them."
  followed = press(edit state, "_.")
  expect Name.all.count(name => status(followed, name) == "following") == 3
  expect news_line(followed)
    == "Wait here for them all, fed and watered, or press Enter to give up on the rest."
}
