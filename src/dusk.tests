// The dusk warning and the red clock, as the player sees them.
import random
import ./app { App }
import ./day { Day }
import ./piglet { Name }
import ./testing/helpers { at, day_in_long_grass }
import ./testing/models
import ./testing/screens { expect_line, game, has_red_clock, news_line, press, screen_of }
import ./testing/whole_days { Stretch, at_peace, play_days, with_random_meals }

test "the dusk warning leaves time for both stops" {
  var state = App.new(15)
  expect_line(
    press(edit state, ".".repeat(69)),
    87,
    "Lead them to the roots %% and the water ~~. Hunters can see the red ground.",
  )
  expect_line(
    press(edit state, "."),
    86,
    "The light is going. The burrow is 42 steps away, or 66 by way of both stops.",
  )
}

test "the dusk warning leaves time for the one stop that's still needed" {
  var state = App.new(1)
  expect_line(
    press(edit state, "DD{".".repeat(69)}"),
    54,
    "Someone still needs the roots %%, before you make for the burrow ().",
  )
  expect_line(
    press(edit state, "."),
    53,
    "The light is going. The burrow is 29 steps away, or 33 by way of the roots.",
  )
}

test "on the burrow, the dusk warning offers to turn in or to go back for the stops" {
  var state = App.new(0)
  expect not has_red_clock(press(edit state, "DD{".".repeat(25)}"))
  expect_line(
    press(edit state, "."),
    84,
    "The light is going. Turn in with Enter, or take 64 steps by way of both stops.",
  )
}

test "the dusk warning names just the stops that are needed, on the burrow or off it" {
  // The burrow is at (37, 8), 28 steps from the roots and 18 from the water, which are 22 apart.
  (x, is_fed, is_watered, line) = each(
    (36, true, true, "The light is going, and the burrow is 1 step away."),
    (36, true, false, "The light is going. The burrow is 1 step away, or 35 by way of the water."),
    (37, true, true, "The light is going, and the burrow is 0 steps away."),
    (
      37,
      true,
      false,
      "The light is going. Turn in with Enter, or take 36 steps by way of the water.",
    ),
    (
      37,
      false,
      true,
      "The light is going. Turn in with Enter, or take 56 steps by way of the roots.",
    ),
  )

  var today = day_in_long_grass()
  (today.mother, today.daylight) = (at(x, 8), 20)
  if is_fed { today.fed.extend(Name.all) }
  if is_watered { today.watered.extend(Name.all) }
  var state = game(today)
  expect_line(press(edit state, ""), 20, line)
}

test "far from the burrow, the dusk warning leaves time for the walk" {
  var state = App.new(0)
  early = press(edit state, ".".repeat(69))
  expect early.text().contains("Dark in 76 steps")
  expect news_line(early).starts_with("Lead them to the roots")
  expect news_line(press(edit state, "."))
    == "The light is going. The burrow is 35 steps away, or 55 by way of both stops."
}

fn expected_warning(today: Day, walk: Size) -> Text {
  away = "{models.steps_home(today).with_noun("step", "steps")} away"
  way = match models.needs(today) {
    (false, false) => return "The light is going, and the burrow is {away}."
    (true, false) => "the roots"
    (false, true) => "the water"
    (true, true) => "both stops"
  }

  if today.mother == today.burrow {
    "The light is going. Turn in with Enter, or take {walk} steps by way of {way}."
  } else {
    "The light is going. The burrow is {away}, or {walk} by way of {way}."
  }
}

test "the dusk warning begins with 20 steps to spare beyond any walk that would finish the day" (
  seed: Int,
  stretches: List<Stretch>,
) {
  var rng = random.new(seed)
  play_days(seed, stretches, (_, after) => {
    if after.ending is not none or after.steps_taken % 10 != 0 { return }
    today = with_random_meals(at_peace(after), edit rng)
    walk = models.steps_to_finish(today)
    expected = expected_warning(today, walk)
    for spare in [20, 21, rng.between(1 - walk, 90)] {
      shown = screen_of(Day { ..today, daylight: after.steps_taken + walk + spare })
      said = news_line(shown)
      expect if spare <= 20 { said == expected } else { not said.contains("The light is going") }

      // The header's count of the daylight turns red at the same time.
      expect has_red_clock(shown) == (spare <= 20)
    }
  })
}
