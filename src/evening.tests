// What the screen says once a day is over.
import ./testing/helpers { finish_day }
import ./testing/screens { in_long_grass, press }

test "the evening shows who is safe, and Enter begins the next day" {
  var state = in_long_grass()
  finish_day(edit state.journey.today)
  night = press(edit state, "dd._").text()
  expect night.count("safe") == 5 and night.contains("5 piglets will set out")
  expect press(edit state, "\r").text().contains("Day 2 of 5   Head count 5 of 5")
}

test "the last evening gives the score" {
  var state = in_long_grass()
  state.journey.day_number = 5
  _ = state.journey.today.piglets.pop()
  _ = state.journey.today.sightings.swap_remove(:dash)
  finish_day(edit state.journey.today)
  expect press(edit state, "\r").text().contains("You brought 4 of 5 piglets through.")
}

test "nightfall is announced, and then shows where the missing piglets were" {
  var state = in_long_grass()
  dusk = press(edit state, "dddddddddd_ddd{".".repeat(136)}").text()
  expect dusk.contains("Dark in 1 step")
    and dusk.contains("The burrow is 19 steps away, or 49 by way of both stops.")
  expect not dusk.contains("BR") and not dusk.contains("R_")
  night = press(edit state, ".").text()
  expect night.contains("Night falls") and night.contains("BR") and night.count("left out") == 5
}
