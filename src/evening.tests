// What the screen says once a day is over.
import ./app { App }
import ./testing/helpers { at, finish_day }
import ./testing/screens { in_long_grass, news_line, press, press_in, status }

test "the evening shows who is safe, and Enter begins the next day" {
  var state = in_long_grass()
  finish_day(edit state.journey.today)
  night = press(edit state, "dd._").text()
  expect night.count("safe") == 5 and night.contains("5 piglets will set out")
  expect press(edit state, "\r").text().contains("Day 2 of 5   Head count 5 of 5")
}

test "the last evening gives the score" {
  var state = in_long_grass()
  state.journey.day_number = 5
  _ = state.journey.today.piglets.pop()
  _ = state.journey.today.sightings.swap_remove(:dash)
  finish_day(edit state.journey.today)
  expect press(edit state, "\r").text().contains("You brought 4 of 5 piglets through.")
}

test "nightfall is announced, and then shows where the missing piglets were" {
  var state = in_long_grass()
  dusk = press(edit state, "dddddddddd_ddd{".".repeat(136)}").text()
  expect dusk.contains("Dark in 1 step")
    and dusk.contains("The burrow is 19 steps away, or 49 by way of both stops.")
  expect not dusk.contains("BR") and not dusk.contains("R_")
  night = press(edit state, ".").text()
  expect night.contains("Night falls") and night.contains("BR") and night.count("left out") == 5
}

test "with no strength left, a charge is refused, and the next fight ends the journey" {
  var state = App.new(21)
  before = press(edit state, "DD{"d".repeat(19)}{"a".repeat(15)}")
  expect before.text().contains("Dark in 93 steps")
  refused = press(edit state, "a")
  expect state.journey.today.mother == at(23, 10)
  expect refused.text().contains("Strength ··   Dark in 93 steps")
  expect news_line(refused) == "You're too badly hurt to charge."
  night = press(edit state, "..")
  expect night.text().contains("You have no strength left to fight off the hyena.")
  expect night.text().contains("Journey 21 ends on day 1, with no piglets left.")
  expect Name.all.all(name => status(night, name) == "left out")
}

test "at nightfall on the burrow she goes in, and once the journey is lost q quits at once" {
  var state = App.new(0), session = ui.Session.new((80, 24))
  night = press(edit state, "DD{".".repeat(110)}")
  expect night.text().contains("You back into the burrow, with your tusks to the door.")
  for name in Name.all {
    expect status(night, name) == if name is :dash { "lost to hyena" } else { "too hungry" }
  }

  _ = press_in(edit session, edit state, "q")
  expect session.has_quit() and state.overlay is none
}
