// The roster. The header and the news line are tested with the rules that they show.
import ./testing/helpers { at, visit }
import ./testing/screens { in_long_grass, press }

test "the roster marks the piglets that have eaten" {
  var state = in_long_grass()
  visit(edit state.journey.today, at(15, 2))
  screen = press(edit state, "").text()
  expect screen.lines()[18].count("%%") == 5 and screen.contains("still needs the water")
}
