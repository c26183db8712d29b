// The two pages of help.
import ./testing/screens { in_long_grass, press }

test "the help fits the screen, and the game waits behind it" {
  var state = in_long_grass()
  text = press(edit state, "?dd").text()
  expect text.contains("FOLLOW MY TAIL")
    and text.contains("tail up or down")
    and not text.contains("…")
  _ = press(edit state, "\r")
  expect state == in_long_grass()
}

test "Tab turns the help's pages, and Enter starts the game from either" {
  var state = in_long_grass()
  first = press(edit state, "?").text()
  expect first.contains("tab more") and first.contains("it would see you")
  second = press(edit state, "\tdd").text()
  for words in ["lion", "Ω", "^^", "give them all up for dead", "enter play"] {
    expect second.contains(words)
  }

  expect not second.contains("…")
  if each(false, true) { expect press(edit state, "\t").text() == first }
  expect press(edit state, "\r").text().contains("Head count") and state == in_long_grass()
}
