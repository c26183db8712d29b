// The two pages of help.
import ./app { App }
import ./testing/screens { in_long_grass, press, press_in }

test "the help fits the screen, and the game waits behind it" {
  var state = in_long_grass()
  text = press(edit state, "?dd").text()
  expect text.contains("FOLLOW MY TAIL")
    and text.contains("tail up or down")
    and not text.contains("…")
  _ = press(edit state, "\r")
  expect state == in_long_grass()
}

test "Tab turns the help's pages, and Enter starts the game from either" {
  var state = in_long_grass()
  first = press(edit state, "?").text()
  expect first.contains("tab more") and first.contains("it would see you")
  second = press(edit state, "\tdd").text()
  for words in ["lion", "Ω", "^^", "give them all up for dead", "enter play"] {
    expect second.contains(words)
  }

  expect not second.contains("…")
  if each(false, true) { expect press(edit state, "\t").text() == first }
  expect press(edit state, "\r").text().contains("Head count") and state == in_long_grass()
}

test "Escape, Space, ? and q each close the opening help, and do nothing else" {
  var state = App { ..App.new(0), overlay: :help }, session = ui.Session.new((80, 24))
  screen = press_in(edit session, edit state, each("\x1b", "_", "?", "q")).text()
  expect screen.contains("Dark in 145 steps") and screen.contains("TAIL UP")
  expect state == App.new(0) and not session.has_quit()
}
