// The keys, the window, and what holds for every screen.
import ./app { Overlay }
import ./day { Day, Ending, News }
import ./journey { Journey }
import ./piglet { Name }
import ./testing/helpers { at, day_in_long_grass, finish_day, visit }
import ./testing/screens { game, in_long_grass, news_line, press, press_in, square }

test "the README's example runs as it's shown" {
  var state = App { ..App.new(1), overlay: :help }
  screen = press(edit state, "\rDD")
  lines = screen.text().lines()
  expect lines[0] == "Day 1 of 5   Head count 5 of 5   Strength ♥♥   Dark in 123 steps"
  expect lines[2].contains("*←") and lines[5].contains("::D!B!M!F!R!@!")
  expect news_line(screen) == "Wait here until each piglet has come to your side and drunk."
  later = press(edit state, "....")
  expect later.text().lines()[18].count("~~") == 5
  expect news_line(later) == "A hunter has seen one of you!"
}

test "arrows, WASD and HJKL all walk" {
  var state = in_long_grass()
  screen = press(edit state, each("\x1b[C\x1b[C\x1b[A", "ddw", "llk"))
  expect state.journey.today.mother == at(7, 7)
  expect square(screen, at(7, 7)).starts_with("@")
}

test "Space chooses the tail for the next step, and takes no time" {
  // Dash would run to her square, and be drawn in place of her tail.
  var state = game(day_in_long_grass([:fig]))
  expect press(edit state, "_").text().contains("@_")
  expect state.journey.today == day_in_long_grass([:fig])
  _ = press(edit state, ".")
  expect state.journey.today.tail is :lowered
  expect press(edit state, "_").text().contains("@!")
}

test "after a loss, r starts the same journey and n another" {
  var state = in_long_grass()
  state.journey.today.ending = :benighted
  key = each("r", "n")
  expect press(edit state, key).text().contains("Day 1 of 5")
  expect (state.journey == Journey.new(1)) == (key == "r")
}

test "q asks before it throws a journey away" {
  var state = in_long_grass(), session = ui.Session.new((80, 24))
  keys = each("q", "qn", "qny", "qy")
  _ = press_in(edit session, edit state, keys)
  expect session.has_quit() == (keys == "qy")
}

test "Escape closes either dialog, and the day goes on" {
  var state = App.new(0)
  before = press(edit state, "DD")
  (key, question) = each(("\r", "Turn in for the night?"), ("q", "Quit?"))
  expect press(edit state, key).text().contains(question)
  after = press(edit state, "\x1b")
  expect after.runs() == before.runs() and after.text().contains("Dark in 110 steps")
  expect state.overlay is none and state.journey.stage() is :walking
}

test "in a larger window, the game is at the top and in the middle" {
  var state = App.new(0), session = ui.Session.new((100, 30))
  lines = press_in(edit session, edit state, "").text().lines()
  expect lines[0].starts_with("{" ".repeat(10)}Day 1 of 5")
  expect lines[23].starts_with("{" ".repeat(10)}arrows walk")
}

test "in a window that's too small, q quits at once" {
  var state = App.new(0), session = ui.Session.new((79, 24))
  _ = press_in(edit session, edit state, "q")
  expect session.has_quit()
}

test "a window that's too small says so, and takes no steps" {
  var state = in_long_grass(), session = ui.Session.new(each((79, 24), (80, 23)))
  frame = press_in(edit session, edit state, "ddd")
  expect frame.text().contains("needs 80 columns and 24 rows") and state == in_long_grass()
}

// Each hunter brings one piece of news in a step at most, and these are any three. She may also
// give up some of the piglets that the rest of the news doesn't name. news.tests has all five.
test "no line of any screen is cut short" (
  seed: Int,
  news: List<News>,
  missing: Set<Name>,
  ending: Ending?,
  overlay: Overlay?,
) {
  var told = copy news.filter(item => item is not :gave_up(_)).first_items(3)
  dead = missing.filter(name => not told.any(item => item is :saw_kill(seen, _) and seen == name))
  if not dead.is_empty() { told.push(:gave_up(dead.keys())) }
  today = Day { ..day_in_long_grass(), news: told, is_charge_refused: each(false, true), ending }
  var state = App { ..game(today), overlay }
  state.journey.seed = seed
  expect not press(edit state, "").text().contains("…")
}

// The keys that the README lists, and some that it doesn't.
const some_keys = "wasdhjkl._\r?qynrx\t"

test "a key takes one step or answers a question, and otherwise changes nothing of the journey" (
  picks: List<u8>,
) {
  // She stands on the burrow with hungry piglets, or has just brought them safely home.
  var state = in_long_grass()
  if each(false, true) {
    finish_day(edit state.journey.today)
  } else {
    visit(edit state.journey.today, at(37, 8))
  }

  for pick in picks.first_items(40) {
    key = some_keys.char_list()[pick % some_keys.size]
    var expected = copy state.journey
    match (state.overlay, expected.stage(), key) {
      (none, :walking, 'w' | 'k') => expected.today.play(:walk(:north), state.tail)
      (none, :walking, 'a' | 'h') => expected.today.play(:walk(:west), state.tail)
      (none, :walking, 's' | 'j') => expected.today.play(:walk(:south), state.tail)
      (none, :walking, 'd' | 'l') => expected.today.play(:walk(:east), state.tail)
      (none, :walking, '.') => expected.today.play(:wait, state.tail)
      (none, :evening, '\r') => expected.sleep()
      (none, :won | :lost, 'r') => expected = Journey.new(expected.seed)
      (none, :won | :lost, 'n') => continue  // The new journey is a random one.
      (some(:confirm_turn_in), _, 'y') => expected.today.turn_in()
      else => {}
    }

    _ = press(edit state, "{key}")
    expect state.journey == expected
  }
}
