// A Session runs the view with no terminal.
import ./helpers { at, day_in_long_grass, lurker }

fn in_long_grass() -> App { App { today: day_in_long_grass() } }

fn screen_after(edit state: App, keys: Str) -> Text {
  var session = ui.Session.new((80, 24))
  session.send_keys(keys)
  session.render((edit provider) => with ui.View = edit provider { show(edit state) }).text()
}

test "arrows, WASD and HJKL all walk" {
  var state = in_long_grass()
  screen = screen_after(edit state, each("\x1b[C\x1b[C\x1b[A", "ddw", "llk"))
  expect state.today.mother == at(7, 7)
  expect screen.lines()[8].find('@') == 14
}

test "Space chooses the tail for the next step, and takes no time" {
  var state = in_long_grass()
  expect screen_after(edit state, " ").contains("@_")
  expect state.today == in_long_grass().today
  _ = screen_after(edit state, ".")
  expect state.today.tail is :lowered
  expect screen_after(edit state, " ").contains("@!")
}

test "the screen counts and draws only the piglets in sight" {
  var state = in_long_grass()
  together = screen_after(edit state, "dddddddddd")
  expect together.contains("Head count 5 of 5") and together.contains("R!")
  scattered = screen_after(edit state, " ddd")
  expect scattered.contains("Head count 0 of 5") and scattered.contains("unseen for 3")
  expect scattered.contains("r?") and not scattered.contains("R_")
}

test "a hunter shows as a rustle, which turns on a raised tail" {
  var state = in_long_grass()
  state.today.hunters = [lurker(at(12, 8))]
  expect screen_after(edit state, "").lines()[9][24..26] == "* "
  spotted = screen_after(edit state, "dd")
  expect spotted.contains("*!") and spotted.contains("A hunter has seen one of you!")
  fought = screen_after(edit state, "dd")
  expect fought.contains("You drive off the leopard") and fought.contains("Strength ♥·")
}
