// A Session runs the view with no terminal.
import ./day { Day }
import ./helpers { at }
import ./land { Land }

fn in_long_grass() -> App { App { today: Day { land: Land.new(), mother: at(10, 8) } } }

fn screen_after(edit state: App, keys: Str) -> Text {
  var session = ui.Session.new((80, 24))
  session.send_keys(keys)
  session.render((edit provider) => with ui.View = edit provider { show(edit state) }).text()
}

test "arrows, WASD and HJKL all walk" {
  var state = in_long_grass()
  screen = screen_after(edit state, each("\x1b[C\x1b[C\x1b[A", "ddw", "llk"))
  expect state.today.mother == at(12, 7)
  expect screen.lines()[7].find('@') == 24
}

test "Space chooses the tail for the next step, and takes no time" {
  var state = in_long_grass()
  expect screen_after(edit state, " ").contains("@_")
  expect state.today == in_long_grass().today
  _ = screen_after(edit state, ".")
  expect state.today.tail is :lowered
  expect screen_after(edit state, " ").contains("@!")
}
