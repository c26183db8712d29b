// A Session runs the view with no terminal.
import ./grid { Cell }
import ./land { Land }

fn screen_after(edit today: Day, keys: Str) -> Text {
  var session = ui.Session.new((80, 24))
  session.send_keys(keys)
  session.render((edit provider) => with ui.View = edit provider { show(edit today) }).text()
}

test "arrows, WASD and HJKL all walk" {
  var today = Day { land: Land.new(), mother: Cell { x: 2, y: 8 } }
  screen = screen_after(edit today, each("\x1b[C\x1b[C\x1b[A", "ddw", "llk"))
  expect today.mother == Cell { x: 4, y: 7 }
  expect screen.lines()[7].find('@') == 8
}
