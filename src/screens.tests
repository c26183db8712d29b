// Ways to press keys and read the screen, which the other tests share.
import extra/term_ui as ui
import extra/tui { Frame }
import ./app { App }
import ./grid { Cell }
import ./view

// `_` stands for Space.
pub fn press(edit state: App, keys: Str) -> Frame {
  var session = ui.Session.new((80, 24))
  session.send_keys(keys.replace("_", " "))
  session.render((edit provider) => with ui.View = edit provider { view.show(edit state) })
}

// The two characters that the map has for a square.
pub fn square(screen: Frame, cell: Cell) -> Text {
  row = screen.runs()[cell.y + 1].flat_map(run => run.text.char_list())
  "{row[cell.x * 2]}{row[cell.x * 2 + 1]}"
}

pub fn red_ground(screen: Frame) -> List<Cell> {
  rows = screen.runs().map(row => {
    row.flat_map(run => run.text.char_list().map(_ => run.style.background))
  })

  grid.all_cells.filter(cell => rows[cell.y + 1][cell.x * 2] is :numbered(52 | 88))
}

pub fn news_line(screen: Frame) -> Text { screen.text().lines()[21].trim() }
