// The one way for a test to press keys and read the screen.
import extra/term_ui as ui
import extra/tui { Frame, Style }
import ../app { App, Overlay }
import ../day { Day }
import ../grid { Cell }
import ../journey { DayNumber, Journey }
import ../palette
import ../piglet { Name }
import ../view
import ./helpers { day_in_long_grass }

// The rows of a screen of 80 by 24, which begins with the header.
pub const first_map_row = 1
const status_row = 20
const news_row = 21

// A game that has come to this point of a day.
pub fn game(today: Day, day_number: DayNumber = 1) -> App {
  App { journey: Journey { seed: 1, day_number, today } }
}

pub fn in_long_grass() -> App { game(day_in_long_grass()) }

// Returns the screen after these keys, in which `_` stands for Space.
pub fn press(edit state: App, keys: Str) -> Frame {
  var session = ui.Session.new((80, 24))
  press_in(edit session, edit state, keys)
}

// As `press`, for a test that sets the window's size, or asks whether the game has quit.
pub fn press_in(edit session: ui.Session, edit state: App, keys: Str) -> Frame {
  session.send_keys(keys.replace("_", " "))
  session.render((edit provider) => with ui.View = edit provider { view.show(edit state) })
}

pub fn screen_of(today: Day, overlay: Overlay? = none) -> Frame {
  var state = App { ..game(today), overlay }
  press(edit state, "")
}

// Each square of the map is drawn as two of these.
pub data Half { letter: Char, style: Style }

// The whole map, in the order of `grid.all_cells`.
pub fn squares(screen: Frame) -> List<[Half; 2]> {
  rows = screen.runs()[first_map_row..][..grid.rows].map(row => {
    row.flat_map(run => run.text.char_list().map(letter => Half { letter, style: run.style }))
  })

  grid.all_cells.map(cell => [rows[cell.y][cell.x * 2], rows[cell.y][cell.x * 2 + 1]])
}

// The two characters that the map has for a square.
pub fn square(screen: Frame, cell: Cell) -> Text {
  [left, right] = squares(screen)[cell.index()]
  "{left.letter}{right.letter}"
}

// The style of a square's first character.
pub fn style_at(screen: Frame, cell: Cell) -> Style { squares(screen)[cell.index()][0].style }

// These are the reds of long grass and of other ground. A hunter's is brighter.
pub fn is_red(style: Style) -> Bool { style.background is :numbered(52 | 88) }

pub fn red_ground(screen: Frame) -> List<Cell> {
  map = squares(screen)
  grid.all_cells.filter(cell => is_red(map[cell.index()][0].style))
}

pub fn has_red_clock(screen: Frame) -> Bool {
  clock = screen.runs()[0].last_where(run => run.text.contains("step")) else panic("it has a clock")
  clock.style == palette.danger
}

// What the roster says under a piglet's name.
pub fn status(screen: Frame, name: Name) -> Text {
  screen.text().lines()[status_row].pad_end(80)[Int(name) * 16..][..16].trim()
}

pub fn news_line(screen: Frame) -> Text { screen.text().lines()[news_row].trim() }

// Checks the clock and the news line. The clock is red just with the dusk warning.
pub fn expect_line(screen: Frame, steps_left: Int, line: Str) {
  expect screen.text().contains("Dark in {steps_left} steps") and news_line(screen) == line
  expect has_red_clock(screen) == line.starts_with("The light is going")
}
