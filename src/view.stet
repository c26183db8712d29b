// What the screen shows, and what each key does. The view runs again after every key, so it changes
// the state only inside `if ui.is_pressed(…)`.
import extra/term_ui as ui
import extra/tui { Key }
import ./app { App }
import ./evening
import ./grid { Direction }
import ./help
import ./map_view
import ./outlook { Outlook }
import ./panels
import ./turn_in

table keys_for(direction: Direction) -> [Key; 3] {
  :north => [:up, :char('w'), :char('k')]
  :east  => [:right, :char('d'), :char('l')]
  :south => [:down, :char('s'), :char('j')]
  :west  => [:left, :char('a'), :char('h')]
}

const columns_needed = 80
const rows_needed = 24

pub fn show(edit state: App) {
  ui.with_size((columns, rows) => {
    if columns < columns_needed or rows < rows_needed {
      ui.text(
        "Follow My Tail needs {columns_needed} columns and {rows_needed} rows. Make the window larger, or press q to quit."
      )
      if ui.is_pressed(:char('q')) { ui.quit() }
    } else {
      ui.row(() => {
        ui.spacer()
        ui.column(
          width: :fixed(columns_needed),
          height: :fixed(rows_needed),
          () => screen(edit state),
        )
        ui.spacer()
      })
    }
  })
}

fn screen(edit state: App) {
  if state.overlay is some(:help | :more_help) { return help_screen(edit state) }

  match state.journey.stage() {
    :walking => daytime(edit state)
    :evening => between_days(edit state)
    :won | :lost => game_over(edit state)
  }

  if ui.is_pressed(:char('?')) { state.overlay = :help }
  if ui.is_pressed(:char('q')) {
    if state.journey.stage() is :won | :lost { ui.quit() } else { state.overlay = :confirm_quit }
  }

  if state.overlay is some(:confirm_turn_in) { confirm_turn_in(edit state) }
  if state.overlay is some(:confirm_quit) { confirm_quit(edit state) }
}

fn help_screen(edit state: App) {
  is_first_page = state.overlay is some(:help)
  if is_first_page { help.show() } else { help.show_more() }
  panels.keys([
    ("enter", "play"),
    ("tab", if is_first_page { "more, on lions, missing piglets and marching" } else { "back" }),
  ])
  panels.keys([
    ("arrows, wasd or hjkl", "walk"),
    ("shift", "march"),
    (".", "wait"),
    ("space", "tail up or down"),
  ])
  if ui.is_pressed(:tab) {
    state.overlay = if is_first_page { :more_help } else { :help }
  }

  for key in [Key.enter, :escape, :char(' '), :char('?'), :char('q')] {
    if ui.is_pressed(key) { state.overlay = none }
  }
}

fn confirm_turn_in(edit state: App) {
  known = Outlook.new(state.journey.today)
  if confirm(edit state, "Turn in for the night?", turn_in.warnings(known)) {
    state.journey.today.turn_in()
  }
}

fn confirm_quit(edit state: App) {
  if confirm(edit state, "Quit?", ["Journey {state.journey.seed} won't be saved."]) { ui.quit() }
}

// Returns true when the player says yes. Either answer closes the dialog.
fn confirm(edit state: App, question: Str, lines: [Text]) -> Bool {
  var is_confirmed = false
  ui.dialog(question, question, () => {
    for line in lines { ui.label(line) }
    ui.label("")
    panels.keys([("y", "yes"), ("n", "no")])
    is_confirmed = ui.is_pressed(:char('y'))
    if is_confirmed or ui.is_pressed(:char('n')) or ui.is_pressed(:escape) { state.overlay = none }
  })

  is_confirmed
}

fn daytime(edit state: App) {
  known = Outlook.new(state.journey.today)
  panels.header(known, state.journey.day_number)
  ui.canvas(height: :fixed(grid.rows), (edit frame) => map_view.draw(edit frame, known, state.tail))
  panels.roster(known, name => panels.whereabouts(known, name))
  panels.news_line(known)
  panels.tail_line(state.tail)
  panels.keys([
    ("arrows", "walk"),
    ("shift", "march"),
    (".", "wait"),
    ("space", "tail up or down"),
    ("?", "help"),
    ("q", "quit"),
  ])

  for direction in Direction.all {
    for key in keys_for(direction) {
      if ui.is_pressed(key) { state.play(:walk(direction)) }
      if is_pressed_with_shift(key) { state.march(direction) }
    }
  }

  if ui.is_pressed(:char('.')) { state.play(:wait) }
  if ui.is_pressed(:char(' ')) { state.flip_tail() }
  if ui.is_pressed(:enter) { state.ask_to_turn_in() }
}

// A terminal sends Shift with a letter as the capital letter alone.
fn is_pressed_with_shift(key: Key) -> Bool {
  match key {
    :char(letter) => ui.is_pressed(:char(letter.upper_ascii()))
    else => ui.is_pressed(key, mods: :shift)
  }
}

fn between_days(edit state: App) {
  evening.show(state.journey)
  panels.keys([("enter", "next day"), ("q", "quit")])
  if ui.is_pressed(:enter) { state.start_next_day() }
}

fn game_over(edit state: App) {
  evening.show(state.journey)
  panels.keys([("n", "new journey"), ("r", "this one again"), ("q", "quit")])
  if ui.is_pressed(:char('n')) { state = App.new(app.random_seed()) }
  if ui.is_pressed(:char('r')) { state = App.new(state.journey.seed) }
}
