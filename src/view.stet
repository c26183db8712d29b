// What the screen shows, and what each key does. The view runs again after every key, so it changes
// the state only inside `if ui.is_pressed(…)`.
import extra/term_ui as ui
import extra/tui { Key }
import ./app { App }
import ./evening
import ./grid { Direction }
import ./map_view
import ./outlook { Outlook }
import ./panels

table keys_for(direction: Direction) -> [Key; 3] {
  :north => [:up, :char('w'), :char('k')]
  :east  => [:right, :char('d'), :char('l')]
  :south => [:down, :char('s'), :char('j')]
  :west  => [:left, :char('a'), :char('h')]
}

pub fn show(edit state: App) {
  match state.journey.stage() {
    :walking => daytime(edit state)
    :evening => between_days(edit state)
    :won | :lost => game_over(edit state)
  }

  if ui.is_pressed(:char('q')) { ui.quit() }
}

fn daytime(edit state: App) {
  known = Outlook.new(state.journey.today)
  panels.header(known, state.journey.day_number)
  ui.canvas(height: :fixed(grid.rows), (edit frame) => map_view.draw(edit frame, known, state.tail))
  panels.roster(known, name => panels.whereabouts(known, name))
  panels.news_line(known)
  panels.tail_line(state.tail)
  panels.keys([("arrows", "walk"), (".", "wait"), ("space", "tail"), ("q", "quit")])

  for direction in Direction.all {
    for key in keys_for(direction) {
      if ui.is_pressed(key) { state.play(:walk(direction)) }
    }
  }

  if ui.is_pressed(:char('.')) { state.play(:wait) }
  if ui.is_pressed(:char(' ')) { state.flip_tail() }
}

fn between_days(edit state: App) {
  evening.show(state.journey)
  panels.keys([("enter", "next day"), ("q", "quit")])
  if ui.is_pressed(:enter) { state.start_next_day() }
}

fn game_over(edit state: App) {
  evening.show(state.journey)
  panels.keys([("n", "new journey"), ("r", "this one again"), ("q", "quit")])
  if ui.is_pressed(:char('n')) { state = App.new(app.random_seed()) }
  if ui.is_pressed(:char('r')) { state = App.new(state.journey.seed) }
}
