// What the screen shows, and what each key does.
import extra/term_ui as ui
import extra/tui { Key }
import ./app { App }
import ./grid { Direction }
import ./map_view
import ./outlook { Outlook }
import ./panels

table keys_for(direction: Direction) -> [Key; 3] {
  :north => [:up, :char('w'), :char('k')]
  :east  => [:right, :char('d'), :char('l')]
  :south => [:down, :char('s'), :char('j')]
  :west  => [:left, :char('a'), :char('h')]
}

// This runs again after every key, so it changes the state only inside `if ui.is_pressed(…)`.
pub fn show(edit state: App) {
  known = Outlook.new(state.today)
  panels.header(known)
  ui.canvas(height: :fixed(grid.rows), (edit frame) => map_view.draw(edit frame, known, state.tail))
  panels.roster(known)
  panels.news_line(known)
  panels.tail_line(state.tail)
  ui.label("arrows walk   . wait   space tail   q quit")
  for direction in Direction.all {
    for key in keys_for(direction) {
      if ui.is_pressed(key) { state.play(:walk(direction)) }
    }
  }

  if ui.is_pressed(:char('.')) { state.play(:wait) }
  if ui.is_pressed(:char(' ')) { state.flip_tail() }
  if ui.is_pressed(:char('q')) { ui.quit() }
}
