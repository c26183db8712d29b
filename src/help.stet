// The screen that explains the game.
import extra/term_ui as ui
import extra/tui { Run, Style }
import ./map_view
import ./palette

const story = """
  Each day, take your piglets to the roots and the water, and then to the next
  burrow before dark. At each stop, wait until they have come to your side.
  The head count is only those that you can see, so stop now and then to count.

  In long grass a piglet can follow only a raised tail: yours, or that of a
  sibling in the line. It shows for four squares, to piglets and hunters alike.
  With it down, nobody sees you from beyond the next square. On short grass,
  everybody sees everybody for six. Thorns block the view.

  A piglet that sees no tail acts on its nature, and you won't see it go:
    Fig and Moss freeze.   Burr goes back 3 squares on its own track, and Rue 6.
    Dash heads for the place where it last saw a tail.

  A hunter stares for one step before it runs. Hide then, and it comes a square
  closer, searches and moves on. Walk into one to drive it off. Each fight costs
  a ♥, each night heals one, and a fight with none left is your last.
  """

pub fn show() {
  ui.label(" FOLLOW MY TAIL ", style: palette.mother, align: :center)
  for line in story.lines() { ui.label(line) }
  ui.spacer()
  legend([
    (sample("@!", palette.mother), "you"),
    (sample("F!", palette.following), "following"),
    (sample("F_", palette.alone), "on its own"),
    (sample("f?", palette.remembered), "last seen here"),
  ])
  legend([
    (map_view.swatch(:long_grass), "long grass"),
    (map_view.swatch(:short_grass), "short grass"),
    (map_view.swatch(:thorns), "thorns"),
    (sample("::", palette.paint((palette.track, 233))), "your track"),
  ])
  legend([
    (map_view.swatch(:roots), "roots"),
    (map_view.swatch(:water), "water"),
    (map_view.swatch(:burrow), "burrow"),
    (map_view.swatch(:long_grass, :lit), "you show from here"),
  ])
  legend([
    (sample("H→", palette.hunter), "hunter seen"),
    (sample("*→", palette.hunter), "hunter heard"),
    (sample("*!", palette.hunter), "it sees someone"),
    (map_view.swatch(:long_grass, :watched), "it would see you"),
  ])
  ui.spacer()
}

fn sample(text: Str, style: Style) -> Run { Run { text, style } }

fn legend(entries: [(Run, Str)]) {
  var runs = List<Run>()
  for (symbol, meaning) in entries {
    runs.push(symbol)
    runs.push(Run { text: " {meaning.pad_end(16)}" })
  }

  ui.styled_text(runs)
}
