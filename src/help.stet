// The two pages that explain the game.
import extra/term_ui as ui
import extra/tui { Run, Style }
import ./map_view
import ./palette

const story = """
  Each day, take your piglets to the roots and the water, and then to the next
  burrow before dark. At each stop, wait until they have come to your side.
  The head count is only those that you can see, so stop now and then to count.

  In long grass a piglet can follow only a raised tail: yours, or that of a
  sibling in the line. It shows for four squares, to piglets and hunters alike.
  With it down, nobody sees you from beyond the next square. On short grass,
  everybody sees everybody for six. Thorns block the view.

  A piglet that sees no tail acts on its nature, and you won't see it go:
    Fig and Moss freeze.   Burr goes back 3 squares on its own track, and Rue 6.
    Dash heads for the place where it last saw a tail.

  A hunter stares for one step before it runs. Hide then, and it comes a square
  closer, searches and moves on. Walk into one to drive it off. Each fight costs
  a ♥, each night heals one, and a fight with none left is your last.
  """

const more = """
  From day 2, a lion may lie in wait deep in the long grass, near your way, and
  on day 5 there may be two. Each adds 20 steps to the day, and there's always a
  way around. A lying lion is silent: it isn't drawn, and turns no ground red.

  You find it once it stirs within your hearing, most often to stare at you. From
  then on you can hear it, and its lair is marked. It hunts as a hyena does, and
  then goes home. Lower your tail, creep away, and keep it down until the search
  is over. Space takes no time, so you can check that none of you would be on
  red ground before you take a step with your tail up.

  A piglet is missing when you can't see it. A kill that you don't see is only a
  squeal, which is counted at the top of the screen. Once there are as many
  squeals as missing piglets, you give them all up for dead, and nothing waits
  for them. With fewer squeals, you go on counting on them all.

  To march, hold Shift with an arrow, WASD or HJKL. You stop short of thorns and
  red ground, and won't march while a hunter shows ! or ?. You also stop on the
  roots, water or burrow, at any news, on hearing a new hunter, and at dusk.
  """

pub fn show() {
  page(story)
  legend([
    (sample("@!", palette.mother), "you"),
    (sample("F!", palette.following), "following"),
    (sample("F_", palette.alone), "on its own"),
    (sample("f?", palette.remembered), "last seen here"),
  ])
  legend([
    (map_view.swatch(:long_grass), "long grass"),
    (map_view.swatch(:short_grass), "short grass"),
    (map_view.swatch(:thorns), "thorns"),
    (sample("::", palette.paint((palette.track, 233))), "your track"),
  ])
  legend([
    (map_view.swatch(:roots), "roots"),
    (map_view.swatch(:water), "water"),
    (map_view.swatch(:burrow), "burrow"),
    (map_view.swatch(:long_grass, :lit), "you show from here"),
  ])
  legend([
    (sample("H→", palette.hunter), "hunter seen"),
    (sample("*→", palette.hunter), "hunter heard"),
    (sample("*!", palette.hunter), "it sees someone"),
    (map_view.swatch(:long_grass, :watched), "it would see you"),
  ])
}

pub fn show_more() {
  page(more)
  legend([
    (sample("Ω ", palette.hunter), "lion seen"),
    (sample("* ", palette.hunter), "lion heard"),
    (sample("^^", palette.paint((palette.lair, 233), bold: true)), "its lair"),
  ])
  legend([
    (sample("Ω!", palette.hunter), "it sees someone"),
    (sample("Ω?", palette.hunter), "it's searching"),
    (sample("Ω→", palette.hunter), "it's going home"),
    (sample("Ω~", palette.leaving), "it ignores you"),
  ])
  ui.spacer()
}

fn page(text: Str) {
  ui.label(" FOLLOW MY TAIL ", style: palette.mother, align: :center)
  for line in text.lines() { ui.label(line) }
  ui.spacer()
}

fn sample(text: Str, style: Style) -> Run { Run { text, style } }

fn legend(entries: [(Run, Str)]) {
  var runs = List<Run>()
  for (symbol, meaning) in entries {
    runs.push(symbol)
    runs.push(Run { text: " {meaning.pad_end(16)}" })
  }

  ui.styled_text(runs)
}
