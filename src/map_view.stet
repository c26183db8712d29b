// Draws the land and the animals on it, as far as the mother knows of them.
import extra/tui { Frame, Run, Style }
import ./day { Day }
import ./grid { Cell, Direction }
import ./land { Ground }
import ./outlook { Alarm, Outlook, SeenPiglet, Threat }
import ./palette { paint }
import ./sight { Tail }

// Enough of the mother's track to cover the line, and as far as its last piglet may backtrack.
const track_shown = 20

// Ground is `lit` where the mother can be seen from, and `watched` where a hunter would see her.
pub type Shade = unlit | lit | watched

// Each pair is a color and its background.
data Look { glyphs: [Str; 4], unlit: (u8, u8), lit: (u8, u8), watched: (u8, u8) }

fn Look.colors(self, shade: Shade) -> (u8, u8) {
  match shade {
    :unlit => @unlit
    :lit => @lit
    :watched => @watched
  }
}

const long_grass = Look {
  glyphs: [`" `, `"'`, ` "`, `,"`],
  unlit: (64, 233),
  lit: (148, 22),
  watched: (167, 52),
}

const short_grass = Look {
  glyphs: [". ", "  ", " .", "  "],
  unlit: (143, 58),
  lit: (229, 100),
  watched: (217, 88),
}

// She can't stand in thorns, so they look the same whoever is watching.
const thorns = Look { glyphs: ["##"; 4], unlit: (244, 235), lit: (244, 235), watched: (244, 235) }

table look(ground: Ground) -> Look {
  :long_grass  => long_grass
  :short_grass => short_grass
  :thorns      => thorns
  :roots       => stop("%%", palette.roots)
  :water       => stop("~~", palette.water)
  :burrow      => stop("()", (231, 130))
}

fn stop(glyph: Str, colors: (u8, u8)) -> Look {
  Look { glyphs: [glyph; 4], unlit: colors, lit: colors, watched: (231, 88) }
}

table mood_glyph(alarm: Alarm, heading: Direction?) -> Str {
  :leaving    | _            => "~"
  :suspicious | _            => "?"
  :hunting    | _            => "!"
  :unaware    | some(:north) => "↑"
  :unaware    | some(:east)  => "→"
  :unaware    | some(:south) => "↓"
  :unaware    | some(:west)  => "←"
  :unaware    | none         => " "
}

table tail_glyph(tail: Tail) -> Str {
  :raised  => "!"
  :lowered => "_"
}

// `tail` is how the mother will hold her tail on the next step.
pub fn draw(edit frame: Frame, known: Outlook, tail: Tail) {
  draw_country(edit frame, known, tail)
  draw_figures(edit frame, known, tail, figures(known, known.threats, tail))
}

// Once the day is over, the map adds the piglets that she couldn't see, the places of the kills,
// and every lion and lair.
pub fn draw_evening(edit frame: Frame, today: Day) {
  require today.ending is not none

  known = Outlook { ..Outlook.new(today), lairs: today.hunters.filter_map(hunter => hunter.lair()) }

  // Every lion is drawn, but they stay out of `known`, since the ground is red only for the hunters
  // that she hears.
  animals = figures(known, outlook.threats_at_evening(today), today.tail)
  hidden = today.piglets
    .filter(piglet => not today.can_see(piglet))
    .map(piglet => piglet_figure(SeenPiglet.new(piglet, today.tail)))
  kills = today.kills.map(kill => Figure {
    at: kill.at,
    letter: kill.victim.title[..1],
    mark: "x",
    style: palette.hunter,
  })

  draw_country(edit frame, known, today.tail)
  draw_figures(edit frame, known, today.tail, animals + hidden + kills)
}

// What the animals are drawn over: the ground with its lairs, and where she last saw the missing
// piglets.
fn draw_country(edit frame: Frame, known: Outlook, tail: Tail) {
  for cell in grid.all_cells { draw_ground(edit frame, known, cell, tail) }
  draw_figures(edit frame, known, tail, known.missing.map(piglet => Figure {
    at: piglet.last_seen,
    letter: piglet.name.title[..1].lower_ascii(),
    mark: "?",
    style: palette.remembered,
    color_on_red: palette.remembered_on_red,
  }))
}

// Where figures share a square, the second one's letter takes the place of the first one's mark.
fn draw_figures(edit frame: Frame, known: Outlook, tail: Tail, all: [Figure]) {
  for position, figure in all {
    style = figure.style_over_ground(known, tail)
    match all[..position].count(other => other.at == figure.at) {
      0 => put(edit frame, figure.at, "{figure.letter}{figure.mark}", style)
      1 => frame.put(figure.at.x * 2 + 1, figure.at.y, figure.letter, style)
      else => {}
    }
  }
}

// An animal as it's drawn, or the place where one was. Its mark shows its tail or its mood, say.
data Figure {
  at: Cell,
  letter: Text,
  mark: Text,
  style: Style,
  // It's none for a hunter or a kill, which looks the same on any ground.
  color_on_red: u8? = none,
}

// Red ground shows under the family and their "last seen" marks.
fn Figure.style_over_ground(self, known: Outlook, tail: Tail) -> Style {
  color = @color_on_red else return @style
  if not known.is_watched(@at, tail) { return @style }
  (_, red) = look(known.land.at(@at)).watched
  paint((color, red), bold: @style.bold)
}

// The mother, these hunters and the piglets in her sight, with those that matter most first.
fn figures(known: Outlook, threats: [Threat], tail: Tail) -> List<Figure> {
  var all: List<Figure> = [
    Figure {
      at: known.mother,
      letter: "@",
      mark: tail_glyph(tail),
      style: palette.mother,
      color_on_red: palette.mother_on_red,
    },
  ]
  for threat in threats {
    all.push(Figure {
      at: threat.at,
      letter: if threat.species is some(species) { species.letter } else { "*" },
      mark: mood_glyph(threat.alarm, threat.heading),
      style: if threat.alarm is :leaving { palette.leaving } else { palette.hunter },
    })
  }

  all + known.in_sight.map(piglet => piglet_figure(piglet))
}

fn piglet_figure(piglet: SeenPiglet) -> Figure {
  Figure {
    at: piglet.at,
    letter: piglet.name.title[..1],
    mark: tail_glyph(piglet.tail),
    style: if piglet.is_following { palette.following } else { palette.alone },
    color_on_red: if piglet.is_following { palette.following_on_red } else { palette.alone_on_red },
  }
}

// A square of ground, for the legend.
pub fn swatch(ground: Ground, shade: Shade = :unlit) -> Run {
  Run { text: look(ground).glyphs[0], style: paint(look(ground).colors(shade)) }
}

fn draw_ground(edit frame: Frame, known: Outlook, cell: Cell, tail: Tail) {
  ground = known.land.at(cell)
  (color, background) = look(ground).colors(shade_at(known, cell, tail))
  if known.lairs.has(cell) {
    put(edit frame, cell, "^^", paint((palette.lair, background), bold: true))
  } else if ground is :long_grass | :short_grass and known.track.last_items(track_shown).has(cell) {
    put(edit frame, cell, "::", paint((palette.track, background)))
  } else {
    put(edit frame, cell, look(ground).glyphs[scatter(cell) % 4], paint((color, background)))
  }
}

fn shade_at(known: Outlook, cell: Cell, tail: Tail) -> Shade {
  if known.is_watched(cell, tail) { return :watched }
  if sight.sees(known.land, cell, known.mother, tail) { :lit } else { :unlit }
}

// A number that looks random, so that the grass doesn't grow in stripes.
fn scatter(cell: Cell) -> Size { cell.index() * cell.index() * 31 % 97 }

fn put(edit frame: Frame, cell: Cell, glyph: Str, style: Style) {
  frame.put(cell.x * 2, cell.y, glyph, style)
}
