// Draws the land and the animals on it, as far as the mother knows of them.
import extra/tui { Frame, Run, Style }
import ./day { Day }
import ./grid { Cell, Direction }
import ./land { Ground }
import ./outlook { Alarm, Outlook }
import ./palette { paint }
import ./sight { Tail }

// Enough of the mother's track to cover the line, and as far as its last piglet may backtrack.
const track_shown = 20

// Ground is `lit` where the mother can be seen from, and `watched` where a hunter would see her.
pub type Shade = unlit | lit | watched

// Each pair is a color and its background.
data Look { glyphs: [Str; 4], unlit: (u8, u8), lit: (u8, u8), watched: (u8, u8) }

fn Look.colors(self, shade: Shade) -> (u8, u8) {
  match shade {
    :unlit => @unlit
    :lit => @lit
    :watched => @watched
  }
}

const long_grass = Look {
  glyphs: [`" `, `"'`, ` "`, `,"`],
  unlit: (64, 233),
  lit: (148, 22),
  watched: (167, 52),
}

const short_grass = Look {
  glyphs: [". ", "  ", " .", "  "],
  unlit: (143, 58),
  lit: (229, 100),
  watched: (217, 88),
}

table look(ground: Ground) -> Look {
  :long_grass  => long_grass
  :short_grass => short_grass
  :thorns      => landmark("##", (244, 235))
  :roots       => landmark("%%", palette.roots)
  :water       => landmark("~~", palette.water)
  :burrow      => landmark("()", (231, 130))
}

fn landmark(glyph: Str, colors: (u8, u8)) -> Look {
  Look { glyphs: [glyph; 4], unlit: colors, lit: colors, watched: colors }
}

table mood_glyph(alarm: Alarm, heading: Direction?) -> Str {
  :leaving    | _            => "~"
  :suspicious | _            => "?"
  :hunting    | _            => "!"
  :unaware    | some(:north) => "↑"
  :unaware    | some(:east)  => "→"
  :unaware    | some(:south) => "↓"
  :unaware    | some(:west)  => "←"
  :unaware    | none         => " "
}

table tail_glyph(tail: Tail) -> Str {
  :raised  => "!"
  :lowered => "_"
}

// `tail` is how the mother will hold her tail on the next step.
pub fn draw(edit frame: Frame, known: Outlook, tail: Tail) {
  for cell in grid.all_cells { draw_ground(edit frame, known, cell, tail) }
  for piglet in known.missing {
    put(edit frame, piglet.last_seen, "{piglet.name.title[..1].lower_ascii()}?", palette.remembered)
  }

  animals = figures(known, tail)
  for position, animal in animals {
    // Where animals share a square, the second one's letter takes the place of the first one's
    // mark.
    match animals[..position].count(other => other.at == animal.at) {
      0 => put(edit frame, animal.at, "{animal.letter}{animal.mark}", animal.style)
      1 => frame.put(animal.at.x * 2 + 1, animal.at.y, animal.letter, animal.style)
      else => {}
    }
  }
}

// An animal as it's drawn. Its mark shows its tail or its mood.
data Figure { at: Cell, letter: Text, mark: Text, style: Style }

// The animals that she knows of, with those that matter most first.
fn figures(known: Outlook, tail: Tail) -> List<Figure> {
  var all: List<Figure> = [
    Figure { at: known.mother, letter: "@", mark: tail_glyph(tail), style: palette.mother },
  ]
  for threat in known.threats {
    all.push(Figure {
      at: threat.at,
      letter: if threat.species is some(species) { species.title[..1] } else { "*" },
      mark: mood_glyph(threat.alarm, threat.heading),
      style: if threat.alarm is :leaving { palette.leaving } else { palette.hunter },
    })
  }

  for piglet in known.in_sight {
    all.push(Figure {
      at: piglet.at,
      letter: piglet.name.title[..1],
      mark: tail_glyph(piglet.tail),
      style: if piglet.is_following { palette.following } else { palette.alone },
    })
  }

  all
}

// Once the day is over, this adds the piglets that she couldn't see, and the places of the kills.
pub fn draw_hidden(edit frame: Frame, today: Day) {
  require today.ending is not none

  for kill in today.kills {
    put(edit frame, kill.at, "{kill.victim.title[..1]}x", palette.hunter)
  }

  for piglet in today.piglets {
    if not today.can_see(piglet) {
      put(edit frame, piglet.at, "{piglet.name.title[..1]}_", palette.alone)
    }
  }
}

// A square of ground, for the legend.
pub fn swatch(ground: Ground, shade: Shade = :unlit) -> Run {
  Run { text: look(ground).glyphs[0], style: paint(look(ground).colors(shade)) }
}

fn draw_ground(edit frame: Frame, known: Outlook, cell: Cell, tail: Tail) {
  ground = known.land.at(cell)
  (color, background) = look(ground).colors(shade_at(known, cell, tail))
  if ground is :long_grass | :short_grass and known.track.last_items(track_shown).has(cell) {
    put(edit frame, cell, "::", paint((palette.track, background)))
  } else {
    put(edit frame, cell, look(ground).glyphs[scatter(cell) % 4], paint((color, background)))
  }
}

fn shade_at(known: Outlook, cell: Cell, tail: Tail) -> Shade {
  if known.is_watched(cell, tail) { return :watched }
  if sight.sees(known.land, cell, known.mother, tail) { :lit } else { :unlit }
}

// A number that looks random, so that the grass doesn't grow in stripes.
fn scatter(cell: Cell) -> Size { cell.index() * cell.index() * 31 % 97 }

fn put(edit frame: Frame, cell: Cell, glyph: Str, style: Style) {
  frame.put(cell.x * 2, cell.y, glyph, style)
}
