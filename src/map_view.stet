// Draws the land and the animals on it.
import extra/tui { Frame, Style }
import ./day { Day }
import ./grid { Cell }
import ./land { Ground }
import ./sight { Tail }

// Colors are numbers in the terminal's palette of 256. Ground is lit where the mother can be seen
// from.
table look(ground: Ground) -> Look {
  :long_grass  => Look { glyphs: [`" `, `"'`, ` "`, `,"`], unlit: (64, 233), lit: (148, 22) }
  :short_grass => Look { glyphs: [". ", "  ", " .", "  "], unlit: (101, 237), lit: (186, 101) }
  :thorns      => landmark("##", 138, 232)
  :roots       => landmark("%%", 16, 214)
  :water       => landmark("~~", 231, 27)
  :burrow      => landmark("()", 231, 130)
}

// Each pair is a color and its background.
data Look { glyphs: [Str; 4], unlit: (u8, u8), lit: (u8, u8) }

fn landmark(glyph: Str, color: u8, background: u8) -> Look {
  Look { glyphs: [glyph; 4], unlit: (color, background), lit: (color, background) }
}

fn paint(colors: (u8, u8), bold: Bool = false) -> Style {
  Style { color: :numbered(colors.0), background: :numbered(colors.1), bold }
}

table tail_glyph(tail: Tail) -> Str {
  :raised  => "!"
  :lowered => "_"
}

// `tail` is how the mother will hold her tail on the next step.
pub fn draw(edit frame: Frame, day: Day, tail: Tail) {
  for cell in grid.all_cells {
    Look { glyphs, unlit, lit } = look(day.land.at(cell))
    colors = if sight.sees(day.land, cell, day.mother, tail) { lit } else { unlit }
    put(edit frame, cell, glyphs[scatter(cell) % glyphs.size], paint(colors))
  }

  for piglet in day.piglets {
    glyph = "{piglet.name.title[..1]}{tail_glyph(piglet.tail(day.tail))}"
    put(edit frame, piglet.at, glyph, paint((16, 218), bold: true))
  }

  put(edit frame, day.mother, "@{tail_glyph(tail)}", paint((16, 231), bold: true))
}

// A number that looks random, so that the grass doesn't grow in stripes.
fn scatter(cell: Cell) -> Size { cell.index() * cell.index() * 31 % 97 }

fn put(edit frame: Frame, cell: Cell, glyph: Str, style: Style) {
  frame.put(cell.x * 2, cell.y, glyph, style)
}
