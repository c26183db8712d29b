// Draws the land and the animals on it.
import extra/tui { Frame, Style }
import ./day { Day }
import ./grid { Cell }
import ./land { Ground }

// Colors are numbers in the terminal's palette of 256.
data Look { glyphs: [Str; 4], color: u8, background: u8 }

table look(ground: Ground) -> Look {
  :long_grass  => Look { glyphs: [`" `, `"'`, ` "`, `,"`], color: 64, background: 233 }
  :short_grass => Look { glyphs: [". ", "  ", " .", "  "], color: 101, background: 236 }
  :thorns      => Look { glyphs: ["##", "##", "##", "##"], color: 95, background: 232 }
  :roots       => Look { glyphs: ["%%", "%%", "%%", "%%"], color: 215, background: 94 }
  :water       => Look { glyphs: ["~~", "~~", "~~", "~~"], color: 123, background: 25 }
  :burrow      => Look { glyphs: ["()", "()", "()", "()"], color: 230, background: 130 }
}

const mother_style = Style { color: :numbered(16), background: :numbered(231), bold: true }

pub fn draw(edit frame: Frame, day: Day) {
  for cell in grid.all_cells { draw_ground(edit frame, cell, day.land.at(cell)) }
  put(edit frame, day.mother, "@ ", mother_style)
}

fn draw_ground(edit frame: Frame, cell: Cell, ground: Ground) {
  Look { glyphs, color, background } = look(ground)
  style = Style { color: :numbered(color), background: :numbered(background) }
  put(edit frame, cell, glyphs[scatter(cell) % glyphs.size], style)
}

// A number that looks random, so that the grass doesn't grow in stripes.
fn scatter(cell: Cell) -> Size { cell.index() * cell.index() * 31 % 97 }

fn put(edit frame: Frame, cell: Cell, glyph: Str, style: Style) {
  frame.put(cell.x * 2, cell.y, glyph, style)
}
