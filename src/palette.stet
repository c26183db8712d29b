// The colors that the map and the panels share, as numbers in the terminal's palette of 256.
import extra/tui { Style }

// `colors` is a color and its background.
pub fn paint(colors: (u8, u8), bold: Bool = false) -> Style {
  Style { color: :numbered(colors.0), background: :numbered(colors.1), bold }
}

pub const track: u8 = 223
pub const lair: u8 = 220
pub const roots: (u8, u8) = (16, 214)
pub const water: (u8, u8) = (231, 27)

pub const mother = paint((16, 231), bold: true)
pub const following = paint((16, 218), bold: true)
pub const alone = paint((16, 226), bold: true)
pub const remembered = paint((218, 238))
pub const hunter = paint((231, 160), bold: true)
pub const leaving = paint((250, 240))

// Red ground takes the place of a warthog's background, so its letters tell it apart instead.
pub const mother_on_red: u8 = 231
pub const following_on_red: u8 = 213  // The usual pink would be red on red in 16 colors.
pub const alone_on_red: u8 = 226
pub const remembered_on_red: u8 = 250

pub const plain = Style {}
pub const faint = Style { dim: true }
pub const good = Style { color: :green, bold: true }
pub const warning = Style { color: :yellow, bold: true }
pub const danger = Style { color: :red, bold: true }
