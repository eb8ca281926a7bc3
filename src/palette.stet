// The colors and styles that several parts of the screen share.
import extra/tui { Color, Style }
import ./tags { Letter }

pub const accent = Style { color: :yellow, bold: true }
pub const muted = Style { dim: true }
pub const warning = Style { color: :red, bold: true }

// Hollows and pictures have this background, since the terminal's own may be light.
pub const darkness: Color = :rgb(10, 8, 12)

pub const probe = Style { color: :rgb(90, 255, 255), background: darkness, bold: true }
pub const faint: Color = :numbered(242)

// Each is bright enough for black text on it, and stands out against bone.
const letter_colors: [u8; 13] = [203, 39, 76, 214, 171, 44, 184, 211, 105, 85, 166, 117, 142]

pub fn letter_color(letter: Letter) -> Color {
  :numbered(letter_colors[letter % letter_colors.size])
}

pub fn tag_style(letter: Letter) -> Style {
  Style { color: :numbered(16), background: letter_color(letter), bold: true }
}
