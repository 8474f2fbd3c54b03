// Colors, from the 256 that nearly every terminal has, and a way to draw with half-height pixels.
import extra/tui { Color, Frame, Style }

pub const asphalt = Color.numbered(240)
pub const wheel_track = Color.numbered(239)

// The marks on the tracks. A darker gray would be the same as the asphalt in 16 colors.
pub const tread = Color.numbered(248)
pub const concrete = Color.numbered(248)
pub const pit = Color.numbered(233)
pub const black = Color.numbered(16)
pub const white = Color.numbered(231)
pub const red = Color.numbered(196)
pub const orange = Color.numbered(208)
pub const yellow = Color.numbered(226)

// The letters are those of the pictures' drawings.
pub fn glaze(letter: u8) -> Color {
  match letter {
    'r' => red
    'p' => :numbered(218)
    'o' => orange
    'y' => yellow
    'g' => :numbered(46)
    'G' => :numbered(28)
    'b' => :numbered(27)
    's' => :numbered(117)
    'n' => :numbered(18)
    'v' => :numbered(93)
    't' => :numbered(130)
    'w' => white
    'k' => black
    else => panic("every letter of a picture has a color")
  }
}

// Draws two pixels, one above the other, in one column of the terminal.
pub fn put_pixels(edit frame: Frame, column: Int, row: Int, upper: Color, lower: Color) {
  frame.put(column, row, if upper == lower { "█" } else { "▀" }, Style {
    color: upper,
    background: lower,
  })
}
