// Where things go on the screen.
import ./lines { Width }

// These are in pixels.
pub const width = 1280
pub const height = 720
pub const text_width = 1160

// How many lines a page holds. With more, the letters would be too small to read across a room.
pub type Rows = Int where 1 <= it <= 6

pub const default_rows = 4

// The pixels in 100 of the font's units.
pub table zoom(rows: Rows) -> Int {
  1..=2 => 80
  3     => 70
  4     => 60
  5     => 49
  6     => 41
}

// In the font's units.
pub fn line_width(rows: Rows) -> Width { text_width * 100 / zoom(rows) }

pub const center_y = 350
const row_pitch = 216

// The top of a row's capitals, in the font's units below center_y.
pub fn row_y(row: Size, rows: Rows) -> Int { (2 * row + 1 - rows) * row_pitch / 2 }
