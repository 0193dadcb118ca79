// Centers each line in its row. Positions are in the font's units, from the middle of the screen.
import ./font
import ./lines
import ./screen
import ./show { Show }

pub data Point { x: Int, y: Int }

// Where the top left of some text goes, and how much it's shrunk.
pub data Frame { corner: Point, scale: F64 }

// `offsets` says where each syllable starts in the frame, and `tops` where its top center ends up.
pub data PlacedLine { frame: Frame, offsets: List<Int>, tops: List<Point> }

// Text that's too wide is shrunk toward its baseline.
pub fn centered(width: Int, max_width: Int, y: Int) -> Frame {
  if width <= max_width {
    return Frame { corner: Point { x: -width / 2, y }, scale: 1.0 }
  }

  drop = font.capital_height * (width - max_width) / width
  Frame { corner: Point { x: -max_width / 2, y: y + drop }, scale: F64(max_width) / F64(width) }
}

fn Frame.top_at(self, offset: Int) -> Point {
  x = (F64(offset) * @scale).round().to_int() else panic("a frame never enlarges")
  Point { x: @corner.x + x, y: @corner.y }
}

pub fn place_line(show: Show, at: Int) -> PlacedLine {
  syllables = show.syllables_of(show.lines[at])
  frame = centered(
    syllables.sum(lines.advance) - font.word_gap,
    screen.line_width(show.rows),
    screen.row_y(show.showings[at].row, show.rows),
  )

  var placed = PlacedLine { frame, offsets: [], tops: [] }, offset = 0
  for syllable in syllables {
    placed.offsets.push(offset)
    placed.tops.push(frame.top_at(offset + syllable.lettering.width / 2))
    offset += lines.advance(syllable)
  }

  placed
}

expect centered(100, 400, 10) == Frame { corner: Point { x: -50, y: 10 }, scale: 1.0 }
expect centered(800, 400, 10).top_at(800) == Point { x: 200, y: 45 }
