// Judges the gaps between drawn letters as a reader would.
import ./viewer

// The distance from each letter's strokes to those of the next.
pub fn letter_gaps(line: [viewer.Syllable]) -> List<F64> {
  extents = line.flat_map(drawn => drawn.extents)
  List.filled_by(extents.size - 1, at => extents[at + 1].left - extents[at].right)
}

// Puts a space wherever a reader would see one. No gap may leave them in doubt: within a word it's
// less than half of a small letter's height, and between words it's at least twice the widest of
// those. Nor may two letters touch, with a pen that's 8 units wide.
pub fn as_read(letters: Str, gaps: [F64]) -> Text {
  var text = ""
  for at, letter in letters.char_list() {
    text.push_char(letter)
    gap = gaps.get(at) else continue
    expect 8.0 < gap <= 20.0 or gap >= 40.0
    if gap >= 40.0 { text.add(" ") }
  }

  text
}
