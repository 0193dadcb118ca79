// Songs and signs for other modules' tests.
import unicode
import ./glyphs
import ./notation
import ./timeline { Syllable }
import ./unfold

// At this tempo a beat is one second. The first note comes after five.
pub fn timed(words: Str) -> List<Syllable> {
  timeline.time_notes(unfold.unfold(notation.read_song("tempo: 60\n{words}")), 5000)
}

// All that the font has.
pub const punctuation: List<Char> = List
  .filled_by(0x2100, code => Char.of(u32(code)) else ' ')
  .filter(c => glyphs.shape(c) is not none and unicode.is_punctuation_or_symbol(c))
