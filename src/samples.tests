// Songs and signs for other modules' tests.
import unicode
import ./glyphs
import ./notation
import ./screen { Rows }
import ./show { Show }
import ./song { Note }
import ./timeline { Syllable }
import ./unfold

// The song starts at a beat a second, by a tempo on line 1. So its words start on line 2.
pub fn notes(words: Str, max_notes: Size = unfold.default_max_notes) -> List<Note> {
  unfold.unfold(notation.read_song("tempo: 60\n{words}"), max_notes)
}

pub fn timed(words: Str, intro: Size = 5000) -> List<Syllable> {
  timeline.time_notes(notes(words), intro)
}

pub fn planned(words: Str, rows: Rows = 4, lead: Size = 2000) -> Show {
  show.plan(notes(words), rows, lead)
}

// All that the font has.
pub const punctuation: List<Char> = List
  .filled_by(0x2100, code => Char.of(u32(code)) else ' ')
  .filter(c => glyphs.shape(c) is not none and unicode.is_punctuation_or_symbol(c))
