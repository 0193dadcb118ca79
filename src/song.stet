// A song as it's written down.
import ./font { Lettering }
import ./fraction { Fraction }

// What comes after a syllable.
pub type Ending = mid_word | word | typed_line | part

pub data Lyric { lettering: Lettering, ending: Ending }

// A note with no lyric is a rest. The tempo is in beats per minute.
pub data Note { lyric: Lyric?, beats: Fraction, tempo: Fraction, source_line: Int }
