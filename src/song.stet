// A song as it's written down.
import ./font { Lettering }
import ./fraction { Fraction }
import ./length { Extent, Length }
import ./pitch { Pitch }

// What comes between a syllable and the next. Where a repeat sign and the end of a typed line both
// do, it's the one that was typed first.
pub type Ending =
  | mid_word     // nothing, since its word goes on
  | word         // just the end of its word
  | repeat_sign  // a |: or a :|, even a borrowed one
  | typed_line   // the end of a line in the song's file
  | part         // the end of its part, the last time through

// A syllable's pitches share its time in proportion to their weights' minutes. Within a hold, a
// weight is just the stretch that its pitch lasts.
pub data Share { pitch: Pitch, weight: Extent }

// A pitch as a tune gives it. No tempo changes within a typed slur, so its number is its weight by
// either measure.
pub fn Share.new(pitch: Pitch, number: Fraction) -> Share {
  claim result.pitch == pitch and result.weight.beats == result.weight.minutes
  claim result.weight.minutes == number.top * (1 << 64) / number.bottom

  steps = number.steps()
  Share { pitch, weight: Extent { beats: steps, minutes: steps } }
}

// It has no pitches if its part has no tune, and several if it's slurred.
//
// The ending of the syllable before doesn't tell whether this one starts a typed line, since a
// repeat may go back to the middle of one.
pub data Lyric {
  lettering: Lettering,
  ending: Ending,
  starts_typed_line: Bool = false,  // whether it begins the first word on that line
  pitches: List<Share> = [],
}

// A note with no lyric is a rest.
pub data Note { lyric: Lyric?, length: Length, source_line: Int }

pub fn Note.pitches(self) -> [Share] {
  if @lyric is some(lyric) { lyric.pitches } else { [] }
}

pub type Times = Int where it >= 2
pub type Mark = note(Note) | repeat_start | repeat_end(Times)

pub fn Mark.is_sung(self) -> Bool { self is :note(note) and note.lyric is not none }

// A piece of the song's file, just as it was typed.
pub data Excerpt { text: Text, source_line: Int }

// A verse or a chorus. Each of its repeats is closed, and holds at least one note.
pub data Part {
  heading: Excerpt?,  // what's between its brackets
  marks: List<Mark>,
  labels: List<Excerpt>,  // those of its words that look like a setting's name
}

// `order` holds positions in `parts`, as they're sung.
pub data Song { title: Lettering?, parts: List<Part>, order: List<Size> }
