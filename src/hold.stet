// Holds a syllable over further notes of a borrowed rhythm, which all become one note.
import ./fraction { Fraction, Steps }
import ./length { Extent }
import ./pitch { Pitch }
import ./song { Note, Share }

pub spec fn is_same_syllable(note: Note, other: Note) -> Bool {
  note.lyric?.lettering == other.lyric?.lettering
    and note.lyric?.ending == other.lyric?.ending
    and note.length.beats == other.length.beats
    and note.length.tempo == other.length.tempo
}

// These two are in steps of 2^-64.
spec fn beats_in(note: Note) -> Int {
  own = note.length.beats.top * (1 << 64) / note.length.beats.bottom
  if note.length.hold is some(held) { own + Int(held.beats) } else { own }
}

spec fn minutes_held(note: Note) -> Int {
  if note.length.hold is some(held) { Int(held.minutes) } else { 0 }
}

spec fn melody_of(note: Note) -> [Pitch] {
  lyric = note.lyric else return []
  lyric.pitches.map(share => share.pitch)
}

// Holds a syllable over `lent` too, which is sung at `tempo`.
pub fn extend(edit note: Note, lent: Note, tempo: Fraction) {
  // It's still the same syllable, and it's longer by just the lent note, at that tempo.
  claim if succeeds { is_same_syllable(note, old note) }
  claim if succeeds { beats_in(note) == beats_in(old note) + beats_in(lent) }
  claim if succeeds {
    minutes_held(note) == minutes_held(old note) + beats_in(lent) * tempo.bottom / tempo.top
  }

  // No pitch is lost or merged, even a repeated one.
  claim if succeeds { melody_of(note) == melody_of(old note) + melody_of(lent) }

  edit lyric = note.lyric else panic("only a syllable is held")
  added = lent.length.extent_at(tempo)
  if note.length.hold is none {
    lyric.pitches = spread(lyric.pitches, note.length.extent_at(note.length.tempo))
  }

  note.length.hold_for(added)
  lyric.pitches.append(spread(lent.pitches(), added))
}

// The lender's tempos don't come along with a held note, so its pitches are weighed again.
pub fn lent_pitches(held: Note, tempo: Fraction) -> List<Share> {
  spread(held.pitches(), held.length.extent_at(tempo))
}

// Weighs each pitch by its part of `extent`, so that it keeps its time in a longer slur. The parts
// go by beats and not minutes, since all of `extent` is at one tempo, whatever a lender's tempos
// were.
fn spread(pitches: [Share], extent: Extent) -> List<Share> {
  claim result.map(share => share.pitch) == pitches.map(share => share.pitch)

  var whole: i128 = 0
  for share in pitches { whole += share.weight.beats }
  pitches.map(share => {
    beats = part_of(extent.beats, share.weight.beats, whole)
    minutes = part_of(extent.minutes, share.weight.beats, whole)
    Share { pitch: share.pitch, weight: Extent { beats, minutes } }
  })
}

// This rounds up, so that no pitch weighs nothing.
fn part_of(amount: Steps, part: Steps, whole: i128) -> Steps {
  require part <= whole

  amount.mul_div(part, whole, :ceiling) else never
}
