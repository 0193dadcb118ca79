// Sings a syllable to a borrowed note, and holds it over further ones, which all become one note.
import ./fraction { Fraction, Steps }
import ./pitch { Pitch }
import ./problem { Mistake }
import ./song { Length, Lyric, Note, Share }

pub spec fn is_same_syllable(note: Note, other: Note) -> Bool {
  note.lyric?.lettering == other.lyric?.lettering
    and note.lyric?.ending == other.lyric?.ending
    and note.beats == other.beats
    and note.tempo == other.tempo
}

// These two are in steps of 2^-64.
spec fn beats_in(note: Note) -> Int {
  own = note.beats.top * (1 << 64) / note.beats.bottom
  if note.hold is some(held) { own + Int(held.beats) } else { own }
}

spec fn minutes_held(note: Note) -> Int {
  if note.hold is some(held) { Int(held.minutes) } else { 0 }
}

spec fn melody_of(note: Note) -> [Pitch] {
  lyric = note.lyric else return []
  lyric.pitches.map(share => share.pitch)
}

// A note that was held is lent whole, so `own_beats` replaces its hold too.
pub fn borrow_note(
  lent: Note,
  lyric: Lyric,
  own_beats: Fraction?,
  tempo: Fraction,
  source_line: Int,
) -> Note {
  beats = own_beats else lent.beats
  held = lent.hold else return Note {
    lyric: Lyric { ..lyric, pitches: pitches_of(lent) },
    beats,
    tempo,
    source_line,
  }

  // The lender's tempos don't come along, so its minutes are worked out again.
  pitches = spread(pitches_of(lent), at_tempo(total_beats(lent), tempo))
  hold = if own_beats is none { some(at_tempo(held.beats, tempo)) } else { none }
  Note { lyric: Lyric { ..lyric, pitches }, beats, tempo, source_line, hold }
}

// Holds a syllable over `lent` too, which is sung at `tempo`.
pub fn extend(edit note: Note, lent: Note, tempo: Fraction) {
  // It's still the same syllable, and it's longer by just the lent note, at that tempo.
  claim if succeeds { is_same_syllable(note, old note) }
  claim if succeeds { beats_in(note) == beats_in(old note) + beats_in(lent) }
  claim if succeeds {
    minutes_held(note) == minutes_held(old note) + beats_in(lent) * tempo.bottom / tempo.top
  }

  // No pitch is lost or merged, even a repeated one.
  claim if succeeds { melody_of(note) == melody_of(old note) + melody_of(lent) }

  edit lyric = note.lyric else panic("only a syllable is held")
  added = at_tempo(total_beats(lent), tempo)
  if edit note.hold is some(held) {
    held.beats += added.beats
    held.minutes = held.minutes.checked_add(added.minutes) else fail too_long()
  } else {
    lyric.pitches = spread(lyric.pitches, at_tempo(note.beats.steps(), note.tempo))
    note.hold = added
  }

  lyric.pitches.append(spread(pitches_of(lent), added))
}

fn pitches_of(note: Note) -> [Share] {
  if note.lyric is some(lyric) { lyric.pitches } else { [] }
}

fn total_beats(note: Note) -> Steps {
  if note.hold is some(held) { note.beats.steps() + held.beats } else { note.beats.steps() }
}

fn at_tempo(beats: Steps, tempo: Fraction) -> Length {
  minutes = beats.mul_div(tempo.bottom, tempo.top, :floor) else fail too_long()
  Length { beats, minutes }
}

fn too_long() -> Mistake { Mistake { message: "the song would last for centuries" } }

// Weighs each pitch by its part of `length`, so that it keeps its time in a longer slur.
fn spread(pitches: [Share], length: Length) -> List<Share> {
  claim result.map(share => share.pitch) == pitches.map(share => share.pitch)

  var whole: i128 = 0
  for share in pitches { whole += written_weight(share) }
  pitches.map(share => {
    part = written_weight(share)
    beats = part_of(length.beats, part, whole)
    minutes = part_of(length.minutes, part, whole)
    Share { pitch: share.pitch, weight: :length(Length { beats, minutes }) }
  })
}

fn written_weight(share: Share) -> Steps {
  match share.weight {
    :number(number) => number.steps()
    :length(length) => length.beats
  }
}

// This rounds up, so that no pitch weighs nothing.
fn part_of(amount: Steps, part: Steps, whole: i128) -> Steps {
  require part <= whole

  amount.mul_div(part, whole, :ceiling) else never
}
