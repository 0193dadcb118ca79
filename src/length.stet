// How long a note lasts.
import ./fraction { Fraction, Steps, steps_in_one }
import ./problem { Mistake }

// A stretch of music, measured in two ways. Its minutes time it where it's written. Only its beats
// are lent, since a borrower has its own tempo. Neither gives the other, if the tempo changes in
// it.
pub data Extent { beats: Steps, minutes: Steps }

// The beats and the tempo, which is in beats per minute, stay as they were typed, so that a plain
// note is timed exactly. A syllable may have any number of ~, each at its own tempo, so those are
// kept as one total.
pub data Length { beats: Fraction, tempo: Fraction, hold: Extent? = none }

// The spec functions spell out their own numbers, so that a slip in a constant breaks a proof.
pub spec fn nanos_in(length: Length) -> Int {
  (60 * 1_000_000_000 * length.beats.top * length.tempo.bottom).ceil_div(
    length.beats.bottom * length.tempo.top
  ) + nanos_held(length)
}

spec fn nanos_held(length: Length) -> Int {
  held = length.hold else return 0
  (60 * 1_000_000_000 * Int(held.minutes)).ceil_div(1 << 64)
}

const nanos_per_minute = 60_000_000_000

// This rounds up, so that three triplets reach the next beat and don't stop just short of it.
pub fn Length.nanos(self) -> i128 {
  claim result == nanos_in(self)

  top = i128(nanos_per_minute) * @beats.top * @tempo.bottom
  bottom = i128(@beats.bottom) * @tempo.top
  own = (top + bottom - 1) / bottom
  held = @hold else return own
  own + (held.minutes.mul_div(nanos_per_minute, steps_in_one, :ceiling) else never)
}

// The same beats, for a borrower that sings them all at `tempo`.
pub fn Length.lent_at(self, tempo: Fraction) -> Length {
  held = @hold else return Length { beats: @beats, tempo }
  Length { beats: @beats, tempo, hold: measure(held.beats, tempo) }
}

// The whole note, with any hold, if it's sung at `tempo`.
pub fn Length.extent_at(self, tempo: Fraction) -> Extent {
  measure(if @hold is some(held) { @beats.steps() + held.beats } else { @beats.steps() }, tempo)
}

pub fn Length.hold_for(edit self, added: Extent) {
  if edit @hold is some(held) {
    held.beats += added.beats
    held.minutes = held.minutes.checked_add(added.minutes) else fail too_long()
  } else {
    @hold = added
  }
}

fn measure(beats: Steps, tempo: Fraction) -> Extent {
  minutes = beats.mul_div(tempo.bottom, tempo.top, :floor) else fail too_long()
  Extent { beats, minutes }
}

pub fn too_long() -> Mistake { Mistake { message: "the song would last for centuries" } }
