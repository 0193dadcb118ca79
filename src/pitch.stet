// How high a note is.

pub table Letter | semitones_above_c: Int {
  c              | 0
  d              | 2
  e              | 4
  f              | 5
  g              | 7
  a              | 9
  b              | 11
}

pub table Accidental | sign: Str | semitones: Int {
  natural            | ""        | 0
  sharp              | "#"       | 1
  flat               | "b"       | -1
}

pub type Octave = Int where 2 <= it <= 6

// It keeps its spelling, so that the cue sheet tells F#4 from Gb4. C4 is middle C.
pub data Pitch { letter: Letter, accidental: Accidental, octave: Octave }

pub Pitch is Shown {
  fn text(self) -> Text { "{@letter.name.upper_ascii()}{@accidental.sign}{@octave}" }
}

// In equal temperament, with A4 at 440 Hz.
pub fn Pitch.hertz(self) -> F64 {
  above_middle_c = 12 * (@octave - 4) + @letter.semitones_above_c + @accidental.semitones
  440.0 * (F64(above_middle_c - Letter.a.semitones_above_c) / 12.0).exp2()
}

// Reads a pitch such as G, f#5 or Bb3.
pub fn parse(text: Str) -> Pitch? {
  first = text.first_bytes(1)
  letter = try parse_letter(first)
  rest = text[first.size..]
  accidental: Accidental = match rest.first_bytes(1) {
    "#" => :sharp
    "b" => :flat
    else => :natural
  }

  digit = rest.trim_prefix(accidental.sign)
  if digit.size > 1 { return none }
  octave = if digit.is_empty() { 4 } else { try digit.parse_digits(10) }
  Pitch { letter, accidental, octave: try Octave.of(octave) }
}

pub fn parse_letter(text: Str) -> Letter? { Letter.from_name(text.lower_ascii()) }
