import unicode
import ./ink { Ink, Point }

test "the font covers English and its neighbors" {
  text = each(
    "The quick brown fox jumps over the lazy dog, 0123456789 times!",
    "THE QUICK BROWN FOX JUMPS OVER THE LAZY DOG",
    "“Don’t” (it's \"late\"); hush—now… & sleep: yes?",
    "Frère, ça, cœur, ¿niño?, Schlaf’, süß, Ærø, på, łóżko, děťátko",
  )
  lettering = Lettering(text)
  for glyph in lettering.glyphs {
    expect 0 < glyph.x < lettering.width
    expect glyph.character == ' ' or path(glyph.character).starts_with("M")
  }
}

test "the font has every letter of these alphabets, small and capital" {
  small = each(
    "áðéíóúýþæöøåä",    // Nordic
    "čćđšžë",           // Croatian, Slovene and Albanian
    "ąćęłńóśźż",        // Polish
    "ďěňřťůĺľŕô",       // Czech and Slovak
    "āēģīķļņūėįųõ",     // Baltic
    "àâãçèêìîïñòœùûÿ",  // Romance
    "ăşșțğıőűüßŵŷ",     // Romanian, Turkish, Hungarian, German and Welsh
  )
  for letter in unicode.graphemes(small + unicode.upper(small)) {
    width = F64(Lettering(letter).width)
    expect Drawn(letter).letter.all(point => 4.0 < point.x < width - 4.0)
  }
}

test "an accent that fits over its letter takes no room, however it was typed" {
  expect Lettering("é").width == Lettering("e").width
  expect Lettering("é").glyphs == Lettering("e\u{301}").glyphs
}

test "an accent clears a capital, and replaces the dot of an i" {
  expect Lettering("É").glyphs[0].y < Lettering("é").glyphs[0].y
  expect Lettering("í").glyphs.map(glyph => glyph.character) == ['\u{301}', 'ı']
}

test "a word is as wide as its syllables" {
  expect Lettering("Twinkle").width == Lettering("Twin").width + Lettering("kle").width
}

expect Lettering("a月") fails Mistake { message: "there's no stroke letter for \"月\" (U+6708)" }

// Where the pen goes for a letter, and for each of its marks.
type Drawn { letter: List<Point>, marks: List<List<Point>> }

fn Drawn.new(text: Str) -> Drawn {
  var strokes = Lettering(text).glyphs.map(traced)
  letter = strokes.pop() else panic("a letter is drawn after its marks")
  Drawn { letter, marks: strokes }
}

fn traced(glyph: Glyph) -> List<Point> {
  points = Ink(path(glyph.character)).points
  points.map(point => Point { x: point.x + F64(glyph.x), y: point.y + F64(glyph.y) })
}

test "a hook hangs from the i's stem, and from the A's right foot" {
  drawn = Drawn(each("į", "Ą", "i\u{328}\u{301}", "ı\u{328}", "A\u{301}\u{328}"))
  foot = drawn.letter.max_by(point => (point.y, point.x))
  expect drawn.marks[0][0] == foot
}

test "the mark of a small g is a turned comma above it" {
  drawn = Drawn(each("ģ", "g\u{327}", "g\u{326}"))
  [comma] = drawn.marks else panic("there's one mark")
  expect comma.all(above => drawn.letter.all(below => above.y + 8.0 < below.y))
  expect Drawn("Ģ").marks[0].all(point => point.y > 70.0)
}

// The pen is 8 units wide.
fn touches(point: Point, strokes: [Point]) -> Bool {
  strokes.any(other => (other.x - point.x).hypot(other.y - point.y) < 8.0)
}

// Each letter that Unicode has with a mark, as the plain letter and then its marks.
const marked_letters: List<Text> = List
  .filled_by(0x1f00, code => unicode.nfd("{Char.of(u32(code)) else ' '}"))
  .filter(parts => parts.char_count() > 1)

test "on any letter that the font can draw, a hook is attached, and a mark below hangs free" {
  letter = each(marked_letters)
  drawn = Drawn(letter) catch _ { return }
  for at, mark in letter.char_list()[1..] {
    strokes = drawn.marks[at]
    if mark == '\u{328}' { expect touches(strokes[0], drawn.letter) }
    expect not strokes.any(point => point.y > 80.0 and touches(point, drawn.letter))
  }
}

const characters: List<Char> = List.filled_by(0x2100, code => Char.of(u32(code)) else ' ')

// All that the font can draw, plain and with each accent.
fn every_letter() -> List<Text> {
  accents = characters.filter(c => glyphs.accent(c) is not none)
  characters
    .filter(c => c != ' ' and glyphs.shape(c) is not none)
    .flat_map(c => accents.map(accent => "{c}{accent}") + ["{c}"])
}

// The room between some of a letter's strokes and its left edge, and between them and its right.
fn margins(letter: Str, strokes: [Point]) -> (F64, F64) {
  xs = strokes.map(point => point.x)
  (some(left), some(right)) = (xs.min(), xs.max()) else panic("nothing is drawn")
  (left, F64(Lettering(letter).width) - right)
}

test "no accent touches any letter or accent beside it, and words still stand apart" {
  var least_left = F64.infinity(), least_right = F64.infinity()
  for letter in every_letter() {
    drawn = Drawn(letter)
    (left, right) = margins(letter, drawn.letter + drawn.marks.flat_map(mark => mark))
    least_left = min(least_left, left)
    least_right = min(least_right, right)

    // Letters are set edge to edge, within a syllable as they are across two.
    var joined = Lettering("l")
    for piece in [letter[..], "ī"] { joined.append(Lettering(piece)) }
    expect Lettering("l{letter}ī") == joined
  }

  for letter in every_letter() {
    for mark in Drawn(letter).marks {
      (left, right) = margins(letter, mark)
      expect least_right + left > 8.0 and right + least_left > 8.0
      expect 2.0 * min(left, right) + F64(word_gap) >= 40.0
    }
  }
}
