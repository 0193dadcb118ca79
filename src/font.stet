// Sets text in the built-in stroke letters. All sizes are in the units of glyphs.stet.
import unicode
import ./glyphs
import ./problem { Mistake }

pub const capital_height = 70
pub const word_gap = 30
const side_margin = 8
const accent_height = 22

// This is less than a letter's margin, so that a wide accent doesn't seem to split its word. A mark
// below needs the whole margin, since the tail of a j reaches back toward it.
const high_accent_margin = 6

// A letter or an accent, and where to draw it.
pub data Glyph { character: Char, x: Int, y: Int }

// Text that the font is known to be able to draw.
pub type Lettering {
  pub readonly text: Text,
  pub readonly glyphs: List<Glyph>,
  pub readonly width: Size,
}

pub fn Lettering.new(text: Str) -> Lettering {
  var lettering = Lettering { text, glyphs: [], width: 0 }
  for grapheme in unicode.graphemes(text) {
    parts = unicode.nfd(grapheme).char_list()
    lettering.add_letter(parts[0], parts[1..])
  }

  lettering
}

pub fn Lettering.append(edit self, more: Lettering) {
  @text.add(more.text)
  for glyph in more.glyphs { @glyphs.push(Glyph { ..glyph, x: @width + glyph.x }) }
  @width += more.width
}

fn Lettering.add_letter(edit self, letter: Char, marks: [Char]) {
  shape = glyphs.shape(letter) else fail missing_letter(letter)
  is_tall =
    unicode.is_upper(letter) or letter is 'b' | 'd' | 'f' | 'h' | 'k' | 'l' | 't' | 'ð' | 'þ' | 'đ'

  // The room that the letter takes on each side of its own x = 0, which a wide accent adds to.
  var before = side_margin, after: Int = shape.width + side_margin
  var base = letter, lift = if is_tall { accent_height } else { 0 }
  first = @glyphs.size
  for typed in marks {
    (mark, shift) = glyphs.fit_accent(letter, typed)
    accent = glyphs.accent(mark) else fail missing_letter(mark)
    x = shape.width / 2 + shift
    y = if accent.is_above { -lift } else { 0 }
    @glyphs.push(Glyph { character: mark, x, y })
    margin = if accent.is_above { high_accent_margin } else { side_margin }
    before = max(before, margin - (x + accent.left))
    after = max(after, x + accent.right + margin)
    if accent.is_above {
      lift += accent_height
      if letter == 'i' { base = 'ı' }
    }
  }

  @glyphs.push(Glyph { character: base, x: 0, y: 0 })
  for edit glyph in @glyphs[first..] { glyph.x += @width + before }
  @width += before + after
}

fn missing_letter(character: Char) -> Mistake {
  code = Int(character).hex(4).upper_ascii()
  Mistake { message: "there's no stroke letter for \"{character}\" (U+{code})" }
}

// The SVG path of a character that came from a Lettering's glyphs.
pub fn path(character: Char) -> Text {
  glyphs.shape(character)?.path
    else glyphs.accent(character)?.path
    else panic("a Lettering holds only glyphs that the font has")
}
