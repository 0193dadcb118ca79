// Takes the comment off the end of a line. Which # starts it depends on what the line holds.
import unicode
import ./pitch

// Among words, in a tempo and after a heading, any # does.
pub fn strip(text: Str) -> Str { unicode.trim(text.cut('#').0) }

// A title or a name can have a # in it, so only one that stands alone starts a comment there.
pub fn strip_from_name(text: Str) -> Str {
  var follows_space = false
  for (at, c) in unicode.char_indices(text) {
    if c == '#' and follows_space {
      if text.decode_char(at + 1) is not some((next, _)) or next.is_space() { return text[..at] }
    }

    follows_space = c.is_space()
  }

  text
}

// In a tune, any # does but a sharp.
pub fn strip_from_tune(text: Str) -> Str {
  for (at, c) in unicode.char_indices(text) {
    if c == '#' and not ends_with_pitch_letter(text[..at]) { return text[..at] }
  }

  text
}

// Only a pitch's first character is its letter, so the last b of "bb" isn't one.
fn ends_with_pitch_letter(text: Str) -> Bool {
  (_, last) = unicode.split_suffix_where(text, c => c != '~' and not c.is_space())
  pitch.parse_letter(last) is not none
}
