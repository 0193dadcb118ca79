// Judges where the music's phrases end.
import unicode
import ./timeline { Syllable }

pub const long_pause = 4000

// How clearly a phrase ends, from not at all to beyond doubt.
pub type Strength = Int where 0 <= it <= 100

pub fn is_long_pause(before: Syllable, after: Syllable) -> Bool {
  after.start - before.end >= long_pause
}

// A stanza is what's sung in one go. It starts on a new line, and on a new page if there's time.
pub fn ends_stanza(last: Syllable, next: Syllable) -> Bool {
  last.ending == :part or is_long_pause(last, next)
}

// Adds up the signs that a phrase ends between two words.
pub fn strength(last: Syllable, next: Syllable) -> Strength {
  silence = next.start - last.end
  rest = if 4 * silence >= 3 * last.beat { 70 } else if silence > 0 { 50 } else { 0 }
  is_held = 5 * (last.end - last.start) >= 7 * max(next.end - next.start, last.beat)
  held_note = if is_held { 25 } else { 0 }
  typed_hint = if last.ending is :typed_line | :repeat_sign { 60 } else { 0 }
  min(rest + held_note + typed_hint + punctuation(last.lettering.text), 100)
}

// Whether the word that begins with `first` opens a typed line or a sentence.
pub fn is_opening(before: read Syllable?, first: Syllable) -> Bool {
  first.starts_typed_line or (before is some(last) and ends_sentence(last))
}

// Whether one word leads straight into the next, in the same sentence and typed line, with no rest
// or repeat sign between them.
pub fn runs_on(last: Syllable, next: Syllable) -> Bool {
  last.ending == :word and last.end == next.start and not is_opening(last, next)
}

// Other marks, such as a closing quotation mark, may follow the one that ends the sentence.
pub fn ends_sentence(last: Syllable) -> Bool {
  final_marks(last.lettering.text).chars.any(is_sentence_mark)
}

fn is_sentence_mark(mark: Char) -> Bool { mark is '.' | '!' | '?' | '…' }

// The marks after the last letter, with any spaces between them.
fn final_marks(text: Str) -> Str {
  unicode.split_suffix_where(text, c => c == ' ' or unicode.is_punctuation_or_symbol(c)).1
}

// The clearest of the final marks decides.
fn punctuation(text: Str) -> Strength { final_marks(text).chars.map(mark_strength).max() else 0 }

fn mark_strength(mark: Char) -> Strength {
  match mark {
    _ if is_sentence_mark(mark) => 70
    ';' | ':' | '—' | '–' => 55
    ',' => 40
    else => 0
  }
}

expect punctuation("night!”") == 70
expect punctuation("singin'") == 0
