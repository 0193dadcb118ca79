// Splits one line of a song's words into syllables, holds, rests and repeat signs.
import unicode
import ./font { Lettering }
import ./fraction { Fraction }
import ./problem { Mistake }
import ./song { Lyric, Times }

pub type Token =
  | syllable(lyric: Lyric, beats: Fraction?)
  | hold
  | rest(beats: Fraction?)
  | repeat_start
  | repeat_end(Times)

// A lone mark becomes part of a syllable's lettering, so nothing later can time it or break before
// it. One that has no word to join is refused, as a syllable with no letters.
pub fn read_line(line: Str, starts_mid_word: Bool = false) -> List<Token> {
  words = unicode.words(line)
  var tokens = List<Token>(), opening = "", is_mid_word = starts_mid_word
  for at, word in words {
    (previous, next) = (words.get(at - 1), words.get(at + 1))
    if word == "|" {
      continue  // Bar lines only help the typist to count.
    } else if word.has('~') {
      tokens.push(read_hold(word))
    } else if word == "|:" {
      tokens.push(:repeat_start)
    } else if word.starts_with(":|") {
      tokens.push(read_repeat_end(word))
    } else if word.has('|') {
      fail Mistake { message: "the bar line or repeat sign in \"{word}\" needs spaces around it" }
    } else if word.starts_with("_") {
      tokens.push(read_rest(word))
    } else if previous == "~" and is_closing(word) {
      fail Mistake { message: "\"{word}\" goes before the \"~\"" }
    } else if not is_mid_word and word == "«" and next == "~" {
      fail Mistake { message: "a \"~\" can't come between \"«\" and its word" }
    } else if not is_mid_word and joins_next(word, next) {
      opening.add("{word} ")
    } else if not is_mid_word and joins_previous(word, previous) {
      some(:syllable(lyric, _)) = edit tokens.last() else panic("only a sign makes any other token")
      lyric.lettering.append(Lettering(" {word}"))
    } else {
      tokens.append(read_syllables(word, opening))
      opening = ""
      is_mid_word = word.ends_with("-")
    }
  }

  if edit tokens.first_where(token => token is :syllable(_, _)) is some(:syllable(first, _)) {
    first.starts_typed_line = not starts_mid_word
  }

  tokens
}

fn joins_next(word: Str, next: Str?) -> Bool {
  word == "«" and next is some(other) and not is_sign(other) and not is_closing(other)
}

fn joins_previous(word: Str, previous: Str?) -> Bool {
  is_closing(word) and previous is some(other) and not is_sign(other)
}

// A hold, a rest, a bar line or a repeat sign, none of which a mark can join.
fn is_sign(word: Str) -> Bool { word == "~" or word.starts_with("_") or word.has('|') }

fn is_closing(word: Str) -> Bool {
  word.chars.all(c => c is '.' | ',' | ';' | ':' | '!' | '?' | '…' | '—' | '–' | '»')
}

fn read_hold(word: Str) -> Token {
  if word != "~" {
    fail Mistake {
      message: "the ~ in \"{word}\" has to stand alone, after its syllable's length and punctuation",
    }
  }

  :hold
}

fn read_repeat_end(word: Str) -> Token {
  if word == ":|" { return :repeat_end(2) }
  if word.strip_prefix(":|x")?.to_int() is some(times) and times >= 2 { return :repeat_end(times) }
  fail Mistake { message: "a repeat ends with :| to be sung twice, or :|x3 for three times" }
}

fn read_rest(word: Str) -> Token {
  (text, beats) = split_length(word)
  if text != "_" {
    fail Mistake { message: "\"{word}\" isn't a rest, which looks like _ or _(2)" }
  }

  :rest(beats)
}

// One hyphen parts two syllables and isn't drawn. Two hyphens part them and are drawn as one.
// `opening` is drawn before the first.
fn read_syllables(word: Str, opening: Str) -> List<Token> {
  var tokens = List<Token>(), remaining = word
  while not remaining.is_empty() {
    (written, after) = remaining.cut('-')
    remaining = after else ""
    shows_hyphen = remaining.starts_with("-")
    remaining = remaining.trim_prefix("-")

    (text, beats) = split_length(written)
    prefix = if tokens.is_empty() { opening } else { "" }
    lettering = Lettering("{prefix}{text}{if shows_hyphen { "-" } else { "" }}")
    is_lone_ampersand = text == "&" and written == word
    if not is_lone_ampersand and reason_to_refuse(text) is some(reason) {
      fail Mistake { message: "\"{word}\" {reason}" }
    }

    ending: song.Ending = if after is none { :word } else { :mid_word }
    tokens.push(:syllable(Lyric { lettering, ending }, beats))
  }

  tokens
}

// Says why this can't be one syllable. If it were sung, all that follows would be out of time.
fn reason_to_refuse(syllable: Str) -> Text? {
  if not has_letter(syllable) {
    advice = if has_number(syllable) { ". To sing a number, spell it out" } else { "" }
    return "has a syllable with no letters{advice}"
  }

  bare = unicode.trim_where(syllable, c => unicode.is_punctuation_or_symbol(c))
  if bare.chars.any(c => c.is_digit()) and not is_ordinal(bare) {
    return "has a stray number. A length looks like la(2), and a repeat like :|x3"
  }

  if bare.chars.any(parts_words) { return "needs a space or a hyphen after its punctuation" }
  none
}

// A number in brackets at the end doesn't count, since that's meant as a length.
fn has_number(text: Str) -> Bool {
  before_length = if text.has(')') { text.cut_last('(').0 } else { text }
  before_length.chars.any(c => c.is_digit())
}

fn parts_words(c: Char) -> Bool {
  unicode.is_punctuation_or_symbol(c) and c is not '\'' | '’' | '‘' | '&'
}

// "4th" and "1er" are ordinals, but "2x" is a repeat count.
fn is_ordinal(text: Str) -> Bool {
  (_, ending) = unicode.split_prefix_where(text, c => c.is_digit())
  ending.chars.all(c => unicode.is_letter(c)) and ending.lower_ascii() != "x"
}

// Takes the length out of a note, so "star(2)," gives "star," and 2. A bracket before a syllable's
// first letter is part of the words. If there's no letter, an ampersand stands for one.
fn split_length(written: Str) -> (Text, Fraction?) {
  (opening, note) = if written.starts_with("&") and not has_letter(written) {
    ("", written)
  } else {
    unicode.split_prefix_where(written, c => c != '_' and not unicode.is_letter(c))
  }

  (before, some(bracketed)) = note.cut('(') else return (written, none)
  (inside, after) = bracketed.cut(')')
  (some(beats), some(punctuation)) = (fraction.parse(inside), after) else fail Mistake {
    message: "the length in \"{written}\" should look like (2), (1.5) or (1/3)",
  }

  if has_letter(punctuation) or punctuation.has('(') {
    fail Mistake { message: "a length ends a syllable, so \"{written}\" needs a hyphen or a space" }
  }

  ("{opening}{before}{punctuation}", beats)
}

pub fn has_letter(text: Str) -> Bool { text.chars.any(c => unicode.is_letter(c)) }
