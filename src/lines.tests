import ./cues
import ./samples

// Breaks the words into lines that have room for six and a half of the word "la".
fn broken(words: Str) -> Text {
  syllables = samples.timed(words)
  max_width = advance(samples.timed("la")[0]) * 13 / 2
  break_lines(syllables, max_width)
    .map(line => cues.words(syllables[line.first..line.end]))
    .join(" / ")
}

test "with nothing to go on, lines are of even length" {
  expect broken("la la la la la la la la") == "la la la la / la la la la"
}

test "a line breaks at punctuation, a rest, a held note or the end of a typed line" {
  expect broken("la la la, la la la la la") == "la la la, / la la la la la"
  sign = each(" _ ", " _(1/4) ", "(2) ", "\n")
  expect broken("la la la{sign}la la la la la") == "la la la / la la la la la"
}

test "the clearer of two phrase ends wins" {
  expect broken("la la. la la, la la la la") == "la la. / la la, la la la la"
  expect broken("la la la la, la, _ la la la") == "la la la la, la, / la la la"
}

test "a comma alone doesn't break a line that fits" {
  expect broken("la la la, la la la") == "la la la, la la la"
}

test "a new part or a long pause always starts a line" {
  expect broken("la\n[chorus]\nla") == "la / la"
  expect broken("la _(4) la") == "la / la"
}

test "a word stays whole across a long pause or a typed line, and when it's too wide" {
  expect broken("la la la la- _(8)\nla la la la").contains("lala")
  expect broken("la la-la-la-la-la-la-la-la-la-la la") == "la / lalalalalalalalalala / la"
}

test "a line doesn't join the tail of one phrase to the head of the next" {
  expect broken("la la la la la la la la(2), la la la la la la la la")
    == "la la la la / la la la la, / la la la la / la la la la"
}

test "an opening word shares its row with the next" {
  word = each("la(3),", "_ la(3),", "l- _ a(3),")
  expect broken("{word} la la la la la la") == "la, la la la / la la la"
}

// Whether the last two words have to share a row, which is as wide as "la la la".
fn ends_with_tie(words: Str) -> Bool {
  syllables = samples.timed(words)
  at = syllables[..syllables.size - 1].find_last_where(syllable => syllable.ending != :mid_word)
  is_tied_to_next(
    syllables,
    at else panic("there are two words"),
    3 * advance(samples.timed("la")[0]),
  )
}

test "a word opens a phrase if it's the first on its typed line, or follows a sentence" {
  before = each(
    "",
    "la\n",
    "la\n_ |",
    "|: la\n:|",
    "la ! »",
    "la{each(".", "!", "?", "…")}{each("", "”", "’)", "«", " »", "\"")}",
    "[a]\nla la la la\n[b]\nrhythm: a\nla\n~",
  )
  expect ends_with_tie("{before} la, la")
}

test "when a repeat goes back, its first word follows the one that was just sung" {
  syllables = samples.timed("Now |: sleep tight. :|")
  expect not is_tied_to_next(syllables, 1, 10_000) and is_tied_to_next(syllables, 3, 10_000)
}

test "no other word opens a phrase" {
  before = each(
    "la{each("", ",", ";", ":", " —", "”")}",
    "la _",
    "|: la :|",
    "la la-\n",
    "la-\nla",
    "[a]\nla\nla la\n[b]\nrhythm: a\nla",
  )
  expect not ends_with_tie("{before} la, la")
}

test "an opening word is let go by a rest, a repeat sign, a sentence's or a line's end, or no room" {
  expect not ends_with_tie(
    each("la _(.001) la", "|: la :|", "|: la :| la", "la! la", "la\nla", "la la-la-la")
  )
}
