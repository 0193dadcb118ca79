import ./cues
import ./samples

// Breaks the words into lines that have room for six and a half of the word "la".
fn broken(words: Str) -> Text {
  syllables = samples.timed(words)
  max_width = advance(samples.timed("la")[0]) * 13 / 2
  break_lines(syllables, max_width)
    .map(line => cues.words(syllables[line.first..line.end]))
    .join(" / ")
}

test "with nothing to go on, lines are of even length" {
  expect broken("la la la la la la la la") == "la la la la / la la la la"
}

test "a line breaks at punctuation, a rest, a held note or the end of a typed line" {
  expect broken("la la la, la la la la la") == "la la la, / la la la la la"
  sign = each(" _ ", " _(1/4) ", "(2) ", "\n")
  expect broken("la la la{sign}la la la la la") == "la la la / la la la la la"
}

test "the clearer of two phrase ends wins" {
  expect broken("la la. la la, la la la la") == "la la. / la la, la la la la"
  expect broken("la la la la, la, _ la la la") == "la la la la, la, / la la la"
}

test "a comma alone doesn't break a line that fits" {
  expect broken("la la la, la la la") == "la la la, la la la"
}

test "a new part or a long pause always starts a line" {
  expect broken("la\n[chorus]\nla") == "la / la"
  expect broken("la _(4) la") == "la / la"
}

test "a word stays whole across a long pause or a typed line, and when it's too wide" {
  expect broken("la la la la- _(8)\nla la la la").contains("lala")
  expect broken("la la-la-la-la-la-la-la-la-la-la la") == "la / lalalalalalalalalala / la"
}

test "a line doesn't join the tail of one phrase to the head of the next" {
  expect broken("la la la la la la la la(2), la la la la la la la la")
    == "la la la la / la la la la, / la la la la / la la la la"
}
