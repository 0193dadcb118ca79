import ./samples

fn summary(line: Str) -> Text {
  read_line(line)
    .map(token => match token {
      :syllable(lyric, beats) => "{lyric.lettering.text}{length(beats)} {lyric.ending}"
      :hold => "hold"
      :rest(beats) => "rest{length(beats)}"
      :repeat_start => "start"
      :repeat_end(times) => "{times} times"
    })
    .join("; ")
}

fn length(beats: Fraction?) -> Text {
  if beats is some(given) { "={given.top}/{given.bottom}" } else { "" }
}

fn complaint(line: Str) -> Text {
  summary(line) catch mistake { mistake.message }
}

expect summary("lit-tle star(2), | _") == "lit mid_word; tle word; star,=2/1 word; rest"
expect summary("star,(2) _(1/2)") == "star,=2/1 word; rest=1/2"
expect summary("Rock(1.5)--a--bye") == "Rock-=15/10 mid_word; a- mid_word; bye word"
expect summary("a- _ gain") == "a mid_word; rest; gain word"
expect summary("|: |: la :| :|x3") == "start; start; la word; 2 times; 3 times"
expect summary("(hush(2)) (now)") == "(hush)=2/1 word; (now) word"
expect summary("1st(2), “4th”") == "1st,=2/1 word; “4th” word"

test "a typo that would change the timing is refused" {
  (before, word) = each(("la _", ","), ("la", "(2)"), ("la", "-gain"), ("la", "a---b"))
  expect complaint("{before} {word}") == "\"{word}\" has a syllable with no letters"
}

test "a bad length is refused" {
  word = each("la(0)", "la(2", "la(x)", "la()", "_(1/0)")
  expect complaint(word) == "the length in \"{word}\" should look like (2), (1.5) or (1/3)"
}

expect complaint("ba(2)by") == "a length ends a syllable, so \"ba(2)by\" needs a hyphen or a space"
expect complaint("_2") == "\"_2\" isn't a rest, which looks like _ or _(2)"
expect complaint("月") == "there's no stroke letter for \"月\" (U+6708)"
expect complaint(":|x1") == "a repeat ends with :| to be sung twice, or :|x3 for three times"
expect complaint("|:la") == "the bar line or repeat sign in \"|:la\" needs spaces around it"

test "a misplaced length or repeat count isn't sung" {
  word = each("x3", "(x3)", "(2x)", "(2)by", "star2)", "star2", "lit.5")
  expect complaint("|: la :| {word}")
    == "\"{word}\" has a stray number. A length looks like la(2), and a repeat like :|x3"
}

type Typo = leave_out | double | swap | add_space | add_hyphen | move_to_front

fn mistyped(word: Str, typo: Typo, at: Size) -> Text {
  (before, key, after) = (word[..at], word[at..at + 1], word[at + 1..])
  match typo {
    :leave_out => "{before}{after}"
    :double => "{before}{key}{key}{after}"
    :swap => "{before}{after.first_bytes(1)}{key}{after[min(1, after.size)..]}"
    :add_space => "{before} {key}{after}"
    :add_hyphen => "{before}-{key}{after}"
    :move_to_front => "{key}{after}{before}"
  }
}

test "no single typo puts a length or a repeat count on the screen" {
  word = each("star(2),", "lit(.5)-tle", "la(1/3)--la(12)", "_(6)", ":|x3")
  typed = mistyped(word, each(Typo.all), each(0..word.size))
  tokens = read_line(typed) catch _ { return }
  expect not tokens.any(
    token => token is :syllable(lyric, _)
      and lyric.lettering.text.bytes.any(byte => byte.is_digit())
  )
}

test "two words with a dash between them aren't sung as one note" {
  expect complaint("hush—now") == "\"hush—now\" needs a space or a hyphen after its punctuation"
}

test "only an apostrophe or an ampersand can be inside a syllable" {
  mark = each(samples.punctuation)
  if mark is '\'' | '’' | '‘' | '&' {
    expect summary("o{mark}er") == "o{mark}er word"
  } else {
    tokens = read_line("hush{mark}now") catch _ { return }
    expect tokens.size == 2
  }
}

test "a bracket can follow an opening quotation mark" {
  expect summary("“(hush) now”") == "“(hush) word; now” word"
}

test "any two of the font's marks can open a syllable" {
  marks = samples.punctuation.filter(mark => mark != '-')
  opening = "{each(marks)}{each(marks)}"
  expect summary("{opening}hush(2)") == "{opening}hush=2/1 word"
}

const closing_marks = ".,;:!?…—–»"

test "any run of closing marks joins the word before it, and no other mark does" {
  first = each(samples.punctuation.filter(mark => mark != '&'))
  run = each("{first}", "{first}{each(samples.punctuation)}")
  expect complaint("ba-by(2) \u{202f}{run} {run} | la")
    == if run.chars.all(mark => closing_marks.chars.has(mark)) {
      "ba mid_word; by {run} {run}=2/1 word; la word"
    } else {
      "\"{run}\" has a syllable with no letters"
    }
}

expect summary("la « « ba(2)-by") == "la word; « « ba=2/1 mid_word; by word"
expect summary("ba- by ? « ba-") == "ba mid_word; by ? word; « ba mid_word"
expect summary("« &(1/2) , &") == "« & ,=1/2 word; & word"
expect summary("&c(2) &(hush)") == "&c=2/1 word; &(hush) word"
expect complaint("&(0)") == "the length in \"&(0)\" should look like (2), (1.5) or (1/3)"

test "an ampersand is only a syllable if it stands alone" {
  word = each("&&", "&,", "&(2),", "(&)", "&-", "rock-&-roll")
  expect complaint(word) == "\"{word}\" has a syllable with no letters"
}

test "any number that's typed as a word gets the advice to spell it out" {
  number = "{each("", "(", "“")}{each("1", "10", "1,000")}"
  word = "{number}{each("", "(2)")}{each("", ",", "!”", "--horse")}"
  expect complaint(word)
    == "\"{word}\" has a syllable with no letters. To sing a number, spell it out"
}

expect summary("hea- ~ | ~ ven ! ~ « la") == "hea mid_word; hold; hold; ven ! word; hold; « la word"

test "a ~ with anything attached is refused, and quoted" {
  attached = each("(2)", "la", "la-", "~", "_", "|", ":|", "{each(samples.punctuation)}")
  word = each("~{attached}", "{attached}~")
  expect complaint("la {word} la")
    == "the ~ in \"{word}\" has to stand alone, after its syllable's length and punctuation"
}
