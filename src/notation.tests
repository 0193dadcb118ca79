import ./model { Order, Score, Step }
import ./samples
import ./unfold

fn complaint(text: Str) -> Text {
  _ = read_song(text) catch problem { return "{problem}" }
  "no complaint"
}

test "a note has the tempo that's written above it" {
  written = read_song("\u{feff}Title: Hush  now\r\ntempo: 90 # gently\nwon-\ntempo: 60\nder(2)")
  expect written.title?.text == "Hush now"
  expect unfold.unfold(written).map(note => (note.length.beats.top, note.length.tempo.top))
    == [(1, 90), (2, 60)]
}

expect complaint("la") == "line 1: put a line such as \"tempo: 90\" before the words"
expect complaint("\ntempo: 0") == "line 2: a tempo is the beats in a minute, as in \"tempo: 90\""
expect complaint("tempo: 90\n|: la\n|: la :|") == "line 2: this repeat has no :| to end it"
expect complaint("tempo: 90\nla :|") == "line 2: this :| has no |: to go back to"
expect complaint("tempo: 90\nla |: :|") == "line 2: this repeat is empty"

test "a word has to end before a repeat sign or the end of the song" {
  words = each("ba-", "ba- _", "ba-\n|: by :|", "|: ba- :| by")
  expect complaint("tempo: 90\n{words}") == "line 2: the word that stops at \"ba\" isn't finished"
}

test "mistakes in verses are explained" {
  (text, message) = each(
    ("[a]\nla\n[A]", "line 4: there's already a [A]. To sing it again, use \"order:\""),
    ("[a]\n[b]\nla", "line 2: this part is empty"),
    ("[ ]", "line 2: a part's name is missing"),
    ("order: a, b\n[a]\nla", "line 2: there's no [b] in the song"),
    (
      "order: a\nla\n[a]\nla",
      "line 2: with an order, the song's first words need a heading, such as [verse 1]",
    ),
    ("[a]\nrhythm: a", "line 3: there's no [a] above"),
  )
  expect complaint("tempo: 90\n{text}") == message
}

test "words have to fit a borrowed rhythm" {
  (text, message) = each(
    ("rhythm: a\ndo", "line 4: this part's rhythm needs 1 more syllable"),
    ("rhythm: a\ndo re mi", "line 6: the rhythm has no note left for \"mi\""),
    (
      "rhythm: a\ndo _",
      "line 6: this part's rests and repeats come with its rhythm, so leave them out",
    ),
    ("do\nrhythm: a", "line 6: \"rhythm:\" goes once, between a heading and its words"),
  )
  expect complaint("tempo: 90\n[a]\nla _ la\n[b]\n{text}") == message
}

test "words between two pairs of brackets aren't taken for a heading" {
  expect complaint("tempo: 90\n[G] Twin-kle [C]\nlit-tle star")
    == "line 2: a heading such as [verse 1] needs a line to itself"
}

test "a word that shares its line with brackets is sung, or the line is refused" {
  before = each("", "[a]", "[a] ", "[a] [b] ", "[]", "[[a]]", "]")
  after = each("", "[c]", " [c]", "[]", " [c] # [d]", "]", "[")
  written = read_song("tempo: 90\n{before}hush{after}\nnow") catch _ { return }
  expect unfold.unfold(written).filter_map(note => note.lyric?.lettering.text) == ["hush", "now"]
}

test "a comment ends at a soft line break" {
  expect samples.notes("hush # softly\u{2028}ba-by").size == 3
}

table LineEnd         | written: Str {
  lf                  | "\n"
  cr_lf               | "\r\n"
  cr                  | "\r"
  vertical_tab        | "\u{b}"
  form_feed           | "\u{c}"
  next_line           | "\u{85}"
  line_separator      | "\u{2028}"
  paragraph_separator | "\u{2029}"
}

test "comments and the ways that lines end don't change a song" (
  steps: List<Step>,
  order: Order,
  ends: [LineEnd; 3],
) {
  plain = "title: Hush\n{Score(steps, order).text}"
  var retyped = ""
  for at, line in plain.lines() {
    space = if line.cut(':').0 is "title" | "order" | "rhythm" { " " } else { "" }
    retyped.add("{line}{space}# softly{ends[at % 3].written}")
  }

  expect read_song(retyped) == read_song(plain)
}

table NameWord | written: Str {
  plain        | "Verse"
  sharp        | "F#"
  number       | "#1"
  inside       | "a#b"
  doubled      | "##"
}

table Space | written: Str {
  plain     | " "
  double    | "  "
  tab       | "\t"
  no_break  | "\u{a0}"
}

type NameWords = List<NameWord> where it.size >= 1

test "a title or a name is kept whole, up to a # that stands alone" (
  words: NameWords,
  space: Space,
) {
  gap = space.written
  name = words.map(word => word.written).join(gap)
  comment = each("", "{gap}#", "{gap}#{gap}[a]#1, b: # c")
  value = "{each("", "{gap}")}{name}{comment}"
  heading = "[{name}]{each("{comment}", "#[a]")}"
  written = read_song("""
    title:{value}
    tempo: 60#1
    order:{value}
    order: last
    {heading}
    la(3)#1
    [last]
    rhythm:{value}
    lo
    """)
  expect written.title?.text == name.replace(gap, " ") and written.parts[0].heading?.text == name
  expect unfold.unfold(written).map(note => note.length.beats.top) == [3, 3]
}

expect complaint("[Verse # 1]") == "line 1: a heading such as [verse 1] needs a line to itself"

test "a setting or a heading inside a comment isn't read" {
  hidden = each("title: a", "order: a", "[a]", ": a")
  expect read_song("tempo: 60\n#{hidden}\ntitle#{hidden}") == read_song("tempo: 60\n\ntitle")
}

test "a setting can have a no-break space before its colon, as in French" {
  expect read_song("tempo\u{a0}: 90\nla") == read_song("tempo : 90\nla")
}

test "any word before a repeat sign is read the same, whether or not it starts the line" {
  name = each("title", "tempo", "order", "rhythm", "tune", "song")
  word = each(name, name.upper_ascii())
  line = "{word}{each(Space.all).written}{each(":|", ":|x3")}{each("", " said: la", "#softly")}"
  expect read_song("tempo: 60\n|: la\n{line}") == read_song("tempo: 60\n|: la\n| {line}")
}

test "a word that runs over a borrowed repeat sign is told of the sign" {
  rhythm = each("la |: la :|", "|: la :| la", "la _ |: _ la :|")
  expect complaint("tempo: 90\n[a]\n{rhythm}\n[b]\nrhythm: a\nba-by")
    == "line 6: the word that stops at \"ba\" has to end before the repeat sign in its rhythm"
}

test "a lone mark is refused if anything parts it from its word" {
  between = each("\n", "_", "_(2)", "|", "|:", ":|", ":|x3")
  (mark, words) = each(("?", "la {between} ?"), ("«", "la « {between} la"))
  line = if between == "\n" and mark == "?" { 3 } else { 2 }
  expect complaint("tempo: 90\n|: {words}")
    == "line {line}: \"{mark}\" has a syllable with no letters"
}

expect complaint("tempo: 90\nla « » la") == "line 2: \"«\" has a syllable with no letters"

test "a lone mark is refused inside an unfinished word" {
  rhythm = each("", "[a]\nla la\n[b]\nrhythm: a\n")
  begun = "tempo: 90\n{rhythm}{each("ba-", "ba--")} {each("", "_", "|", "\n", "\ntempo: 60\n")}"
  mark = each("?", "«")
  expect complaint("{begun} {mark} by")
    == "line {begun.count("\n") + 1}: \"{mark}\" has a syllable with no letters"
}

// Each syllable as it's sung, with its pitches.
fn tuned(text: Str) -> Text {
  lyrics = samples.notes(text).filter_map(note => note.lyric)
  lyrics
    .map(lyric => "{lyric.lettering.text}={lyric.pitches.map(share => "{share.pitch}").join("~")}")
    .join(" ")
}

test "a part's tunes add up, wherever they stand" {
  text = each(
    "tune: C D# E~F\nHush ba-by",
    "Hush ba-by\nTUNE\u{a0}:C D# E~F # softly: a lullaby",
    "tune: C\nHush ba-\ntune:\ntune: D#\nby\ntune: E~F",
    "tune: # to come\n[a]\ntune: C D# E~F\nHush ba-by",
  )
  expect tuned(text) == "Hush=C4 ba=D#4 by=E4~F4"
}

test "a repeat's pitches are written once, and rests and joined marks take none" {
  expect tuned("tune: C | D E\n_ |: « you » _ & :| | me ?")
    == "« you »=C4 &=D4 « you »=C4 &=D4 me ?=E4"
}

test "a rhythm lends its tune, even a borrowed one, unless the borrower has its own" {
  lenders = "[a]\ntune: C D~E\nla _ la\n[b]\nrhythm: a\nlo lo\n[c]\n"
  expect tuned("order: c\n{lenders}rhythm: b\ndo re") == "do=C4 re=D4~E4"

  own = each("tune: F~G A\nrhythm: b\ndo re", "rhythm: b\ndo re\ntune: F~G A")
  expect tuned("order: c, d, b\n{lenders}{own}\n[d]\nrhythm: c\nmi fa")
    == "do=F4~G4 re=A4 mi=F4~G4 fa=A4 lo=C4 lo=D4~E4"
}

expect tuned("[a]\ntune: C\nla\n[b]\nlo") == "la=C4 lo="

test "a wrong count is refused at the part's first tune" {
  (text, line, counts) = each(
    ("tune: C C~D G\nTwin-kle, twin-kle", 2, "3 pitches for 4 syllables"),
    ("|: la :|\ntune: C\ntune: C", 3, "2 pitches for 1 syllable"),
    ("tune:\nla", 2, "0 pitches for 1 syllable"),
    ("tune: C\n_", 2, "1 pitch for 0 syllables"),
    ("tune: C D\n[a]\nla la", 2, "2 pitches for 0 syllables"),
    ("[a]\ntune: C D\nla la\n[b]\nrhythm: a\ntune: E\nlo lo", 7, "1 pitch for 2 syllables"),
    ("order: a\n[a]\nla\n[b]\ntune: C D\nlo", 6, "2 pitches for 1 syllable"),
  )
  expect complaint("tempo: 90\n{text}") == "line {line}: the tune has {counts}"
}

test "a bad pitch is refused at its own line" {
  expect complaint("tempo: 60\ntune: C\ntune: H4\nHush now")
    == "line 3: \"H4\" isn't a pitch, which looks like G, F# or Bb3, in an octave from 2 to 6"
}

test "a ~ that can't be held is refused at its line" {
  over = "\"~\" can't hold a syllable over the"
  (rhythm, words, message) = each(
    (each("a b", "_ |: a b :|"), "\n~ la", "\"~\" has no syllable before it to hold"),
    (each("a b", "a b _", "|: a b :|"), "la ~\n~", "the rhythm has no note left for \"~\""),
    ("a b _ c d", "{each("la", "la-")} ~\n~ la", "{over} rest in its rhythm"),
    (each("a |: b :|", "|: a :| b"), "la\n~", "{over} repeat sign in its rhythm"),
    ("a b c", "{each("la", "la-")}\n~ ! la", "\"!\" goes before the \"~\""),
    ("a b c", "la\n« ~ la", "a \"~\" can't come between \"«\" and its word"),
  )
  expect complaint("tempo: 90\n[a]\n{rhythm}\n[b]\nrhythm: a\n{words}") == "line 7: {message}"
}

test "a ~ doesn't finish a word" {
  expect complaint("tempo: 90\n[a]\na b\n[b]\nrhythm: a\nba- ~")
    == "line 6: the word that stops at \"ba\" isn't finished"
  expect complaint("tempo: 90\n[a]\n|: a b :| c\n[b]\nrhythm: a\nba- ~ by")
    == "line 6: the word that stops at \"ba\" has to end before the repeat sign in its rhythm"
}
