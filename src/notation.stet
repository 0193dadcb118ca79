// Reads a song's file. README.md describes the notation.
import unicode
import ./comments
import ./draft { Draft }
import ./font { Lettering }
import ./fraction { Fraction }
import ./problem { Mistake, Problem }
import ./rhythm { Rhythm }
import ./song { Excerpt, Part, Song }
import ./tokens
import ./tune

// Each is named as it's typed, before its colon.
type Setting = title | tempo | order | rhythm | tune

// A part's name, where it's written in a heading or in the order.
type Name {
  typed: Text,
  text: Text,  // with single spaces
  source_line: Int,
}

type Reader {
  source_line: Int = 0,
  title: Lettering? = none,
  tempo: Fraction? = none,
  order: List<Name> = [],
  parts: List<Part> = [],
  positions: Map<Text, Size> = Map(),  // of each finished part, by its name's key
  heading: Name? = none,
  draft: Draft = Draft(),
  rhythm: Rhythm? = none,  // if the draft borrows one
}

pub fn read_song(text: Str) -> Song {
  var reader = Reader {}
  for index, line in typed_lines(text.trim_prefix("\u{feff}")) {
    reader.source_line = index + 1
    reader.read_line(line) catch Mistake(mistake) { fail mistake.at(index + 1) }
  }

  reader.finish_part()
  Song { title: reader.title, parts: reader.parts, order: reader.sung_order() }
}

// Pasted text may end its lines in any of the ways that Unicode allows.
fn typed_lines(text: Str) -> List<Str> {
  text.lines().flat_map(
    line => unicode.split_where(
      line,
      c => c is '\r' | '\u{b}' | '\u{c}' | '\u{85}' | '\u{2028}' | '\u{2029}',
    )
  )
}

fn Reader.read_line(edit self, typed: Str) {
  if unicode.trim(typed).strip_prefix("[") is some(bracketed) {
    @read_heading(bracketed)
  } else if find_setting(typed) is some((setting, value)) {
    @read_setting(setting, value)
  } else {
    @read_words(comments.strip(typed))
  }
}

// `bracketed` is all that follows the [.
fn Reader.read_heading(edit self, bracketed: Str) {
  (name, after) = comments.strip_from_name(bracketed).cut(']')
  if after is not some(more) or comments.strip(more) != "" {
    fail Mistake { message: "a heading such as [verse 1] needs a line to itself" }
  }

  @start_part(@read_name(name))
}

// If the colon is in a comment, the key has a # in it, and so isn't a setting's name.
fn find_setting(line: Str) -> (Setting, Str)? {
  (key, some(value)) = cut_at_colon(line) else return none
  (try Setting.from_name(unicode.trim(key).lower_ascii()), value)
}

fn Reader.read_setting(edit self, setting: Setting, value: Str) {
  match setting {
    :title => @title = Lettering(single_spaced(comments.strip_from_name(value)))
    :tempo => @tempo = read_tempo(comments.strip(value))
    :order => for name in comments.strip_from_name(value).split(',') {
      @order.push(@read_name(name))
    }
    :rhythm => @borrow_rhythm(@read_name(comments.strip_from_name(value)))
    :tune => @draft.add_tune(tune.read_line(value), @source_line)
  }
}

fn Reader.borrow_rhythm(edit self, name: Name) {
  lender = @find_part(name, "above")
  if not @draft.marks.is_empty() or @rhythm is not none {
    fail Mistake { message: "\"rhythm:\" goes once, between a heading and its words" }
  }

  @rhythm = Rhythm(@parts[lender])
}

// Doesn't cut the line if its first colon belongs to a repeat sign, as in "tune :|".
fn cut_at_colon(line: Str) -> (Str, Str?) {
  (before, some(after)) = line.cut(':') else return (line, none)
  (_, spaces) = unicode.split_suffix_where(before, c => c.is_space())
  if not spaces.is_empty() and after.starts_with("|") { (line, none) } else { (before, after) }
}

fn single_spaced(text: Str) -> Text { unicode.words(text).join(" ") }

fn Reader.read_name(self, written: Str) -> Name {
  text = single_spaced(written)
  if text.is_empty() { fail Mistake { message: "a part's name is missing" } }
  Name { typed: written, text, source_line: @source_line }
}

fn Name.key(self) -> Text { unicode.name_key(@text) }

fn Reader.start_part(edit self, take heading: Name) {
  @finish_part()
  if @positions.has(heading.key()) {
    fail Mistake { message: "there's already a [{heading.text}]. To sing it again, use \"order:\"" }
  }

  @heading = heading
}

fn Reader.finish_part(edit self) {
  draft = replace(edit @draft, Draft())
  if @heading is none and draft.is_empty() { return }
  if @heading is some(heading) {
    @positions[heading.key()] = @parts.size

    // The lender is named above, so only a part with a heading can have borrowed a rhythm.
    if @rhythm.take() is some(borrowed) { borrowed.check_is_filled(heading.source_line) }
  }

  typed = @heading.map(name => Excerpt { text: name.typed, source_line: name.source_line })
  @parts.push(draft.finish(typed))
}

fn Reader.find_part(self, name: Name, place: Str) -> Size {
  @positions.get(name.key())
    else fail Problem { source_line: name.source_line, message: "there's no [{name.text}] {place}" }
}

fn Reader.sung_order(self) -> List<Size> {
  first = @order.first() else return List.filled_by(@parts.size, position => position)
  if @positions.size < @parts.size {
    message = "with an order, the song's first words need a heading, such as [verse 1]"
    fail Problem { source_line: first.source_line, message }
  }

  @order.map(name => @find_part(name, "in the song"))
}

fn read_tempo(text: Str) -> Fraction {
  fraction.parse(text)
    else fail Mistake { message: "a tempo is the beats in a minute, as in \"tempo: 90\"" }
}

fn Reader.read_words(edit self, line: Str) {
  if line.is_empty() { return }
  tempo = @tempo else fail Mistake { message: "put a line such as \"tempo: 90\" before the words" }
  for token in tokens.read_line(line, @draft.is_mid_word()) {
    if edit @rhythm is some(borrowed) {
      borrowed.fit(edit @draft, token, tempo, @source_line)
    } else {
      @draft.add_token(token, tempo, @source_line)
    }
  }

  @draft.end_typed_line()
  if find_label(line) is some(text) {
    @draft.add_label(Excerpt { text, source_line: @source_line })
  }
}

// Finds the "Chorus" of "Chorus: Hush now", which is one word of letters before the first colon.
fn find_label(line: Str) -> Str? {
  (before, some(_)) = cut_at_colon(line) else return none
  word = unicode.trim(before)
  if not word.is_empty() and unicode.graphemes(word).all(tokens.has_letter) { word } else { none }
}
