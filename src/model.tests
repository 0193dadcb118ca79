// Makes up songs, and works out when each syllable is sung, without any of the program's code.

pub table Length | written: Str | twelfths: Int {
  plain          | ""           | 12
  triplet        | "(1/3)"      | 4
  quick          | "(.25)"      | 3
  dotted         | "(1.5)"      | 18
  long           | "(4)"        | 48
}

pub table Tempo | per_minute: Int {
  steady        | 60
  slow          | 30
  awkward       | 70
  fast          | 240
}

// A syllable's length goes in place of its star, or else at its end.
pub table Word | syllables: Str {
  short        | "la"
  comma        | "hush,"
  colon        | "said:"
  stop         | "ba-by."
  long         | "twin-kl-ing"
  lone_colon   | "dit* :"
  lone_marks   | "« « dor-mez* ?! — »"
  ampersand    | "&"
  too_wide     | "WWWWWWWWWW-MMMMMMMMMM-WWWWWWWWWW"
}

pub table Repeat | sign: Str | times: Int {
  plain          | ":|"      | 2
  twice          | ":|x2"    | 2
  thrice         | ":|x3"    | 3
  four_times     | ":|x4"    | 4
}

// What one syllable is sung to. Each pitch is followed by its twelfths of the syllable.
pub table Slur | written: Str           | sung: Str {
  plain        | "a"                    | "A4 12"
  sharp        | "F#"                   | "F#4 12"
  low          | "bb2"                  | "Bb2 12"
  dotted       | "G(3)~A"               | "G4 9, A4 3"
  repeated     | "C#6~c#6~A"            | "C#6 4, C#6 4, A4 4"
  fractions    | "G(1/3)~F#(.5)~A(1/6)" | "G4 4, F#4 6, A4 2"
}

// Chooses one of the parts, by counting around them.
pub type Pick = Int where 0 <= it <= 5
pub type Order = List<Pick> where it.size <= 4

pub type Step =
  | word(Word, Length)
  | word_with_rests(Word, Length)
  | word_with_holds(Word, Length)
  | hold
  | rest(Length)
  | tempo(Tempo)
  | new_line
  | label(Length)
  | repeat_start
  | repeat_end(Repeat)
  | new_part
  | new_verse(rhythm: Pick)
  | tune(Slur)

// For a test in which each step is costly. One can add seconds of sound, all to be listened to.
pub type FewSteps = List<Step> where it.size <= 12

pub type LeadSeconds = Int where 0 <= it <= 7

pub data Tone { pitch: Text, start: Int, end: Int }

pub data Sung {
  text: Text,
  ends_word: Bool,
  starts_typed_line: Bool,
  runs_on: Bool,  // whether the next syllable is on its typed line, with no rest or sign between
  start: Int,
  end: Int,
  source_line: Int,
  tones: List<Tone>,
}

// Every length at every tempo is a whole number of these.
const ticks_per_ms = 1680

// A note with no text is a rest or a ~. `signs` counts the repeat signs before it in its part.
type Note {
  text: Text?,
  ends_word: Bool,
  twelfths: Int,
  tempo: Tempo,
  signs: Int,
  source_line: Int,
  label: Text? = none,  // its word, if that starts a line and has a colon after it
  slur: Slur? = none,
  is_hold: Bool = false,
}

fn Note.ticks(self) -> Int { 60_000 * ticks_per_ms * @twelfths / (12 * @tempo.per_minute) }

// A slur goes on through each ~ that has no pitch of its own.
fn Note.tones(self, start_ticks: Int, later: [Note]) -> List<Tone> {
  slur = @slur else return []
  end = later.find_where(note => not note.is_hold or note.slur is not none) else later.size
  ticks = @ticks() + later[..end].sum(note => note.ticks())
  var tones = List<Tone>(), now = 12 * start_ticks
  for share in slur.sung.split(',') {
    [pitch, twelfths] = share.words().list() else panic("a share has two words")
    start = now / (12 * ticks_per_ms)
    now += ticks * (twelfths.to_int() else panic("a bad number"))
    tones.push(Tone { pitch, start, end: now / (12 * ticks_per_ms) })
  }

  tones
}

// `notes` are as they're written, and `route` has their positions as they're sung.
type Part { notes: List<Note> = [], route: List<Int> = [], signs: Int = 0 }

pub type Score {
  pub readonly text: Text = "tempo: 60\n",
  tempo: Tempo = :steady,
  finished: List<Part> = [],
  heading_lines: Map<Int, Int> = Map(),  // by the part's position
  order: List<Int> = [],
  current: Part = Part {},
  repeat_starts: List<Int> = [],
  blanks: List<Int>? = none,  // in a verse, the borrowed notes that still need a syllable
  motif: List<Slur> = [],     // what the current part's own tune goes around, if it has one
}

// An empty order isn't written. The first part has a heading only if something may have to name it.
pub fn Score.new(steps: [Step], order: [Pick]) -> Score {
  var score = Score {}
  if not order.is_empty() or steps.any(step => step is :new_verse(_)) { score.add_heading() }
  score.follow(:word(:short, :plain))
  for step in steps { score.follow(step) }
  score.finish_part()

  if order.is_empty() {
    score.order = List.filled_by(score.finished.size, at => at)
  } else {
    score.order = order.map(pick => pick % score.finished.size)
    score.text.add("\norder: {score.order.map(at => "Part {at}").join(", ")}")
  }

  score
}

fn Score.follow(edit self, step: Step) {
  match step {
    :word(word, length) | :word_with_rests(word, length) | :word_with_holds(word, length) => {
      syllables = word.syllables.split('-').list()
      for at, syllable in syllables {
        @add_syllable(syllable, at + 1 == syllables.size, length)
        if step is :word_with_rests(_, _) { @follow(:rest(length)) }
        if step is :word_with_holds(_, _) { @hold() }
      }
    }
    :hold => @hold()
    :rest(_) | :repeat_start if @blanks is not none => {}  // A verse borrows these.
    :rest(length) => {
      @text.add(" _{length.written} ")
      @current.add(@note(none, false, length))
    }
    :tempo(tempo) => {
      @text.add("\ntempo: {tempo.per_minute}\n")
      @tempo = tempo
    }
    :new_line => @text.add("\n")
    :label(length) => {
      @follow(:new_line)
      @follow(:word(:colon, length))
    }
    :repeat_start => if @repeat_starts.size < 2 {
      @add_sign("|:")
      @repeat_starts.push(@current.route.size)
    }
    :repeat_end(repeat) => if @repeat_starts.pop() is some(start) {
      if start == @current.route.size { @follow(:word(:short, :plain)) }  // It can't be empty.
      @add_sign(repeat.sign)
      passage = copy @current.route[start..]
      for _ in 1..repeat.times { @current.route.extend(passage) }
    }
    :new_part => {
      @finish_part()
      @add_heading()
    }
    :new_verse(pick) => {
      @follow(:new_part)
      @borrow_rhythm(pick % @finished.size)
    }
    :tune(slur) => @motif.push(slur)
  }
}

fn Score.source_line(self) -> Int { @text.count("\n") + 1 }

fn Score.note(self, take text: Text?, ends_word: Bool, length: Length) -> Note {
  Note {
    text,
    ends_word,
    twelfths: length.twelfths,
    tempo: @tempo,
    signs: @current.signs,
    source_line: @source_line(),
  }
}

fn Part.add(edit self, take note: Note) {
  @route.push(@notes.size)
  @notes.push(note)
}

fn Part.starts_typed_line(self, at: Int) -> Bool {
  before = @notes[..at].last_where(note => note.text is not none) else return true
  before.ends_word and before.source_line != @notes[at].source_line
}

fn Part.runs_on(self, at: Int) -> Bool {
  next = @notes[at + 1..].first_where(note => not note.is_hold) else return false
  next.text is not none
    and next.signs == @notes[at].signs
    and next.source_line == @notes[at].source_line
}

fn Score.add_heading(edit self) {
  @follow(:new_line)
  @heading_lines[@finished.size] = @source_line()
  @text.add("[part {@finished.size}]\n")
}

fn Score.add_sign(edit self, sign: Str) {
  @text.add("{sign} ")
  @current.signs += 1
}

fn Score.write_syllable(
  edit self,
  syllable: Str,
  ends_word: Bool,
  length: Length,
  written: Str,
) -> Note {
  (before, after) = syllable.cut('*')
  typed = before + written + (after else "")
  var note = @note(syllable.replace("*", ""), ends_word, length)
  if @text.ends_with("\n") and typed.cut(':') is (word, some(_)) and not word.has('(') {
    note.label = word.trim()
  }

  @text.add(typed + if ends_word { " " } else { "-" })
  note
}

fn Score.add_syllable(edit self, syllable: Str, ends_word: Bool, length: Length) {
  if @blanks is none {
    note = @write_syllable(syllable, ends_word, length, length.written)
    @current.add(note)
  } else {
    @fill_blank(syllable, ends_word, length)
  }
}

// A verse starts as a copy of the part whose rhythm it has, and its syllables replace that part's.
fn Score.borrow_rhythm(edit self, source: Int) {
  if @finished[source].notes.all(note => note.text is none) { return }  // It has no room for words.
  @text.add("rhythm: part {source}\n")
  @current = @finished[source]
  @blanks =
    List.filled_by(@current.notes.size, at => at).filter(at => @current.notes[at].text is not none)
}

// Cuts a word short at a repeat sign, and leaves out what the rhythm has no room for.
fn Score.fill_blank(edit self, syllable: Str, ends_word: Bool, length: Length) {
  edit blanks = @blanks else return
  if blanks.is_empty() { return }
  at = blanks.remove(0)
  next = blanks.first() else @current.notes.size
  borrowed = @current.notes[at]
  is_cut_short = @current.notes.get(next)?.signs != borrowed.signs

  // A length for a note that was held covers all of its ~. It's always double what was lent, so
  // that each pitch still lasts a whole number of ticks.
  later = @current.notes[at + 1..]
  end = at + 1 + (later.find_where(note => not note.is_hold) else later.size)
  var written: Text = length.written
  if length != :plain and end > at + 1 {
    for edit note in @current.notes[at..end] { note.twelfths *= 2 }
    written = "({@current.notes[at..end].sum(note => note.twelfths)}/12)"
  } else if length != :plain {
    @current.notes[at].twelfths = length.twelfths
  }

  typed = @write_syllable(syllable, ends_word or is_cut_short, length, written)

  edit notes = @current.notes
  notes[at] = Note {
    ..typed,
    twelfths: notes[at].twelfths,
    signs: borrowed.signs,
    slur: borrowed.slur,
  }

  // A borrowed rest has the tempo of the syllable before it, or else of the verse's first.
  first = if notes[..at].all(note => note.text is none) { 0 } else { at }
  for edit note in notes[first..next] { note.tempo = @tempo }
}

// Types a ~ if the next blank comes straight after a syllable, and its word can still be finished.
fn Score.hold(edit self) {
  edit blanks = @blanks else return
  at = blanks.first() else return
  edit notes = @current.notes
  next = blanks.get(1) else notes.size
  held = notes[..at].last_where(note => not note.is_hold) else return
  if held.text is none or held.signs != notes[at].signs { return }
  if not held.ends_word and notes.get(next)?.signs != held.signs { return }

  _ = blanks.remove(0)
  @text.add(" ~ ")
  notes[at] = Note { ..notes[at], text: none, label: none, is_hold: true }
  for edit note in notes[at..next] { note.tempo = @tempo }
}

// Closes what's open, and adds the words that the part can't do without.
fn Score.finish_part(edit self) {
  while not @repeat_starts.is_empty() { @follow(:repeat_end(:plain)) }
  while @blanks?.first() is not none { @fill_blank("lo", true, :plain) }
  if @current.notes.is_empty() { @follow(:word(:short, :quick)) }
  if not @motif.is_empty() { @write_tune() }
  @finished.push(replace(edit @current, Part {}))
  @blanks = none
  @motif = []
}

// Writes five syllables' pitches to a line.
fn Score.write_tune(edit self) {
  var written = 0
  for edit note in @current.notes {
    if note.is_hold { note.slur = none }
    if note.text is none { continue }
    slur = @motif[written % @motif.size]
    note.slur = slur
    @text.add("{if written % 5 == 0 { "\ntune:" } else { "|" }} {slur.written} ")
    written += 1
  }
}

pub fn Score.sung(self, intro: Int) -> List<Sung> {
  var sung = List<Sung>(), now = intro * ticks_per_ms
  for position in @order {
    for at in @finished[position].route {
      note = @finished[position].notes[at]
      start = now / ticks_per_ms
      tones = note.tones(now, @finished[position].notes[at + 1..])
      now += note.ticks()
      end = now / ticks_per_ms
      if note.is_hold {
        edit held = sung.last() else panic("a ~ follows a syllable")
        held.end = end
        held.tones.append(tones)
      } else if note.text is some(text) {
        sung.push(Sung {
          text,
          ends_word: note.ends_word,
          starts_typed_line: @finished[position].starts_typed_line(at),
          runs_on: @finished[position].runs_on(at),
          start,
          end,
          source_line: note.source_line,
          tones,
        })
      }
    }
  }

  sung
}

// What the librarian should be told of what she typed, from the top of the file down.
pub fn Score.warnings(self) -> List<Text> {
  has_tune = @sung(intro: 0).any(syllable => not syllable.tones.is_empty())
  var warnings = List<Text>()
  for position, part in @finished {
    if not @order.has(position) {
      line = @heading_lines.get(position) else panic("with an order, every part has a heading")
      warnings.push("line {line}: [part {position}] isn't in the order, so it isn't sung")
      continue
    }

    if has_tune and part.notes.any(note => note.text is not none and note.slur is none) {
      line = @heading_lines.get(position) else 1
      warnings.push("line {line}: this part has no tune, so it's silent")
    }

    for note in part.notes {
      label = note.label else continue
      warnings.push("line {note.source_line}: \"{label}:\" isn't a setting, so it's sung")
    }
  }

  warnings
}
