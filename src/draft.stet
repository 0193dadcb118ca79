// Builds a verse or a chorus from its tokens, and checks that its words and repeats are complete.
import ./fraction { Fraction }
import ./hold
import ./problem { Mistake, Problem }
import ./song { Ending, Excerpt, Lyric, Mark, Note, Part, Share }
import ./tokens { Token }

pub type Draft {
  marks: List<Mark> = [],
  labels: List<Excerpt> = [],
  open_repeats: List<Int> = [],  // the source line of each |: that's waiting for its :|
  last_syllable: Size? = none,   // a position in marks
  rhythm: List<Mark>? = none,    // what's left of a borrowed rhythm, with the next mark last
  tune: List<List<Share>> = [],  // the pitches of each syllable, from the part's own "tune:" lines
  tune_line: Int? = none,        // the first of those lines
}

const one_beat = Fraction { top: 1 }

pub fn Draft.new() -> Draft { Draft {} }

pub fn Draft.is_empty(self) -> Bool { @marks.is_empty() and @rhythm is none and @tune.is_empty() }

pub fn Draft.borrow_rhythm(edit self, part: Part) {
  if not @marks.is_empty() or @rhythm is not none {
    fail Mistake { message: "\"rhythm:\" goes once, between a heading and its words" }
  }

  @rhythm = part.marks.reversed()
}

pub fn Draft.add_label(edit self, take label: Excerpt) { @labels.push(label) }

pub fn Draft.add_tune(edit self, take more: List<List<Share>>, source_line: Int) {
  if @tune_line is none { @tune_line = source_line }
  @tune.append(more)
}

pub fn Draft.add_line(edit self, line: [Token], tempo: Fraction, source_line: Int) {
  for token in line {
    if @rhythm is none {
      @add_mark(as_typed(token, tempo, source_line), source_line)
    } else {
      @fit(token, tempo, source_line)
    }
  }

  @set_ending(:typed_line)
}

fn as_typed(token: Token, tempo: Fraction, source_line: Int) -> Mark {
  match token {
    :syllable(lyric, beats) => :note(Note { lyric, beats: beats else one_beat, tempo, source_line })
    :hold => fail Mistake { message: "\"~\" only holds a syllable in a part with \"rhythm:\"" }
    :rest(beats) => :note(Note { lyric: none, beats: beats else one_beat, tempo, source_line })
    :repeat_start => :repeat_start
    :repeat_end(times) => :repeat_end(times)
  }
}

// Gives a syllable or a ~ the length and the pitches of the rhythm's next sung note, and the rests
// and signs around that.
fn Draft.fit(edit self, token: Token, tempo: Fraction, source_line: Int) {
  match token {
    :syllable(lyric, own_beats) => {
      @borrow_rests_and_signs(tempo, source_line)
      lent = @next_note_for(lyric.lettering.text)
      @add_mark(:note(hold.borrow_note(lent, lyric, own_beats, tempo, source_line)), source_line)
    }
    :hold => @hold_syllable(tempo)
    :rest(_) | :repeat_start | :repeat_end(_) => fail Mistake {
      message: "this part's rests and repeats come with its rhythm, so leave them out",
    }
  }

  @borrow_rests_and_signs(tempo, source_line)
}

// Adds all that comes before the rhythm's next sung note.
fn Draft.borrow_rests_and_signs(edit self, tempo: Fraction, source_line: Int) {
  while @next_unsung_mark() is some(mark) {
    if mark is :note(rest) {
      @add_mark(:note(Note { ..rest, tempo, source_line }), source_line)
    } else if @unfinished_word() is some(stop) {
      word = "the word that stops at \"{stop.text}\""
      fail Mistake { message: "{word} has to end before the repeat sign in its rhythm" }
    } else {
      @add_mark(mark, source_line)
    }
  }
}

fn Draft.next_unsung_mark(edit self) -> Mark? {
  edit rhythm = @rhythm else return none
  if is_sung(try rhythm.last()) { none } else { rhythm.pop() }
}

fn Draft.next_note_for(edit self, typed: Str) -> Note {
  if edit @rhythm is some(rhythm) and rhythm.pop() is some(:note(lent)) { return lent }
  fail Mistake { message: "the rhythm has no note left for \"{typed}\"" }
}

fn Draft.hold_syllable(edit self, tempo: Fraction) {
  // A ~ gives the dot nothing more to land on, and the screen nothing more to show.
  claim @marks.size == (old @marks).size
  claim if succeeds {
    every position, mark in @marks {
      mark == (old @marks)[position]
        or (mark is :note(longer)
          and (old @marks)[position] is :note(shorter)
          and hold.is_same_syllable(longer, shorter))
    }
  }

  at = @last_syllable else fail Mistake { message: "\"~\" has no syllable before it to hold" }
  lent = @next_note_for("~")
  if @marks.get(at + 1) is some(between) {
    obstacle = if between is :note(_) { "rest" } else { "repeat sign" }
    fail Mistake { message: "\"~\" can't hold a syllable over the {obstacle} in its rhythm" }
  }

  :note(note) = edit @marks[at] else panic("a syllable is a note")
  hold.extend(edit note, lent, tempo)
}

fn is_sung(mark: Mark) -> Bool { mark is :note(note) and note.lyric is not none }

pub fn Draft.finish(self, take heading: Excerpt?) -> Part {
  heading_line = heading?.source_line else 1
  if @rhythm is some(rhythm) and rhythm.any(is_sung) {
    missing = rhythm.count(is_sung).with_noun("more syllable", "more syllables")
    fail Problem { source_line: heading_line, message: "this part's rhythm needs {missing}" }
  }

  if @marks.is_empty() and @tune.is_empty() {
    fail Problem { source_line: heading_line, message: "this part is empty" }
  }

  @check_word_is_finished()
  if @open_repeats.last() is some(source_line) {
    fail Problem { source_line, message: "this repeat has no :| to end it" }
  }

  Part { heading, marks: @with_own_tune(), labels: @labels }
}

// The part's own tune replaces any that came with its rhythm.
fn Draft.with_own_tune(self) -> List<Mark> {
  source_line = @tune_line else return @marks
  syllables = @marks.count(is_sung)
  if @tune.size != syllables {
    pitches = @tune.size.with_noun("pitch", "pitches")
    message = "the tune has {pitches} for {syllables.with_noun("syllable", "syllables")}"
    fail Problem { source_line, message }
  }

  var marks = @marks, next = 0
  for edit mark in marks {
    if edit mark is :note(note) and edit note.lyric is some(lyric) {
      lyric.pitches = @tune[next]
      next += 1
    }
  }

  marks
}

fn Draft.add_mark(edit self, take mark: Mark, source_line: Int) {
  match mark {
    :note(_) => {
      if is_sung(mark) { @last_syllable = @marks.size }
      @marks.push(mark)
    }
    :repeat_start => {
      @open_repeats.push(source_line)
      @add_repeat_sign(:repeat_start)
    }
    :repeat_end(times) => {
      if @open_repeats.pop() is none {
        fail Problem { source_line, message: "this :| has no |: to go back to" }
      }

      if @marks.last() is some(:repeat_start) {
        fail Problem { source_line, message: "this repeat is empty" }
      }

      @add_repeat_sign(:repeat_end(times))
    }
  }
}

fn Draft.add_repeat_sign(edit self, take sign: Mark) {
  @check_word_is_finished()
  @set_ending(:repeat_sign)
  @marks.push(sign)
}

// Notes what follows the last syllable, unless its word goes on or something else came first.
fn Draft.set_ending(edit self, ending: Ending) {
  at = @last_syllable else return
  if edit @marks[at] is :note(note) and edit note.lyric is some(lyric) and lyric.ending == :word {
    lyric.ending = ending
  }
}

pub fn Draft.is_mid_word(self) -> Bool { @unfinished_word() is not none }

// The last syllable, if its word goes on.
fn Draft.unfinished_word(self) -> Excerpt? {
  :note(note) = @marks[try @last_syllable] else return none
  lyric = try note.lyric
  if lyric.ending != :mid_word { return none }
  Excerpt { text: lyric.lettering.text, source_line: note.source_line }
}

fn Draft.check_word_is_finished(self) {
  stop = @unfinished_word() else return
  message = "the word that stops at \"{stop.text}\" isn't finished"
  fail Problem { source_line: stop.source_line, message }
}
