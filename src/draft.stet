// Builds a verse or a chorus from its tokens, and checks that its words and repeats are complete.
import ./fraction { Fraction }
import ./hold
import ./length { Length }
import ./problem { Mistake, Problem }
import ./song { Ending, Excerpt, Lyric, Mark, Note, Part, Share }
import ./tokens { Token }

pub type Draft {
  pub readonly marks: List<Mark> = [],
  labels: List<Excerpt> = [],
  open_repeats: List<Int> = [],  // the source line of each |: that's waiting for its :|
  pub readonly last_syllable: Size? = none,  // a position in marks
  tune: List<List<Share>> = [],  // the pitches of each syllable, from the part's own "tune:" lines
  tune_line: Int? = none,  // the first of those lines
}

const one_beat = Fraction { top: 1 }

pub fn Draft.new() -> Draft { Draft {} }

pub fn Draft.is_empty(self) -> Bool { @marks.is_empty() and @tune.is_empty() }

pub fn Draft.add_label(edit self, take label: Excerpt) { @labels.push(label) }

pub fn Draft.add_tune(edit self, take more: List<List<Share>>, source_line: Int) {
  if @tune_line is none { @tune_line = source_line }
  @tune.append(more)
}

// For a part that has its own rhythm.
pub fn Draft.add_token(edit self, token: Token, tempo: Fraction, source_line: Int) {
  @add_mark(as_typed(token, tempo, source_line), source_line)
}

fn as_typed(token: Token, tempo: Fraction, source_line: Int) -> Mark {
  match token {
    :syllable(lyric, beats) =>
      :note(Note { lyric, length: typed_length(beats, tempo), source_line })
    :hold => fail Mistake { message: "\"~\" only holds a syllable in a part with \"rhythm:\"" }
    :rest(beats) => :note(Note { lyric: none, length: typed_length(beats, tempo), source_line })
    :repeat_start => :repeat_start
    :repeat_end(times) => :repeat_end(times)
  }
}

fn typed_length(beats: Fraction?, tempo: Fraction) -> Length {
  Length { beats: beats else one_beat, tempo }
}

// `at` is the syllable's position in marks.
pub fn Draft.hold_syllable(edit self, at: Size, lent: Note, tempo: Fraction) {
  :note(note) = edit @marks[at] else panic("a syllable is a note")
  hold.extend(edit note, lent, tempo)
}

pub fn Draft.finish(self, take heading: Excerpt?) -> Part {
  if @is_empty() {
    fail Problem { source_line: heading?.source_line else 1, message: "this part is empty" }
  }

  @check_word_is_finished()
  if @open_repeats.last() is some(source_line) {
    fail Problem { source_line, message: "this repeat has no :| to end it" }
  }

  Part { heading, marks: @with_own_tune(), labels: @labels }
}

// The part's own tune replaces any that came with its rhythm.
fn Draft.with_own_tune(self) -> List<Mark> {
  source_line = @tune_line else return @marks
  syllables = @marks.count(mark => mark.is_sung())
  if @tune.size != syllables {
    pitches = @tune.size.with_noun("pitch", "pitches")
    message = "the tune has {pitches} for {syllables.with_noun("syllable", "syllables")}"
    fail Problem { source_line, message }
  }

  var marks = @marks, next = 0
  for edit mark in marks {
    if edit mark is :note(note) and edit note.lyric is some(lyric) {
      lyric.pitches = @tune[next]
      next += 1
    }
  }

  marks
}

pub fn Draft.add_mark(edit self, take mark: Mark, source_line: Int) {
  match mark {
    :note(_) => {
      if mark.is_sung() { @last_syllable = @marks.size }
      @marks.push(mark)
    }
    :repeat_start => {
      @open_repeats.push(source_line)
      @add_repeat_sign(:repeat_start)
    }
    :repeat_end(times) => {
      if @open_repeats.pop() is none {
        fail Problem { source_line, message: "this :| has no |: to go back to" }
      }

      if @marks.last() is some(:repeat_start) {
        fail Problem { source_line, message: "this repeat is empty" }
      }

      @add_repeat_sign(:repeat_end(times))
    }
  }
}

fn Draft.add_repeat_sign(edit self, take sign: Mark) {
  @check_word_is_finished()
  @set_ending(:repeat_sign)
  @marks.push(sign)
}

pub fn Draft.end_typed_line(edit self) { @set_ending(:typed_line) }

// Notes what follows the last syllable, unless its word goes on or something else came first.
fn Draft.set_ending(edit self, ending: Ending) {
  at = @last_syllable else return
  if edit @marks[at] is :note(note) and edit note.lyric is some(lyric) and lyric.ending == :word {
    lyric.ending = ending
  }
}

pub fn Draft.is_mid_word(self) -> Bool { @unfinished_word() is not none }

// The last syllable, if its word goes on.
pub fn Draft.unfinished_word(self) -> Excerpt? {
  :note(note) = @marks[try @last_syllable] else return none
  lyric = try note.lyric
  if lyric.ending != :mid_word { return none }
  Excerpt { text: lyric.lettering.text, source_line: note.source_line }
}

fn Draft.check_word_is_finished(self) {
  stop = @unfinished_word() else return
  message = "the word that stops at \"{stop.text}\" isn't finished"
  fail Problem { source_line: stop.source_line, message }
}
