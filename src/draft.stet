// Builds a run of music from its tokens, and checks that its words and repeats are complete.
import ./fraction { Fraction }
import ./problem { Problem }
import ./song { Lyric, Mark, Note }
import ./tokens { Token }

pub type Draft {
  marks: List<Mark> = [],
  open_repeats: List<Int> = [],  // the source line of each |: that's waiting for its :|
  last_syllable: Size? = none,   // a position in marks
}

const one_beat = Fraction { top: 1 }

pub fn Draft.new() -> Draft { Draft {} }

pub fn Draft.add_line(edit self, line: [Token], tempo: Fraction, source_line: Int) {
  for token in line { @add_token(token, tempo, source_line) }
  @end_typed_line()
}

pub fn Draft.finish(self) -> List<Mark> {
  @check_word_is_finished()
  if @open_repeats.last() is some(source_line) {
    fail Problem { source_line, message: "this repeat has no :| to end it" }
  }

  @marks
}

fn Draft.add_token(edit self, token: Token, tempo: Fraction, source_line: Int) {
  match token {
    :syllable(lyric, beats) => {
      @last_syllable = @marks.size
      @marks.push(:note(Note { lyric, beats: beats else one_beat, tempo, source_line }))
    }
    :rest(beats) => {
      @marks.push(:note(Note { lyric: none, beats: beats else one_beat, tempo, source_line }))
    }
    :repeat_start => {
      @open_repeats.push(source_line)
      @add_repeat_sign(:repeat_start)
    }
    :repeat_end(times) => {
      if @open_repeats.pop() is none {
        fail Problem { source_line, message: "this :| has no |: to go back to" }
      }

      if @marks.last() is some(:repeat_start) {
        fail Problem { source_line, message: "this repeat is empty" }
      }

      @add_repeat_sign(:repeat_end(times))
    }
  }
}

// A repeat sign marks a phrase as clearly as the end of a typed line does.
fn Draft.add_repeat_sign(edit self, take sign: Mark) {
  @check_word_is_finished()
  @end_typed_line()
  @marks.push(sign)
}

fn Draft.end_typed_line(edit self) {
  at = @last_syllable else return
  if edit @marks[at] is :note(note) and edit note.lyric is some(lyric) and lyric.ending == :word {
    lyric.ending = :typed_line
  }
}

fn Draft.check_word_is_finished(self) {
  at = @last_syllable else return
  if @marks[at] is :note(note) and note.lyric is some(lyric) and lyric.ending == :mid_word {
    message = "the word that stops at \"{lyric.lettering.text}\" isn't finished"
    fail Problem { source_line: note.source_line, message }
  }
}
