// Fits a part's words to the rhythm that it borrows from another.
import ./draft { Draft }
import ./fraction { Fraction }
import ./hold
import ./length { Length }
import ./problem { Mistake, Problem }
import ./song { Lyric, Mark, Note, Part }
import ./tokens { Token }

// The lender's marks that haven't been used yet, with the next one last.
pub type Rhythm { unused: List<Mark> }

pub fn Rhythm.new(lender: Part) -> Rhythm { Rhythm { unused: lender.marks.reversed() } }

// Gives a syllable or a ~ the length and the pitches of the next sung note, and adds it to the
// draft with the rests and signs around that.
pub fn Rhythm.fit(edit self, edit draft: Draft, token: Token, tempo: Fraction, source_line: Int) {
  match token {
    :syllable(lyric, own_beats) => {
      @lend_rests_and_signs(edit draft, tempo, source_line)
      lent = @next_note_for(lyric.lettering.text)
      note = sung_to(lent, lyric, own_beats, tempo, source_line)
      draft.add_mark(:note(note), source_line)
    }
    :hold => @hold_syllable(edit draft, tempo)
    :rest(_) | :repeat_start | :repeat_end(_) => fail Mistake {
      message: "this part's rests and repeats come with its rhythm, so leave them out",
    }
  }

  @lend_rests_and_signs(edit draft, tempo, source_line)
}

// A note that was held is lent whole, so `own_beats` replaces its hold too.
fn sung_to(
  lent: Note,
  lyric: Lyric,
  own_beats: Fraction?,
  tempo: Fraction,
  source_line: Int,
) -> Note {
  pitches = if lent.length.hold is none {
    copy lent.pitches()
  } else {
    hold.lent_pitches(lent, tempo)
  }

  length = if own_beats is some(beats) {
    Length { beats, tempo }
  } else {
    lent.length.lent_at(tempo)
  }

  Note { lyric: Lyric { ..lyric, pitches }, length, source_line }
}

// Adds all that comes before the next sung note.
fn Rhythm.lend_rests_and_signs(edit self, edit draft: Draft, tempo: Fraction, source_line: Int) {
  while @next_unsung_mark() is some(mark) {
    if mark is :note(rest) {
      length = rest.length.lent_at(tempo)
      draft.add_mark(:note(Note { lyric: none, length, source_line }), source_line)
    } else if draft.unfinished_word() is some(stop) {
      word = "the word that stops at \"{stop.text}\""
      fail Mistake { message: "{word} has to end before the repeat sign in its rhythm" }
    } else {
      draft.add_mark(mark, source_line)
    }
  }
}

fn Rhythm.next_unsung_mark(edit self) -> Mark? {
  if (try @unused.last()).is_sung() { none } else { @unused.pop() }
}

fn Rhythm.next_note_for(edit self, typed: Str) -> Note {
  if @unused.pop() is some(:note(lent)) { return lent }
  fail Mistake { message: "the rhythm has no note left for \"{typed}\"" }
}

fn Rhythm.hold_syllable(edit self, edit draft: Draft, tempo: Fraction) {
  // A ~ gives the dot nothing more to land on, and the screen nothing more to show.
  claim draft.marks.size == (old draft).marks.size
  claim if succeeds {
    every position, mark in draft.marks {
      mark == (old draft).marks[position]
        or (mark is :note(longer)
          and (old draft).marks[position] is :note(shorter)
          and hold.is_same_syllable(longer, shorter))
    }
  }

  at = draft.last_syllable else fail Mistake { message: "\"~\" has no syllable before it to hold" }
  lent = @next_note_for("~")
  if draft.marks.get(at + 1) is some(between) {
    obstacle = if between is :note(_) { "rest" } else { "repeat sign" }
    fail Mistake { message: "\"~\" can't hold a syllable over the {obstacle} in its rhythm" }
  }

  draft.hold_syllable(at, lent, tempo)
}

pub fn Rhythm.check_is_filled(self, heading_line: Int) {
  missing = @unused.count(mark => mark.is_sung())
  if missing == 0 { return }
  syllables = missing.with_noun("more syllable", "more syllables")
  fail Problem { source_line: heading_line, message: "this part's rhythm needs {syllables}" }
}
