// Makes up songs, and works out when each syllable is sung, without any of the program's code.

pub table Length | written: Str | twelfths: Int {
  plain          | ""           | 12
  triplet        | "(1/3)"      | 4
  quick          | "(.25)"      | 3
  dotted         | "(1.5)"      | 18
  long           | "(4)"        | 48
}

pub table Tempo | per_minute: Int {
  steady        | 60
  slow          | 30
  awkward       | 70
  fast          | 240
}

pub table Word | syllables: Str {
  short        | "la"
  comma        | "hush,"
  stop         | "ba-by."
  long         | "twin-kl-ing"
  too_wide     | "WWWWWWWWWW-MMMMMMMMMM-WWWWWWWWWW"
}

pub type Step =
  | word(Word, Length)
  | word_with_rests(Word, Length)
  | rest(Length)
  | tempo(Tempo)
  | new_line
  | repeat_start
  | repeat_end
  | new_part

pub data Sung { text: Text, ends_word: Bool, start: Int, end: Int }

// Every length at every tempo is a whole number of these.
const ticks_per_ms = 1680

type Note { text: Text?, ends_word: Bool, ticks: Int }

pub type Score {
  pub readonly text: Text = "tempo: 60\n",
  tempo: Tempo = :steady,
  notes: List<Note> = [],
  repeat_starts: List<Int> = [],
}

// A word follows each heading and repeat sign, since neither may be empty.
pub fn Score.new(steps: [Step]) -> Score {
  var score = Score {}
  score.follow(:word(:short, :plain))
  for step in steps { score.follow(step) }
  score.close_repeats()
  score
}

fn Score.follow(edit self, step: Step) {
  match step {
    :word(word, length) | :word_with_rests(word, length) => {
      syllables = word.syllables.split('-').list()
      for at, syllable in syllables {
        ends_word = at + 1 == syllables.size
        @text.add(syllable + length.written + if ends_word { " " } else { "-" })
        @notes.push(Note { text: syllable, ends_word, ticks: @ticks(length) })
        if step is :word_with_rests(_, _) { @follow(:rest(length)) }
      }
    }
    :rest(length) => {
      @text.add(" _{length.written} ")
      @notes.push(Note { text: none, ends_word: false, ticks: @ticks(length) })
    }
    :tempo(tempo) => {
      @text.add("\ntempo: {tempo.per_minute}\n")
      @tempo = tempo
    }
    :new_line => @text.add("\n")
    :repeat_start => if @repeat_starts.size < 2 {
      @text.add("|: ")
      @repeat_starts.push(@notes.size)
      @follow(:word(:short, :plain))
    }
    :repeat_end => if @repeat_starts.pop() is some(start) {
      @text.add(":| ")
      @notes.append(copy @notes[start..])
    }
    :new_part => {
      @close_repeats()
      @text.add("\n[part {@notes.size}]\n")
      @follow(:word(:short, :quick))
    }
  }
}

fn Score.close_repeats(edit self) {
  while not @repeat_starts.is_empty() { @follow(:repeat_end) }
}

fn Score.ticks(self, length: Length) -> Int {
  60_000 * ticks_per_ms * length.twelfths / (12 * @tempo.per_minute)
}

pub fn Score.sung(self, intro: Int) -> List<Sung> {
  var sung = List<Sung>(), now = intro * ticks_per_ms
  for note in @notes {
    start = now / ticks_per_ms
    now += note.ticks
    if note.text is some(text) {
      sung.push(Sung { text, ends_word: note.ends_word, start, end: now / ticks_per_ms })
    }
  }

  sung
}
