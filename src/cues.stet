// The cue sheet, which says in plain text what happens when.
import ./lines { Line }
import ./timeline { Syllable }

pub fn sheet(syllables: [Syllable], song_lines: [Line]) -> Text {
  var text = ""
  for line in song_lines {
    sung = syllables[line.first..line.end]
    text.add("{words(sung)}\n")
    for syllable in sung {
      text.add("  {clock(syllable.start)} {syllable.lettering.text}\n")
    }
  }

  text
}

pub fn words(syllables: [Syllable]) -> Text {
  var text = ""
  for syllable in syllables {
    text.add(syllable.lettering.text)
    if syllable.ending != :mid_word { text.add(" ") }
  }

  text.trim_end()
}

fn clock(ms: Int) -> Text {
  "{ms / 60_000}:{(ms / 1000 % 60).zero_pad(2)}.{(ms % 1000).zero_pad(3)}"
}

expect clock(65_040) == "1:05.040"
