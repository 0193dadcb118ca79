// The cue sheet, which says in plain text what happens when.
import ./timeline { Syllable }

pub fn sheet(syllables: [Syllable]) -> Text {
  var text = ""
  for syllable in syllables {
    text.add("{clock(syllable.start)} {syllable.lettering.text}\n")
  }

  text
}

fn clock(ms: Int) -> Text {
  "{ms / 60_000}:{(ms / 1000 % 60).zero_pad(2)}.{(ms % 1000).zero_pad(3)}"
}

expect clock(65_040) == "1:05.040"
