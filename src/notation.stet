// Reads a song's file. README.md describes the notation.
import unicode
import ./draft { Draft }
import ./font { Lettering }
import ./fraction { Fraction }
import ./problem { Problem }
import ./song { Lyric, Mark, Note, Song }
import ./tokens { Mistake }

type Reader {
  source_line: Int = 0,
  title: Lettering? = none,
  tempo: Fraction? = none,
  draft: Draft = Draft(),
}

pub fn read_song(text: Str) -> Song {
  var reader = Reader {}
  for index, line in text.trim_prefix("\u{feff}").lines() {
    reader.source_line = index + 1
    reader.read_line(unicode.trim(line.cut('#').0)) catch Mistake(mistake) {
      fail Problem { source_line: index + 1, message: mistake.message }
    }
  }

  Song { title: reader.title, marks: reader.draft.finish() }
}

fn Reader.read_line(edit self, line: Str) {
  (key, value) = line.cut(':')
  match (key.lower_ascii()[..], value) {
    ("title", some(title)) => @title = tokens.letter(unicode.words(title).join(" "))
    ("tempo", some(tempo)) => @tempo = read_tempo(unicode.trim(tempo))
    else => @read_words(line)
  }
}

fn read_tempo(text: Str) -> Fraction {
  fraction.parse(text)
    else fail Mistake { message: "a tempo is the beats in a minute, as in \"tempo: 90\"" }
}

fn Reader.read_words(edit self, line: Str) {
  if line.is_empty() { return }
  tempo = @tempo else fail Mistake { message: "put a line such as \"tempo: 90\" before the words" }
  @draft.add_line(tokens.read_line(line), tempo, @source_line)
}
