// Reads a song's file. README.md describes the notation.
import unicode
import ./font { Lettering }
import ./fraction { Fraction }
import ./problem { Problem }
import ./song { Lyric, Note }
import ./tokens { Mistake }

pub data Song { title: Lettering?, notes: List<Note> }

type Reader {
  source_line: Int = 0,
  title: Lettering? = none,
  tempo: Fraction? = none,
  notes: List<Note> = [],
}

pub fn read_song(text: Str) -> Song {
  var reader = Reader {}
  for index, line in text.trim_prefix("\u{feff}").lines() {
    reader.source_line = index + 1
    reader.read_line(unicode.trim(line.cut('#').0)) catch Mistake(mistake) {
      fail Problem { source_line: index + 1, message: mistake.message }
    }
  }

  Song { title: reader.title, notes: reader.notes }
}

fn Reader.read_line(edit self, line: Str) {
  (key, value) = line.cut(':')
  match (key.lower_ascii()[..], value) {
    ("title", some(title)) => @title = tokens.letter(unicode.words(title).join(" "))
    ("tempo", some(tempo)) => @tempo = read_tempo(unicode.trim(tempo))
    else => @read_words(line)
  }
}

fn read_tempo(text: Str) -> Fraction {
  fraction.parse(text)
    else fail Mistake { message: "a tempo is the beats in a minute, as in \"tempo: 90\"" }
}

fn Reader.read_words(edit self, line: Str) {
  for token in tokens.read_line(line) {
    match token {
      :syllable(lyric, beats) => @add_note(lyric, beats)
      :rest(beats) => @add_note(none, beats)
    }
  }
}

fn Reader.add_note(edit self, take lyric: Lyric?, beats: Fraction?) {
  tempo = @tempo else fail Mistake { message: "put a line such as \"tempo: 90\" before the words" }
  @notes.push(Note {
    lyric,
    beats: beats else Fraction { top: 1 },
    tempo,
    source_line: @source_line,
  })
}
