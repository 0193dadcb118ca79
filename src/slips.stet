// Finds the likely slips in a song. Each may be meant, so it only brings a warning.
import ./problem { Problem }
import ./song { Excerpt, Lyric, Part, Song }

spec fn has_sung_pitch(song: Song) -> Bool {
  any position, part in song.parts {
    song.order.has(position) and any mark in part.marks {
      mark is :note(note) and note.lyric is some(lyric) and lyric.pitches.size > 0
    }
  }
}

spec fn has_unpitched_syllable(part: Part) -> Bool {
  any mark in part.marks {
    mark is :note(note) and note.lyric is some(lyric) and lyric.pitches.size == 0
  }
}

// They're in the file's order, once each, however often a line is sung.
pub fn find(song: Song) -> List<Problem> {
  // No part goes unsung without a warning at its heading.
  claim every position, part in song.parts {
    song.order.has(position) or any slip in result { slip.source_line == part.heading?.source_line }
  }

  // Nor does the tune fall silent on a syllable without a warning at its part's heading.
  claim every position, part in song.parts {
    if song.order.has(position) and has_sung_pitch(song) and has_unpitched_syllable(part) {
      any slip in result { slip.source_line == (part.heading?.source_line else 1) }
    }
  }

  sung = Set.of(song.order)
  has_tune = sung.any(position => any_lyric(song.parts[position], is_pitched))
  var slips = List<Problem>()
  for position, part in song.parts {
    if sung.has(position) {
      if has_tune and any_lyric(part, lyric => not is_pitched(lyric)) {
        slips.push(silent_part(part.heading))
      }

      slips.append(part.labels.map(sung_label))
    } else {
      heading = part.heading else panic("the reader refuses an order if a part has no heading")
      slips.push(unsung_part(heading))
    }
  }

  slips
}

fn any_lyric(part: Part, is_wanted: fn(Lyric) -> Bool) -> Bool {
  part.marks.any(mark => mark is :note(note) and note.lyric is some(lyric) and is_wanted(lyric))
}

fn is_pitched(lyric: Lyric) -> Bool { not lyric.pitches.is_empty() }

fn silent_part(heading: Excerpt?) -> Problem {
  message = "this part has no tune, so it's silent"
  Problem { source_line: heading?.source_line else 1, message }
}

fn sung_label(label: Excerpt) -> Problem {
  message = "\"{label.text}:\" isn't a setting, so it's sung"
  Problem { source_line: label.source_line, message }
}

fn unsung_part(heading: Excerpt) -> Problem {
  message = "[{heading.text}] isn't in the order, so it isn't sung"
  Problem { source_line: heading.source_line, message }
}
