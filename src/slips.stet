// Finds the likely slips in a song. Each may be meant, so it only brings a warning.
import ./problem { Problem }
import ./song { Excerpt, Song }

// They're in the file's order, once each, however often a line is sung.
pub fn find(song: Song) -> List<Problem> {
  // No part goes unsung without a warning at its heading.
  claim every position, part in song.parts {
    song.order.has(position) or any slip in result { slip.source_line == part.heading?.source_line }
  }

  sung = Set.of(song.order)
  var slips = List<Problem>()
  for position, part in song.parts {
    if sung.has(position) {
      slips.append(part.labels.map(sung_label))
    } else {
      heading = part.heading else panic("the reader refuses an order if a part has no heading")
      slips.push(unsung_part(heading))
    }
  }

  slips
}

fn sung_label(label: Excerpt) -> Problem {
  message = "\"{label.text}:\" isn't a setting, so it's sung"
  Problem { source_line: label.source_line, message }
}

fn unsung_part(heading: Excerpt) -> Problem {
  message = "[{heading.text}] isn't in the order, so it isn't sung"
  Problem { source_line: heading.source_line, message }
}
