// Finds the likely slips in a song. Each may be meant, so it only brings a warning.
import ./problem { Problem }
import ./song { Excerpt, Song }

// They're in the file's order, once each, however often a line is sung.
pub fn find(song: Song) -> List<Problem> {
  sung = Set.of(song.order)
  var slips = List<Problem>()
  for position, part in song.parts {
    if sung.has(position) { slips.append(part.labels.map(sung_label)) }
  }

  slips
}

fn sung_label(label: Excerpt) -> Problem {
  message = "\"{label.text}:\" isn't a setting, so it's sung"
  Problem { source_line: label.source_line, message }
}
