// Describes a show in plain text: what happens when, and which lines are late.
import ./problem { Problem }
import ./show { Show }
import ./timeline { Syllable }

pub fn sheet(show: Show) -> Text {
  var text = "", page = 0
  for at, line in show.lines {
    showing = show.showings[at]
    if showing.row == 0 {
      page += 1
      text.add("page {page}\n")
    }

    sung = show.syllables_of(line)
    text.add("  {clock(showing.shown)} to {clock(showing.leaves)}  {words(sung)}\n")
    for syllable in sung { text.add(rows(syllable)) }
  }

  text
}

fn rows(syllable: Syllable) -> Text {
  if syllable.tones.is_empty() {
    return "    {clock(syllable.start)}  {syllable.lettering.text}\n"
  }

  var text = ""
  for at, tone in syllable.tones {
    sung = if at == 0 { syllable.lettering.text[..] } else { "~" }
    text.add("    {clock(tone.start)}  {sung}  {tone.pitch}\n")
  }

  text
}

pub fn warning(show: Show, late_line: Int) -> Problem {
  sung = show.syllables_of(show.lines[late_line])
  place = "\"{words(sung)}\" at {clock(sung[0].start)}"
  ahead = seconds(show.reading_time(late_line))
  message = "{place} is shown {ahead} ahead, not {seconds(show.lead)}"
  Problem { source_line: sung[0].source_line, message }
}

pub fn words(syllables: [Syllable]) -> Text {
  var text = ""
  for syllable in syllables {
    text.add(syllable.lettering.text)
    if syllable.ending != :mid_word { text.add(" ") }
  }

  text.trim_end()
}

fn clock(ms: Int) -> Text {
  "{ms / 60_000}:{(ms / 1000 % 60).zero_pad(2)}.{(ms % 1000).zero_pad(3)}"
}

fn seconds(ms: Int) -> Text { "{F64(ms) / 1000.0}s" }

expect clock(65_040) == "1:05.040"
