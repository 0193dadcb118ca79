// The plan of the whole animation, which the SVG and the cue sheet are both written from.
import ./countdown { Countdown }
import ./crowding { Room }
import ./dot { Hop }
import ./lines { Line }
import ./pages { Showing, Span }
import ./phrasing
import ./screen { Rows }
import ./song { Note }
import ./timeline { Syllable }

// `lead` is how long before it's sung each line is due. There's a showing for each line.
pub type Show {
  pub readonly rows: Rows,
  pub readonly lead: Size,
  pub readonly syllables: List<Syllable>,
  pub readonly lines: List<Line>,
  pub readonly showings: List<Showing>,
  pub readonly hops: List<Hop>,
  pub readonly countdowns: List<Countdown>,
}
  // The syllables are sung in turn. The pitches of each start and end as it does.
  claim timeline.in_order(@syllables)
  claim every syllable in @syllables { timeline.is_filled(syllable) }

  // The lines hold every syllable. No break is inside a word, or parts an opening word from the
  // next, and a new part or a long pause starts a new line.
  claim lines.covers(@lines, @syllables.size) and @showings.size == @lines.size
  claim every line in @lines { lines.can_break_before(@syllables, line.end) }
  claim every line in @lines {
    not lines.strands_word(@syllables, line.end, screen.line_width(@rows))
  }
  claim every line in @lines { lines.is_sung_in_one_go(@syllables, line.first, line.end) }

  // Each line has one of the screen's rows, and its fades run forward. Nobody has to sing a
  // syllable that they can't see, and no line is drawn over another.
  claim every showing in @showings {
    showing.row < @rows and 0 <= showing.appears <= showing.shown and showing.leaves <= showing.gone
  }
  claim every at, line in @lines {
    every sung in line.first..line.end {
      @showings[at].shown <= @syllables[sung].start and @syllables[sung].end <= @showings[at].leaves
    }
  }
  claim every j, later in @showings {
    every earlier in @showings[..j] { earlier.row != later.row or earlier.gone <= later.appears }
  }
  claim pages.are_replaced_in_turn(@showings)

  // A line is late only while it waits for the line that's a whole screenful before it, and never
  // for want of a row that two short lines could have spared.
  claim every at, line in @lines {
    @showings[at].shown + @lead <= @syllables[line.first].start
      or (at >= @rows and @showings[at].shown <= @syllables[@lines[at - @rows].end - 1].end)
  }
  claim every at, line in @lines {
    @showings[at].shown + @lead <= @syllables[line.first].start
      or lines.are_packed(@syllables, @lines, at - @rows, at, screen.line_width(@rows))
  }

  // The dot lands on every syllable, and vanishes only when it has to. It has left each syllable by
  // the time that another line starts to appear in its row.
  claim dot.follows(@hops, @syllables)
  claim dot.vanishes_when_due(@hops, @syllables, @lines, @showings)
  claim every j, later in @showings {
    every at, line in @lines[..j] {
      @showings[at].row != later.row
        or every sung in line.first..line.end { dot.has_left(@hops, sung, later.appears) }
    }
  }

  // The singers are counted in during silence, and each count has time for its sound.
  claim countdown.counts_in(@countdowns, @syllables)
  claim countdown.keep_to_silence(@countdowns, @syllables)
  claim every count_in in @countdowns { count_in.step >= 400 }

pub fn plan(notes: [Note], rows: Rows, lead: Size) -> Show {
  claim succeeds == timeline.can_be_timed(notes)
  claim if succeeds { result.rows == rows and result.lead == lead }

  // The first note comes five seconds in, or after the lead if that's longer.
  claim if succeeds {
    timeline.keeps_time(result.syllables, notes, max(lead, 5000))
  }

  syllables = timeline.time_notes(notes, intro: first_note_time(lead))
  max_width = screen.line_width(rows)
  phrases = lines.break_lines(syllables, max_width)
  song_lines = crowding.join_where_hurried(syllables, phrases, Room { max_width, rows, lead })
  showings = pages.schedule(spans_of(syllables, song_lines), rows, lead)
  hops = dot.hops(syllables, song_lines, showings)
  countdowns = countdown.countdowns(syllables)
  Show { rows, lead, syllables, lines: song_lines, showings, hops, countdowns }
}

// The song waits for as long as any page is shown ahead, so that the first one is up from 0:00.
// That's also a long pause, so the first note gets a countdown.
fn first_note_time(lead: Size) -> Size { pages.notice(lead) }

fn spans_of(syllables: [Syllable], song_lines: [Line]) -> List<Span> {
  proved require timeline.in_order(syllables) and lines.covers(song_lines, syllables.size)
  claim pages.in_order(result) and result.size == song_lines.size
  claim every at, line in song_lines {
    result[at].start == syllables[line.first].start
      and result[at].end == syllables[line.end - 1].end
  }

  song_lines.map(line => {
    last = syllables[line.end - 1]
    ends_stanza = line.end == syllables.size or phrasing.ends_stanza(last, syllables[line.end])
    Span { start: syllables[line.first].start, end: last.end, ends_stanza }
  })
}

pub fn Show.syllables_of(self, line: Line) -> [Syllable] { @syllables[line.first..line.end] }

// How long the line at this position is fully visible before it's sung.
pub fn Show.reading_time(self, at: Int) -> Int {
  @syllables[@lines[at].first].start - @showings[at].shown
}

// The positions of the lines that can't be shown early enough.
pub fn Show.late_lines(self) -> List<Int> {
  claim every at, line in @lines {
    result.has(at) == (@showings[at].shown + @lead > @syllables[line.first].start)
  }

  claim every at in result { 0 <= at < @lines.size }
  claim every i in 1..result.size { result[i - 1] < result[i] }

  var late = List<Int>()
  for at in 0..@lines.size {
    if @reading_time(at) < @lead { late.push(at) }
  }

  late
}
