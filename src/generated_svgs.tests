// Watches the SVGs of generated songs, and checks every rule against the model.
import server/scenarios { CommandResult, run_command }
import ./command { refusal, warned, with_tool }
import ./font { Lettering }
import ./model { FewSteps, LeadSeconds, Order, Pick, Score, Step, Sung }
import ./screen
import ./spacing { as_read, letter_gaps }
import ./viewer { Seen }

test "the SVG of any song keeps every rule" (
  steps: List<Step>,
  rows: screen.Rows,
  lead: LeadSeconds,
) with scenarios {
  expect_every_rule(Score(steps, order: []), rows, lead)
}

test "the SVG keeps every rule when the parts are sung in any order" (
  steps: List<Step>,
  order: Order,
  rows: screen.Rows,
  lead: LeadSeconds,
) with scenarios {
  expect_every_rule(Score(steps, order), rows, lead)
}

// In the tests above, a new part usually comes before a rhythm has grown intricate.
test "the SVG keeps every rule when verses share a long rhythm" (
  rhythm: List<Step>,
  words: List<Step>,
  third_rhythm: Pick,
) with scenarios {
  var steps: List<Step> = [:new_part]
  steps.append(rhythm.filter(stays_in_part))
  steps.push(:new_verse(1))
  steps.append(words.filter(stays_in_part))
  steps.push(:new_verse(third_rhythm))
  expect_every_rule(Score(steps, order: [3, 2]), rows: 2, lead: 2)
}

// Holds are rare in the tests above, and a hold that's lent on is rarer still.
test "the SVG keeps every rule when verses hold syllables, and lend them on" (
  rhythm: List<Step>,
  verses: [FewSteps; 3],
) with scenarios {
  var steps = [Step.word(:long, :dotted)] + rhythm.filter(stays_in_part)
  for lender, verse in verses {
    steps.push(:new_verse(lender))
    for step in verse.filter(stays_in_part) { steps.extend([step, :hold]) }
  }

  expect_every_rule(Score(steps, order: [1, 2, 3]), rows: 2, lead: 2)
}

fn stays_in_part(step: Step) -> Bool { step is not :new_part | :new_verse(_) }

fn expect_every_rule(score: Score, rows: screen.Rows, lead: LeadSeconds) {
  sung = score.sung(intro: 1000 * max(lead, 5))
  with_tool(() => {
    options = "--rows {rows} --lead {lead}s"
    ran = run_command(options, input: score.text)
    if sung.is_empty() {  // The order names only parts that are all rests.
      expect ran == refusal(1, "the song has nothing to sing")
      return
    }

    expect ran.exit_code == 0
    seen = viewer.watch(ran.stdout)
    expect_dot_on_every_beat(seen, sung)
    expect_dot_to_hop_between_beats(seen, sung)
    expect_dot_on_no_other_line(seen)
    expect_lines_whole_and_steady(seen, sung)
    expect_no_stranded_word(seen, sung, rows)
    expect_lines_on_screen(seen)
    expect_words_whole_and_apart(seen, sung)
    expect_countdown_after_each_pause(seen, sung)
    expect ran.stderr == warned(score.warnings()) + warnings_for(seen, sung, lead)
    expect run_command("{options} --cues", input: score.text)
      == CommandResult { stdout: cue_sheet_for(seen, sung), stderr: ran.stderr }

    // A tune never adds or moves a landing, line, page or countdown.
    if score.text.contains("tune:") {
      expect run_command(options, input: score.text.replace("tune:", "#")).stdout == ran.stdout
    }
  })
}

fn expect_dot_on_every_beat(seen: Seen, sung: [Sung]) {
  expect seen.syllables.map(drawn => (drawn.text, drawn.lights_up, drawn.dims))
    == sung.map(syllable => (syllable.text, syllable.start, syllable.end))
  expect seen.hops.map(hop => hop.lands) == sung.map(syllable => syllable.start)
  for at, hop in seen.hops {
    drawn = seen.syllables[at]
    reach = if drawn.text == "&" { 30.0 } else { 20.0 }  // It's one letter, and 56 units wide.
    expect drawn.left < F64(hop.x) < drawn.right + reach
    expect hop.y == seen.lines[drawn.line].y

    // The ball sits just clear of the tall letters, whose strokes reach 4 units above the line.
    ball = seen.dot.ball_at(F64(hop.lands))
    expect ball.opacity == 1.0 and ball.x == F64(hop.x) and (ball.x - drawn.middle).abs() <= 1.0
    expect 4.0 <= F64(hop.y) - ball.bottom <= 12.0
  }
}

fn expect_dot_to_hop_between_beats(seen: Seen, sung: [Sung]) {
  for at, hop in seen.hops {
    start = seen.dot.ball_at(F64(hop.takes_off))
    halfway = seen.dot.ball_at(F64(hop.takes_off + hop.lands) / 2.0)
    end = seen.dot.ball_at(F64(hop.lands))
    is_first_in_a_while = at == 0 or sung[at].start - sung[at - 1].end >= 4000
    if is_first_in_a_while or (replaced_at(seen, at - 1) is some(time) and time < hop.takes_off) {
      // It has been out of sight, and drops straight down.
      expect seen.dot.ball_at(F64(hop.takes_off - 1)).opacity == 0.0 and start.opacity == 0.0
      expect start.x == end.x and start.bottom < halfway.bottom < end.bottom
    } else {
      // It leaves from where it last landed, and is in the air on the way.
      expect hop.takes_off >= sung[at - 1].start
      expect start == seen.dot.ball_at(F64(sung[at - 1].start))
      expect halfway.opacity == 1.0 and halfway.bottom < (start.bottom + end.bottom) / 2.0 - 10.0
    }

    // It comes down from above, even on its way to a higher row, and doesn't jump at the last
    // moment.
    arriving = seen.dot.ball_at(F64(hop.lands) - 0.001)
    expect (arriving.x - end.x).abs() < 0.5 and 0.0 < end.bottom - arriving.bottom < 0.5

    // It stays to the syllable's end, though it may have to go at once if its line does.
    last_moment = F64(sung[at].end)
      - if replaced_at(seen, at) == sung[at].end { 0.001 } else { 0.0 }
    expect seen.dot.ball_at(last_moment).opacity == 1.0
  }
}

// When another line starts to appear in the row of the syllable at this position.
fn replaced_at(seen: Seen, at: Int) -> Int? {
  own = seen.syllables[at].line
  seen.lines[own + 1..].first_where(
    line => (line.y - seen.lines[own].y).abs() <= 100
  )?.fades.appears
}

// From then on the dot is out of sight, until it takes off.
fn expect_dot_on_no_other_line(seen: Seen) {
  for at, next in seen.hops[1..] {
    replaced = replaced_at(seen, at) else continue
    for time in replaced..next.takes_off by 100 {
      expect seen.dot.ball_at(F64(time)).opacity == 0.0
    }
  }
}

fn expect_lines_whole_and_steady(seen: Seen, sung: [Sung]) {
  for at, syllable in sung {
    line = seen.syllables[at].line
    expect syllable.ends_word or seen.syllables[at + 1].line == line
    expect seen.lines[line].fades.shown <= syllable.start
    expect seen.lines[line].fades.leaves >= syllable.end
  }

  for at, line in seen.lines {
    for earlier in seen.lines[..at] {
      expect (earlier.y - line.y).abs() > 100 or earlier.fades.gone <= line.fades.appears
    }
  }
}

fn expect_no_stranded_word(seen: Seen, sung: [Sung], rows: screen.Rows) {
  starts = List.filled_by(sung.size + 1, at => at).filter(at => at == 0 or sung[at - 1].ends_word)
  for at in 2..starts.size {
    (first, second, end) = (starts[at - 2], starts[at - 1], starts[at])
    is_opening = sung[first].starts_typed_line or ends_sentence(sung[first - 1])
    if not is_opening or not sung[second - 1].runs_on or ends_sentence(sung[second - 1]) {
      continue
    }

    width = sung[first..end].sum(syllable => Lettering(syllable.text).width) + 2 * font.word_gap
    expect (seen.syllables[first].line == seen.syllables[second].line)
      == (width <= screen.line_width(rows))
  }
}

fn ends_sentence(syllable: Sung) -> Bool { syllable.text.has('.') or syllable.text.has('!') }

// None of the model's letters is more than 80 units wide, or 100 high.
fn expect_lines_on_screen(seen: Seen) {
  for line in seen.lines {
    expect seen.screen.top < F64(line.y) < seen.screen.bottom - 100.0
  }

  for line in seen.syllables.chunks_by(drawn => drawn.line) {
    expect seen.screen.left < line[0].left and line[line.size - 1].right < seen.screen.right - 80.0
    for at in 1..line.size { expect line[at - 1].right < line[at].left }
  }
}

fn expect_words_whole_and_apart(seen: Seen, sung: [Sung]) {
  for line in seen.syllables.chunks_by(drawn => drawn.line) {
    typed = words(sung_in_line(seen, sung, line[0].line))
    expect as_read(typed.replace(" ", ""), letter_gaps(line)) == typed
  }
}

fn expect_countdown_after_each_pause(seen: Seen, sung: [Sung]) {
  var counts = seen.counts[..], silent_since = 0
  for syllable in sung {
    if syllable.start - silent_since >= 4000 {
      expect counts.first_items(3).map(count => count.text) == ["3", "2", "1"]
      step = syllable.start - counts[2].lights_up
      for at, count in counts[..3] {
        expect count.fades.appears >= silent_since
        expect count.lights_up == syllable.start - (3 - at) * step
        expect count.fades.gone == count.lights_up + step
      }

      counts = counts[3..]
    }

    silent_since = syllable.end
  }

  expect counts.is_empty()
}

fn warnings_for(seen: Seen, sung: [Sung], lead: LeadSeconds) -> Text {
  var warnings = ""
  for at, line in seen.lines {
    syllables = sung_in_line(seen, sung, at)
    ahead = syllables[0].start - line.fades.shown
    if ahead >= 1000 * lead { continue }
    warnings.add("bouncing-dot: warning: line {syllables[0].source_line}: ")
    warnings.add("\"{words(syllables)}\" at {clock(syllables[0].start)} ")
    warnings.add("is shown {F64(ahead) / 1000.0}s ahead, not {lead}s\n")
  }

  warnings
}

// The cue sheet that describes what the SVG does. A page starts at the top of the screen.
fn cue_sheet_for(seen: Seen, sung: [Sung]) -> Text {
  var sheet = "", page = 0
  for at, line in seen.lines {
    if line.y - seen.lines[0].y < 100 {
      page += 1
      sheet.add("page {page}\n")
    }

    syllables = sung_in_line(seen, sung, at)
    sheet.add("  {clock(line.fades.shown)} to {clock(line.fades.leaves)}  {words(syllables)}\n")
    for syllable in syllables {
      pitch = syllable.tones.first().map(tone => "  {tone.pitch}") else ""
      sheet.add("    {clock(syllable.start)}  {syllable.text}{pitch}\n")
      for later in 1..syllable.tones.size {
        sheet.add("    {clock(syllable.tones[later].start)}  ~  {syllable.tones[later].pitch}\n")
      }
    }
  }

  sheet
}

fn sung_in_line(seen: Seen, sung: [Sung], line: Int) -> [Sung] {
  first = seen.syllables.partition_point(drawn => drawn.line < line)
  sung[first..seen.syllables.partition_point(drawn => drawn.line <= line)]
}

fn words(sung: [Sung]) -> Text {
  sung
    .map(syllable => syllable.text + if syllable.ends_word { " " } else { "" })
    .join("")
    .trim_end()
}

fn clock(ms: Int) -> Text {
  "{ms / 60_000}:{(F64(ms % 60_000) / 1000.0).to_fixed(3).pad_start(6, '0')}"
}
