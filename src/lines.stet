// Breaks a song into lines. Every choice of breaks has a cost, and the cheapest for the whole song
// wins, so an early line may give up a word to let a later one end on its phrase.
import ./font
import ./phrasing { Strength }
import ./timeline { Syllable }

// The syllables from `first` up to `end`, which isn't included.
pub data Line { first: Size, end: Size } where first < end

// The room that a syllable takes, with the gap that follows a word.
pub fn advance(syllable: Syllable) -> Int {
  syllable.lettering.width + if syllable.ending == :mid_word { 0 } else { font.word_gap }
}

// The lines hold each of `count` syllables once, in order.
pub spec fn covers(lines: [Line], count: Int) -> Bool {
  (lines.last()?.end else 0) == count
    and every at, line in lines {
      line.first == if at == 0 { 0 } else { lines[at - 1].end }
    }
    and every line in lines { line.end <= count }
}

pub spec fn can_break_before(syllables: [Syllable], at: Int) -> Bool {
  not (0 < at < syllables.size and syllables[at - 1].ending == :mid_word)
}

spec fn fits_or_is_one_word(syllables: [Syllable], first: Int, end: Int, max_width: Int) -> Bool {
  0 <= first < end <= syllables.size
    and (syllables[first..end].sum(syllable => advance(syllable)) <= max_width
      or every at in first + 1..end { not can_break_before(syllables, at) })
}

// No part ends among these syllables before the last, and no two words are four seconds apart.
pub spec fn is_sung_in_one_go(syllables: [Syllable], first: Int, end: Int) -> Bool {
  every at in first + 1..end { not must_break_before(syllables, at) }
}

spec fn must_break_before(syllables: [Syllable], at: Int) -> Bool {
  0 < at < syllables.size
    and can_break_before(syllables, at)
    and (syllables[at - 1].ending == :part or syllables[at].start - syllables[at - 1].end >= 4000)
}

spec fn is_word(syllables: [Syllable], first: Int, end: Int) -> Bool {
  can_break_before(syllables, first)
    and can_break_before(syllables, end)
    and every at in first + 1..end { not can_break_before(syllables, at) }
}

// An opening word starts a typed line, or follows the end of a sentence.
spec fn opens_phrase(syllables: [Syllable], first: Int) -> Bool {
  0 <= first < syllables.size
    and (syllables[first].starts_typed_line
      or (first > 0 and phrasing.ends_sentence(syllables[first - 1])))
}

// No rest, repeat sign, or end of a sentence or a typed line comes just before the word at `first`.
spec fn follows_closely(syllables: [Syllable], first: Int) -> Bool {
  0 < first < syllables.size
    and syllables[first - 1].end == syllables[first].start
    and syllables[first - 1].ending == :word
    and not opens_phrase(syllables, first)
}

// A break before `at` would part an opening word from the next, though they fit on one row.
pub spec fn strands_word(syllables: [Syllable], at: Int, max_width: Int) -> Bool {
  follows_closely(syllables, at) and any first in 0..at {
    opens_phrase(syllables, first)
      and is_word(syllables, first, at)
      and any end in at + 1..=syllables.size {
        is_word(syllables, at, end)
          and syllables[first..end].sum(syllable => advance(syllable)) <= max_width
      }
  }
}

pub spec fn is_good_line(syllables: [Syllable], first: Int, end: Int, max_width: Int) -> Bool {
  can_break_before(syllables, end)
    and not strands_word(syllables, end, max_width)
    and fits_or_is_one_word(syllables, first, end, max_width)
    and is_sung_in_one_go(syllables, first, end)
}

// No two of the lines from `first` to `last` could share a row.
pub spec fn are_packed(
  syllables: [Syllable],
  lines: [Line],
  first: Int,
  last: Int,
  max_width: Int,
) -> Bool {
  0 <= first and last < lines.size and every at in first..last {
    not could_share_row(syllables, lines[at], lines[at + 1], max_width)
  }
}

pub spec fn could_share_row(
  syllables: [Syllable],
  upper: Line,
  lower: Line,
  max_width: Int,
) -> Bool {
  width_of(syllables, upper) + width_of(syllables, lower) <= max_width
    and not must_break_before(syllables, lower.first)
}

pub spec fn width_of(syllables: [Syllable], line: Line) -> Int {
  if line.end > syllables.size { return 0 }
  syllables[line.first..line.end].sum(syllable => advance(syllable))
}

pub type Width = Size where it >= 1

// Where a line should end, and the cost of that line and all those after it.
type Choice { end: Size, cost: Int }

pub fn break_lines(syllables: [Syllable], max_width: Width) -> List<Line> {
  claim covers(result, syllables.size)
  claim every line in result { is_good_line(syllables, line.first, line.end, max_width) }

  tied = List.filled_by(syllables.size, at => is_tied_to_next(syllables, at, max_width))
  var choices: List<Choice?> = List.filled(syllables.size, none)
  for first in reverse 0..syllables.size {
    invariant every at, chosen in choices {
      if chosen is some(choice) { is_good_line(syllables, at, choice.end, max_width) }
    }

    if first == 0 or syllables[first - 1].ending != :mid_word {
      choices[first] = choose_end(syllables, tied, first, choices, max_width)
    }
  }

  var lines = List<Line>(), first = 0
  while first < syllables.size {
    // Each line starts where the last one ended, so no syllable is lost or shown twice.
    invariant first <= syllables.size and covers(lines, first)

    choice = choices[first] else panic("every word has a choice, and every line starts at a word")
    lines.push(Line { first, end: choice.end })
    first = choice.end
  }

  lines
}

// Whether this syllable ends an opening word that has to share its row with the next word.
fn is_tied_to_next(syllables: [Syllable], at: Size, max_width: Width) -> Bool {
  require at < syllables.size
  claim result == strands_word(syllables, at + 1, max_width)

  next = syllables.get(at + 1) else return false
  if not phrasing.runs_on(syllables[at], next) { return false }

  var first = at, end = at + 2
  while first > 0 and syllables[first - 1].ending == :mid_word { first -= 1 }
  while end < syllables.size and syllables[end - 1].ending == :mid_word { end += 1 }
  phrasing.is_opening(syllables.get(first - 1), syllables[first])
    and syllables[first..end].sum(syllable => advance(syllable)) <= max_width
}

// Finds the best line that starts at `first`, given the choices for the words after it.
fn choose_end(
  syllables: [Syllable],
  tied: [Bool],
  first: Size,
  later: [Choice?],
  max_width: Width,
) -> Choice? {
  require first < syllables.size
  proved require can_break_before(syllables, first) and tied.size == syllables.size
  proved require every at in 0..tied.size { tied[at] == strands_word(syllables, at + 1, max_width) }
  claim if result is some(choice) { is_good_line(syllables, first, choice.end, max_width) }

  var best: Choice? = none, width = 0, passed_cost = 0, clearest_passed: Strength = 0
  for at in first..syllables.size {
    invariant width == syllables[first..at].sum(syllable => advance(syllable))
    invariant is_sung_in_one_go(syllables, first, at + 1)
    invariant if best is some(choice) {
      is_good_line(syllables, first, choice.end, max_width)
    } else {
      every inside in first + 1..at + 1 {
        not can_break_before(syllables, inside) or tied[inside - 1]
      }
    }

    last = syllables[at]
    end = at + 1
    width += advance(last)
    if end < syllables.size and last.ending == :mid_word { continue }
    if width > max_width and best is not none { break }

    is_forced = end == syllables.size or phrasing.ends_stanza(last, syllables[end])
    strength = if is_forced { 100 } else { phrasing.strength(last, syllables[end]) }
    own_cost = passed_cost + slack_cost(width, max_width) + break_cost(strength, clearest_passed)
    cost = own_cost + cost_from(later, end)
    if not tied[at] and (best is not some(earlier) or cost <= earlier.cost) {
      best = Choice { end, cost }
    }

    if is_forced { break }
    passed_cost += run_on_cost(strength)
    clearest_passed = max(clearest_passed, strength)
  }

  best
}

fn cost_from(choices: [Choice?], first: Size) -> Int {
  if first == choices.size { return 0 }
  choices[first]?.cost else panic("later words are chosen for first")
}

// Squaring the unused share of a line favors lines of even length.
fn slack_cost(width: Int, max_width: Width) -> Int {
  percent = max(max_width - width, 0) * 100 / max_width
  percent * percent / 100
}

// A weak break is worse still if the line has gone past a clearer one.
fn break_cost(strength: Strength, clearest_passed: Strength) -> Int {
  3 * (100 - strength) + 5 * max(clearest_passed - strength, 0)
}

// The cost of carrying on past the clear end of a phrase.
fn run_on_cost(strength: Strength) -> Int { 2 * max(strength - 50, 0) }
