// Short, quick phrases can fill the screen faster than it's read. Wherever that would make a line
// late, they share rows. This only takes breaks away, which never makes another line later.
import ./lines { Line, Width, are_packed, could_share_row, width_of }
import ./phrasing
import ./screen { Rows }
import ./timeline { Syllable }

spec fn are_good_lines(
  syllables: [Syllable],
  song_lines: [Line],
  end: Int,
  max_width: Int,
) -> Bool {
  end <= syllables.size and lines.covers(song_lines, end) and every line in song_lines {
    lines.is_good_line(syllables, line.first, line.end, max_width)
  }
}

// A line is hurried if it's due before the line that's a whole screenful earlier has been sung.
spec fn is_hurried(syllables: [Syllable], joined: [Line], at: Int, rows: Int, lead: Int) -> Bool {
  (some(line), some(earlier)) = (joined.get(at), joined.get(at - rows)) else return false
  (syllables.get(line.first)?.start else 0) - lead < (syllables.get(earlier.end - 1)?.end else 0)
}

// The line at this position is in time, or no join would help it.
spec fn is_settled(syllables: [Syllable], joined: [Line], at: Int, room: Room) -> Bool {
  not is_hurried(syllables, joined, at, room.rows, room.lead)
    or are_packed(syllables, joined, at - room.rows, at, room.max_width)
}

// The space and the reading time that lines have to keep to.
pub data Room { max_width: Width, rows: Rows, lead: Size }

pub fn join_where_hurried(syllables: [Syllable], phrases: [Line], room: Room) -> List<Line> {
  proved require timeline.in_order(syllables)
  proved require are_good_lines(syllables, phrases, syllables.size, room.max_width)
  claim are_good_lines(syllables, result, syllables.size, room.max_width)
  claim every at in 0..result.size { is_settled(syllables, result, at, room) }

  var joined = List<Line>()
  for done, phrase in phrases {
    invariant are_good_lines(syllables, joined, phrases.get(done - 1)?.end else 0, room.max_width)
    invariant every at in 0..joined.size { is_settled(syllables, joined, at, room) }

    joined.push(phrase)
    while joined.size > room.rows {
      invariant are_good_lines(syllables, joined, phrase.end, room.max_width)
      invariant every at in 0..joined.size - 1 { is_settled(syllables, joined, at, room) }

      last = joined.size - 1
      due = syllables[joined[last].first].start - room.lead
      if syllables[joined[last - room.rows].end - 1].end <= due { break }
      upper = narrowest_pair(syllables, joined, last - room.rows, room.max_width) else break
      join_pair(syllables, edit joined, upper, room)
    }
  }

  joined
}

fn join_pair(syllables: [Syllable], edit joined: List<Line>, upper: Size, room: Room) {
  spec end = (old joined).last()?.end else 0
  proved require timeline.in_order(syllables)
  proved require are_good_lines(syllables, joined, end, room.max_width)
  proved require joined.size - 1 - room.rows <= upper < joined.size - 1
  proved require could_share_row(syllables, joined[upper], joined[upper + 1], room.max_width)
  proved require every at in 0..joined.size - 1 { is_settled(syllables, joined, at, room) }
  claim are_good_lines(syllables, joined, end, room.max_width)
  claim every at in 0..joined.size - 1 { is_settled(syllables, joined, at, room) }

  spec before = joined
  lower = joined.remove(upper + 1)
  joined[upper].end = lower.end

  // The line only grows, so it still can't share a row with a neighbor that had no room before.
  prove width_of(syllables, joined[upper])
    == width_of(syllables, before[upper]) + width_of(syllables, lower)
  prove width_of(syllables, lower) >= 0

  // The settled lines below had this pair on their screens, so they were in time, and still are.
  prove every at in upper + 1..joined.size - 1 {
    not is_hurried(syllables, joined, at, room.rows, room.lead)
  }
}

// Finds the upper of the two narrowest lines from `first` on that could share a row.
fn narrowest_pair(syllables: [Syllable], joined: [Line], first: Size, max_width: Width) -> Size? {
  proved require are_good_lines(syllables, joined, joined.last()?.end else 0, max_width)
  proved require first < joined.size
  claim if result is some(at) {
    first <= at < joined.size - 1
      and could_share_row(syllables, joined[at], joined[at + 1], max_width)
  } else {
    are_packed(syllables, joined, first, joined.size - 1, max_width)
  }

  var narrowest: Size? = none, least_width: Int = max_width
  for at in first..joined.size - 1 {
    invariant least_width <= max_width
    invariant if narrowest is some(found) {
      first <= found < at
        and could_share_row(syllables, joined[found], joined[found + 1], max_width)
    } else {
      least_width == max_width and are_packed(syllables, joined, first, at, max_width)
    }

    (upper, lower) = (joined[at], joined[at + 1])
    if phrasing.ends_stanza(syllables[upper.end - 1], syllables[lower.first]) { continue }
    width = syllables[upper.first..lower.end].sum(syllable => lines.advance(syllable))
    prove width == width_of(syllables, upper) + width_of(syllables, lower)
    if width <= least_width {
      narrowest = at
      least_width = width
    }
  }

  narrowest
}
