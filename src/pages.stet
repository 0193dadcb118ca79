// Gives each line a row of the screen, and the times when it comes and goes.
//
// A page turns a row at a time: the next page starts to fill the top rows while the last lines of
// this one are still being sung below.
import ./screen { Rows }

// When a line is sung.
pub data Span { start: Int, end: Int, ends_stanza: Bool }

// A line fades in from `appears` to `shown`, and out from `leaves` to `gone`. The next line in its
// row, if there is one, starts to appear at `replaced`.
pub data Showing {
  row: Size,
  appears: Int,
  shown: Int,
  leaves: Int,
  gone: Int,
  replaced: Int? = none,
}

// The start of a showing, which is settled before its end.
type Arrival { row: Size, appears: Int, shown: Int }

const fade = 300
const page_notice = 5000
const linger = 1500

// How long before it's sung a page is put up, where its rows are free. The song's first note
// waits this long too, for the first page.
pub fn notice(lead: Size) -> Size { max(lead, page_notice) }

pub spec fn in_order(spans: [Span]) -> Bool {
  (every span in spans { 0 <= span.start < span.end })
    and (every j in 0..spans.size {
      every i in 0..j { spans[i].end <= spans[j].start }
    })
}

// A line has to be up `lead` before it's sung. It may wait longer only while a whole screenful of
// earlier lines has yet to be finished.
pub spec fn deadline(spans: [Span], at: Int, rows: Int, lead: Int) -> Int {
  max((spans.get(at)?.start else 0) - lead, spans.get(at - rows)?.end else 0)
}

// A line is replaced just when the first of the later lines in its row starts to appear.
pub spec fn are_replaced_in_turn(showings: [Showing]) -> Bool {
  (every j in 0..showings.size {
    every i in 0..j {
      showings[i].row != showings[j].row
        or (showings[i].replaced is some(time) and time <= showings[j].appears)
    }
  })
    and every i, showing in showings {
      showing.replaced is not some(time) or any j in i + 1..showings.size {
        showings[j].row == showing.row and showings[j].appears == time
      }
    }
}

pub fn schedule(spans: [Span], rows: Rows, lead: Size) -> List<Showing> {
  proved require in_order(spans)
  claim result.size == spans.size
  claim every showing in result {
    showing.row < rows and 0 <= showing.appears <= showing.shown and showing.leaves <= showing.gone
  }

  // A line is fully visible all the time that it's sung, and has its row to itself.
  claim every at, span in spans {
    result[at].shown <= span.start and span.end <= result[at].leaves
  }

  claim every j in 0..result.size {
    every i in 0..j {
      result[i].row != result[j].row or result[i].gone <= result[j].appears
    }
  }

  claim are_replaced_in_turn(result)
  claim every at, showing in result { showing.replaced is not some(time) or spans[at].end <= time }
  claim every at, showing in result { showing.shown <= deadline(spans, at, rows, lead) }

  arrivals = plan_arrivals(spans, rows, lead)
  List.filled_by(spans.size, at => {
    Arrival { row, appears, shown } = arrivals[at]
    replaced = next_in_row(arrivals, at)?.appears

    // A line lingers after its page has been sung, unless its row is needed.
    var gone = spans[last_on_page(arrivals, at)].end + linger
    if replaced is some(needed) { gone = min(gone, needed) }
    Showing { row, appears, shown, leaves: max(gone - fade, spans[at].end), gone, replaced }
  })
}

// The searches for one row's lines don't overlap, so together they pass over the song just once.
fn next_in_row(arrivals: [Arrival], at: Size) -> Arrival? {
  arrivals[at + 1..].first_where(later => later.row == arrivals[at].row)
}

fn last_on_page(arrivals: [Arrival], at: Size) -> Size {
  later = arrivals[at + 1..]
  at + (later.find_where(arrival => arrival.row == 0) else later.size)
}

// Chooses each line's row, and when it comes. A row is free once its last line has been sung.
fn plan_arrivals(spans: [Span], rows: Rows, lead: Size) -> List<Arrival> {
  proved require in_order(spans)
  claim result.size == spans.size
  claim every at, arrival in result {
    arrival.row < rows
      and 0 <= arrival.appears <= arrival.shown <= spans[at].start
      and arrival.shown <= deadline(spans, at, rows, lead)
  }

  claim every j in 0..result.size {
    every i in 0..j {
      result[i].row != result[j].row or spans[i].end <= result[j].appears
    }
  }

  wishes = wished_page_starts(spans, rows)
  var arrivals = List<Arrival>(), free_at = List.filled(rows, 0), row: Size = 0, wanted = 0
  for at, span in spans {
    invariant arrivals.size == at and free_at.size == rows and row < rows
    invariant every free in free_at { 0 <= free and (at == spans.size or free <= spans[at].start) }
    invariant every i, arrival in arrivals {
      arrival.row < rows and spans[i].end <= free_at[arrival.row]
    }

    // If no more pages were to turn early, each row would be free in time for its next line.
    invariant every other, free in free_at {
      next = at + other - row + if other < row { rows } else { 0 }
      next >= spans.size or free <= deadline(spans, next, rows, lead)
    }

    if wishes.has(at) and can_start_page(spans, at, free_at, lead) { row = 0 }
    if row == 0 { wanted = span.start - notice(lead) }

    // A page fills from the top down, with time for the fades, unless that would make a line late.
    free = free_at[row]
    if free > 0 { wanted = max(wanted, free + 2 * fade) }
    shown = max(min(wanted, span.start - lead), free)
    appears = max(shown - fade, (free + shown) / 2)
    arrivals.push(Arrival { row, appears, shown })
    free_at[row] = span.end
    row = if row + 1 < rows { row + 1 } else { 0 }
  }

  arrivals
}

// A page may end before it's full only if none of the next page's lines would have to hurry.
fn can_start_page(spans: [Span], first: Size, free_at: [Int], lead: Size) -> Bool {
  every row, free in free_at {
    first + row >= spans.size or free + 2 * fade <= spans[first + row].start - lead
  }
}

// Each stanza would like to start a page, and to be shared evenly among as few as will hold it.
fn wished_page_starts(spans: [Span], rows: Rows) -> Set<Int> {
  var starts = Set<Int>(), first = 0
  for at, span in spans {
    if not span.ends_stanza { continue }
    count = at + 1 - first
    page_count = count.ceil_div(rows)
    for page in 0..page_count { starts.add(first + (page * count).ceil_div(page_count)) }
    first = at + 1
  }

  starts
}
