// Gives each line a row of the screen, and the times when it comes and goes.
//
// A page turns a row at a time: the next page starts to fill the top rows while the last lines of
// this one are still being sung below.
import ./screen { Rows }

// When a line is sung.
pub data Span { start: Int, end: Int, ends_stanza: Bool }

// A line fades in from `appears` to `shown`, and out from `leaves` to `gone`. The next line in its
// row, if there is one, starts to appear at `replaced`.
pub data Showing {
  row: Size,
  appears: Int,
  shown: Int,
  leaves: Int,
  gone: Int,
  replaced: Int? = none,
}

const fade = 300
const page_notice = 5000
const linger = 1500

// How long before it's sung a page is put up, where its rows are free.
pub fn notice(lead: Size) -> Size { max(lead, page_notice) }

pub spec fn in_order(spans: [Span]) -> Bool {
  (every span in spans { 0 <= span.start < span.end })
    and (every j in 0..spans.size {
      every i in 0..j { spans[i].end <= spans[j].start }
    })
}

// A line has to be up `lead` before it's sung. It may wait longer only while a whole screenful of
// earlier lines has yet to be finished.
pub spec fn deadline(spans: [Span], at: Int, rows: Int, lead: Int) -> Int {
  max((spans.get(at)?.start else 0) - lead, spans.get(at - rows)?.end else 0)
}

// A line is replaced just when the first of the later lines in its row starts to appear.
pub spec fn are_replaced_in_turn(showings: [Showing]) -> Bool {
  (every j in 0..showings.size {
    every i in 0..j {
      showings[i].row != showings[j].row
        or (showings[i].replaced is some(time) and time <= showings[j].appears)
    }
  })
    and every i, showing in showings {
      showing.replaced is not some(time) or any j in i + 1..showings.size {
        showings[j].row == showing.row and showings[j].appears == time
      }
    }
}

pub fn schedule(spans: [Span], rows: Rows, lead: Size) -> List<Showing> {
  proved require in_order(spans)
  claim result.size == spans.size
  claim every showing in result {
    showing.row < rows and 0 <= showing.appears <= showing.shown and showing.leaves <= showing.gone
  }

  // A line is fully visible all the time that it's sung, and has its row to itself.
  claim every at, span in spans {
    result[at].shown <= span.start and span.end <= result[at].leaves
  }

  claim every j in 0..result.size {
    every i in 0..j {
      result[i].row != result[j].row or result[i].gone <= result[j].appears
    }
  }

  claim are_replaced_in_turn(result)
  claim every at, showing in result { showing.replaced is not some(time) or spans[at].end <= time }
  claim every at, showing in result { showing.shown <= deadline(spans, at, rows, lead) }

  var showings = arrivals(spans, rows, lead)
  var needed_at: List<Int?> = List.filled(rows, none), page_end = 0
  spec arrived = showings
  for at in reverse 0..spans.size {
    // A row is next needed after the lines still to do have been sung, and before the rest appear.
    invariant every i in 0..at {
      if needed_at[arrived[i].row] is some(needed) { spans[i].end <= needed }
    }

    invariant every j in at..spans.size {
      needed_at[arrived[j].row] is some(needed) and needed <= arrived[j].appears
    }

    invariant every row in 0..rows {
      needed_at[row] is not some(needed)
        or any j in at..spans.size { arrived[j].row == row and arrived[j].appears == needed }
    }

    invariant every i in at..spans.size {
      showings[i].replaced is not some(time) or any j in i + 1..spans.size {
        arrived[j].row == arrived[i].row and arrived[j].appears == time
      }
    }

    if at + 1 == spans.size or showings[at + 1].row == 0 { page_end = spans[at].end }
    edit showing = showings[at]
    showing.gone = max(page_end, spans[at].end) + linger
    showing.replaced = needed_at[showing.row]
    if showing.replaced is some(needed) { showing.gone = min(showing.gone, needed) }
    showing.leaves = max(showing.gone - fade, spans[at].end)
    needed_at[showing.row] = showing.appears
  }

  showings
}

// Chooses when each line comes. For now, each goes the moment that it has been sung.
fn arrivals(spans: [Span], rows: Rows, lead: Size) -> List<Showing> {
  proved require in_order(spans)
  claim result.size == spans.size
  claim every at, showing in result {
    showing.row < rows
      and 0 <= showing.appears <= showing.shown <= spans[at].start
      and showing.shown <= deadline(spans, at, rows, lead)
  }

  claim every j in 0..result.size {
    every i in 0..j {
      result[i].row != result[j].row or spans[i].end <= result[j].appears
    }
  }

  wishes = wished_page_starts(spans, rows)
  var showings = List<Showing>(), free_at = List.filled(rows, 0), row: Size = 0, wanted = 0
  for at, span in spans {
    invariant showings.size == at and free_at.size == rows and row < rows
    invariant every free in free_at { 0 <= free and (at == spans.size or free <= spans[at].start) }
    invariant every i, showing in showings {
      showing.row < rows and spans[i].end <= free_at[showing.row]
    }

    // If no more pages were to turn early, each row would be free in time for its next line.
    invariant every other, free in free_at {
      next = at + other - row + if other < row { rows } else { 0 }
      next >= spans.size or free <= deadline(spans, next, rows, lead)
    }

    if wishes.has(at) and can_start_page(spans, at, free_at, lead) { row = 0 }
    if row == 0 { wanted = span.start - notice(lead) }

    // A page fills from the top down, with time for the fades, unless that would make a line late.
    free = free_at[row]
    if free > 0 { wanted = max(wanted, free + 2 * fade) }
    shown = max(min(wanted, span.start - lead), free)
    appears = max(shown - fade, (free + shown) / 2)
    showings.push(Showing { row, appears, shown, leaves: span.end, gone: span.end })
    free_at[row] = span.end
    row = if row + 1 < rows { row + 1 } else { 0 }
  }

  showings
}

// A page may end before it's full only if none of the next page's lines would have to hurry.
fn can_start_page(spans: [Span], first: Size, free_at: [Int], lead: Size) -> Bool {
  every row, free in free_at {
    first + row >= spans.size or free + 2 * fade <= spans[first + row].start - lead
  }
}

// Each stanza would like to start a page, and to be shared evenly among as few as will hold it.
fn wished_page_starts(spans: [Span], rows: Rows) -> Set<Int> {
  var starts = Set<Int>(), first = 0
  for at, span in spans {
    if not span.ends_stanza { continue }
    count = at + 1 - first
    page_count = count.ceil_div(rows)
    for page in 0..page_count { starts.add(first + (page * count).ceil_div(page_count)) }
    first = at + 1
  }

  starts
}
