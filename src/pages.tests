// Stanzas with these numbers of lines, sung without a break from five seconds in.
fn stanzas(sizes: [Int], line_length: Int) -> List<Span> {
  var spans = List<Span>()
  for size in sizes {
    for line in 1..=size {
      start = 5000 + spans.size * line_length
      spans.push(Span { start, end: start + line_length, ends_stanza: line == size })
    }
  }

  spans
}

fn rows_of(spans: [Span]) -> List<Int> { schedule(spans, 4, 2000).map(showing => Int(showing.row)) }

test "the top of the next page comes up while the last line of this one is sung" {
  expect schedule(stanzas([4], 8000), 2, 2000) == [
    Showing { row: 0, appears: 0, shown: 0, leaves: 15_400, gone: 15_700, replaced: 15_700 },
    Showing { row: 1, appears: 0, shown: 0, leaves: 21_000, gone: 21_300, replaced: 21_300 },
    Showing { row: 0, appears: 15_700, shown: 16_000, leaves: 38_200, gone: 38_500 },
    Showing { row: 1, appears: 21_300, shown: 21_600, leaves: 38_200, gone: 38_500 },
  ]
}

test "a stanza starts a page, and a long one is shared evenly" {
  expect rows_of(stanzas([2, 5, 4], 4000)) == [0, 1, 0, 1, 2, 0, 1, 0, 1, 2, 3]
}

test "a stanza stays on the same page if turning would make it late" {
  expect rows_of(stanzas([1, 2], 4000)) == [0, 1, 2]
  expect rows_of(stanzas([2, 2], 1000)) == [0, 1, 2, 3]
}

test "a fade is cut short before a line is made late" {
  third = schedule(stanzas([3], 2100), 2, 2000)[2]
  expect (third.appears, third.shown) == (7150, 7200)
}

test "a line that can't be early comes as soon as a row is free" {
  expect schedule(stanzas([3], 1000), 1, 2000).map(showing => (showing.shown, showing.leaves))
    == [(0, 6000), (6000, 7000), (7000, 9200)]
}
