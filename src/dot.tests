import ./samples

// Each syllable is a line of its own, which is replaced at its time in `replaced`.
fn route(words: Str, replaced: [Int?]) -> List<Hop> {
  song_lines = List.filled_by(replaced.size, at => Line { first: at, end: at + 1 })
  showings = replaced.map(time => Showing {
    row: 0,
    appears: 0,
    shown: 0,
    leaves: 0,
    gone: 0,
    replaced: time,
  })

  hops(samples.timed(words), song_lines, showings)
}

fn fade(start: Int, end: Int) -> Fade { Fade { start, end } }

test "the dot hops through short notes, sits on long ones and drops in after a pause" {
  expect route("a(1/2) b(3) c _(4) d", replaced: [none, none, none, none]) == [
    Hop { takes_off: 3800, lands: 5000, fade_in: fade(3800, 4300), fade_out: none },
    Hop { takes_off: 5000, lands: 5500, fade_in: none, fade_out: none },
    Hop { takes_off: 7300, lands: 8500, fade_in: none, fade_out: fade(9500, 10_000) },
    Hop {
      takes_off: 12_300,
      lands: 13_500,
      fade_in: fade(12_300, 12_800),
      fade_out: fade(14_500, 15_000),
    },
  ]
}

test "the dot vanishes if its line is replaced before it takes off, as quickly as it has to" {
  (replaced, faded): (Int, Int?) = each((6000, 6000), (6300, 6300), (7799, 6500), (7800, none))
  [first, second] = route("a _(3) b", [replaced, none]) else panic("there are two syllables")
  expect first.fade_out?.end == faded and second.takes_off == 7800
  expect second.drops_in() == (replaced < 7800)
}
