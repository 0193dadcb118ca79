import ./notation
import ./unfold

fn starts(text: Str) -> List<Int> {
  time_notes(unfold.unfold(notation.read_song(text)), 0).map(syllable => syllable.start)
}

expect starts("tempo: 120\na b(2) _(1/2) c d") == [0, 500, 1750, 2250]
expect starts("tempo: 120\nwon-\ntempo: 30\nder ful") == [0, 500, 2500]
expect starts("tempo: 60\na(1/3) b(1/3) c(1/3) d") == [0, 333, 666, 1000]

test "a long song doesn't drift off the beat" {
  // 2,100 triplets are 700 beats, which take ten minutes.
  expect starts("tempo: 70\n" + "la(1/3) ".repeat(2101)).last() == 600_000
}

test "a note that can't be timed is refused" {
  expect starts("tempo: 60001\nla") fails Problem {
    source_line: 2,
    message: "a note lasts less than a millisecond",
  }

  words = each("la(4000000000)", "la(100000000) la(100000000)")
  expect starts("tempo: 1\n{words}") fails Problem {
    source_line: 2,
    message: "the song would last for centuries",
  }
}
