import ./samples

fn starts(words: Str) -> List<Int> {
  samples.timed(words, intro: 0).map(syllable => syllable.start)
}

expect starts("tempo: 120\na b(2) _(1/2) c d") == [0, 500, 1750, 2250]
expect starts("tempo: 120\nwon-\ntempo: 30\nder ful") == [0, 500, 2500]
expect starts("a(1/3) b(1/3) c(1/3) d") == [0, 333, 666, 1000]

test "a long song doesn't drift off the beat" {
  // 2,100 triplets are 700 beats, which take ten minutes.
  expect starts("tempo: 70\n" + "la(1/3) ".repeat(2101)).last() == 600_000
}

test "a note that can't be timed is refused" {
  expect starts("tempo: 60001\nla") fails Problem {
    source_line: 3,
    message: "a note lasts less than a millisecond",
  }

  words = each("la(4000000000)", "la(100000000) la(100000000)")
  expect starts("tempo: 1\n{words}") fails Problem {
    source_line: 3,
    message: "the song would last for centuries",
  }
}

fn tone_times(words: Str) -> List<(Int, Int)> {
  syllables = samples.timed(words, intro: 0)
  syllables.flat_map(syllable => syllable.tones.map(tone => (tone.start, tone.end)))
}

expect tone_times("tune: G(3)~A E\nla(2) _ la") == [(0, 1500), (1500, 2000), (3000, 4000)]

expect tone_times("tune: C~D~E\nla") == [(0, 333), (333, 666), (666, 1000)]

test "only the proportions of a slur's numbers matter" {
  slur = each(
    "C(2)~D",
    "C(2/3)~D(1/3)",
    "C(.2)~D(.1)",
    "C(2/4294967291)~D(1/4294967291)",
    "C(4294967294)~D(2147483647)",
  )
  expect tone_times("tune: {slur}\nla(3)") == [(0, 2000), (2000, 3000)]
  expect tone_times("tune: {slur}\nla(.003)") == [(0, 2), (2, 3)]
}

test "a slur's numbers need no common denominator" {
  half = List.filled_by(200, at => "C(1/{1000 + at})").join("~")
  times = tone_times("tune: {half}~{half}\nla(8)")
  expect times.size == 400 and times[200].0 == 4000 and times[399].1 == 8000
}

test "each pitch of a slur has to last a millisecond" {
  (slur, beats) = each(("C~D~E", ".002999"), ("C(1000)~D", "1"), ("C~D(4000000000)", "1"))
  expect tone_times("tune: {slur}\nla({beats})") fails Problem {
    source_line: 3,
    message: "a note lasts less than a millisecond",
  }
}
