import ./samples

fn planned(words: Str, lead: Size = 2000) -> Soundtrack { plan(samples.planned(words, lead: lead)) }

fn listed(tones: [Tone]) -> Text {
  tones.map(tone => "{tone.pitch} {tone.start}-{tone.end}").join(", ")
}

test "the sound ends a second after the last syllable, even a silent one before a rest" {
  track = planned("[a]\ntune: A E~F\nHush now\n[b]\nsleep _(9)")
  expect listed(track.melody) == "A4 5000-6000, E4 6000-6500, F4 6500-7000"
  expect track.length == 9000
}

test "each number of a countdown sounds the coming syllable's first pitch, if it has one" {
  track = planned("[a]\ntune: A\nla _(4)\n[b]\nla _(4)\n[c]\ntempo: 120\ntune: G~C\nla")
  expect listed(track.counts[..3]) == "A4 2000-2200, A4 3000-3200, A4 4000-4200"
  expect listed(track.counts[3..]) == "G4 13500-13700, G4 14000-14200, G4 14500-14700"
}

test "a song with no sung tune is refused" {
  words = each("la", "order: b\n[a]\ntune: C\nla\n[b]\nlo", "[a]\ntune:\n_\n[b]\nlo")
  expect planned(words) fails Problem {
    source_line: none,
    message: "nothing that's sung has a tune, so there's no sound. Add a line such as \"tune: C D E\"",
  }
}

test "the sound can last 30 minutes, and no more" {
  expect planned("tune: C\nla(1794) _(100)").length == 1_800_000
  (words, lead) = each(("la(1794.001)", 2000), ("la(1794)", 5001))
  expect planned("tune: C\n{words}", lead) fails Problem {
    source_line: none,
    message: "the sound would last over 30 minutes",
  }
}
