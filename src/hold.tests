import ./samples

// Each syllable of the last part, with the milliseconds that it and its pitches last. Each part
// borrows the rhythm of the one before it, and starts at a beat a second.
fn sung(parts: [Str]) -> Text {
  var text = "order: {parts.size - 1}"
  for at, words in parts {
    text.add("\n[{at}]\ntempo: 60\n{if at > 0 { "rhythm: {at - 1}" } else { "" }}\n{words}")
  }

  syllables = samples.timed(text) catch problem { return problem.message }
  syllables
    .map(syllable => {
      tones = syllable.tones.map(tone => " {tone.pitch}={tone.end - tone.start}")
      "{syllable.lettering.text}={syllable.end - syllable.start}{tones.join("")}"
    })
    .join(", ")
}

expect sung(["a b(2) c(.5) d", "Good ~ | ~ night"]) == "Good=3500, night=1000"
expect sung(["a(1/3) b(1/3) c(1/3) d", "hea- ~\n~ ven"]) == "hea=1000, ven=1000"

test "a syllable's own length replaces only that of its first note" {
  expect sung(["tune: C(3)~D E~F\na b(2)", "Good(4) ~"])
    == "Good=6000 C4=3000 D4=1000 E4=1000 F4=1000"
}

test "a part's own tune fills the whole hold, and is lent with it" {
  lender = "tune: C D E\na b(3) c"
  held = "tune: F~G A\nGood ~ night"
  expect sung([lender, held]) == "Good=4000 F4=2000 G4=2000, night=1000 A4=1000"
  expect sung([lender, held, "Sleep ~"]) == "Sleep=5000 F4=2000 G4=2000 A4=1000"
}

test "a held syllable is lent as one note" {
  (words, times) = each(
    ("Sleep tight", "Sleep=4000 C4=1000 D4=3000, tight=2000 E4=1000 E4=1000"),
    ("Sleep(2) tight", "Sleep=2000 C4=500 D4=1500, tight=2000 E4=1000 E4=1000"),
    ("Sleep ~", "Sleep=6000 C4=1000 D4=3000 E4=1000 E4=1000"),
    ("Sleep(2) ~", "Sleep=4000 C4=500 D4=1500 E4=1000 E4=1000"),
  )
  expect sung(["tune: C D E E\na b(3) c d", "Good ~ night ~", words]) == times
}

test "a ~ has the tempo that's written above it, which isn't lent" {
  lender = "tune: C D~E F\na b c"
  held = "Good\ntempo: 30\n~\ntempo: 120\n~"
  expect sung([lender, held]) == "Good=3500 C4=1000 D4=1000 E4=1000 F4=500"
  expect sung([lender, held, "Sleep"]) == "Sleep=3000 C4=1000 D4=500 E4=500 F4=1000"
  expect sung([lender, "{held}\ntune: G~A"]) == "Good=3500 G4=1750 A4=1750"
}

test "a hold's lengths and numbers need no common denominator" {
  tune = "tune: C(2/4294967291)~D(1/4294967291) E F"
  expect sung(["{tune}\na(3) b(.333333333) c(4294967290/4294967279)", "Good ~ ~"])
    == "Good=4333 C4=2000 D4=1000 E4=333 F4=1000"
}

test "a hold that can't be timed is refused" {
  expect sung(["tune: C D\na b(.0009)", "Good ~"]) == "a note lasts less than a millisecond"
  expect sung(["a b(.0009)", "Good ~"]) == "Good=1000"

  lender = "a b(4000000000) c(4000000000)"
  tempo = "tempo: {each("1", "1/2000000000", "1/4000000000")}"
  expect sung([lender, "{tempo}\nGood ~ ~"]) == "the song would last for centuries"
  expect sung([lender, "Good ~ ~", "{tempo}\nSleep"]) == "the song would last for centuries"
}
