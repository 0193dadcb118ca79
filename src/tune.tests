fn as_read(text: Str) -> Text {
  slurs = read_line(text) catch mistake { return mistake.message }
  slurs.map(slur => slur.map(spelled).join("~")).join(" ")
}

// A share keeps only its weight, so this looks for the number that gives just that.
fn spelled(share: Share) -> Text {
  for (top, bottom) in [(1, 1), (2, 1), (3, 1), (5, 10), (1, 3)] {
    if share != Share(share.pitch, Fraction { top, bottom }) { continue }
    return if top == bottom { "{share.pitch}" } else { "{share.pitch}({top}/{bottom})" }
  }

  panic("no test here types that number")
}

expect as_read(" d F#4 |\u{a0}bb3") == "D4 F#4 Bb3"
expect as_read("G(3)~A B~a(.5)~g#2(1/3)") == "G4(3/1)~A4 B4~A4(5/10)~G#2(1/3)"

test "a # straight after a pitch's letter is a sharp, and any other starts a comment" {
  (typed, meant) = each(
    ("C# D", "C#4 D4"),
    ("C #D", "C4"),
    ("C4# D", "C4"),
    ("C#5#another", "C#5"),
    ("C## D", "C#4"),
    ("b# D", "B#4 D4"),
    ("bb# D", "Bb4"),
    ("C~d#\u{a0}e#", "C4~D#4 E#4"),
    ("C~D(2)# E", "C4~D4(2/1)"),
    ("C |# D", "C4"),
    ("# C# D", ""),
  )
  expect as_read(typed) == meant
}

test "a bad pitch is refused, and quoted" {
  bad = each("H4", "C7", "C#sharp", "do", "C,", "C|D", "|:", ":|", "_", "(2)", "C♯")
  expect as_read(each("C {bad} D", "C~{bad}"))
    == "\"{bad}\" isn't a pitch, which looks like G, F# or Bb3, in an octave from 2 to 6"
}

test "a slur has no loose ends" {
  bad = each("~", "C~", "~C", "C~~D")
  expect as_read("C {bad} D") == "\"{bad}\" needs a pitch on each side of its ~"
}

test "only a slur's pitches have numbers, which are written as lengths are" {
  lone = each("G(3)", "G(1)")
  expect as_read(lone) == "\"{lone}\" has a number, which only the pitches of a slur can have"
  bad = each("G(0)", "G()", "G(2", "G(2)4", "G(2)(2)", "G(-1)", "G(1/0)")
  expect as_read("{bad}~A") == "the number in \"{bad}\" should look like (2), (1.5) or (1/3)"
}
