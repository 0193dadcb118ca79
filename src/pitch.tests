expect parse("G") == Pitch { letter: :g, accidental: :natural, octave: 4 }
expect parse("f#5") == Pitch { letter: :f, accidental: :sharp, octave: 5 }
expect parse("bb3") == Pitch { letter: :b, accidental: :flat, octave: 3 }

test "a pitch is shown with a capital, its sharp or flat as typed, and its octave" {
  letter = each("A", "B", "C", "D", "E", "F", "G")
  sign = each("", "#", "b")
  (octave, shown) = each(("", 4), ("2", 2), ("3", 3), ("4", 4), ("5", 5), ("6", 6))
  expect parse("{each(letter, letter.lower_ascii())}{sign}{octave}")?.text()
    == "{letter}{sign}{shown}"
}

test "anything else isn't a pitch" {
  expect parse(each("", "H", "C1", "C7", "C04", "C44", "C+4", "C4#", "CB", "Cbb", "C#b", "é", "Cé"))
    is none
}

test "pitches have their usual frequencies" {
  names = "C D E F G A B F# Bb Cb B# C2 A5 B6".words().list()
  expect names.filter_map(name => parse(name)?.hertz().to_fixed(1)).join(" ")
    == "261.6 293.7 329.6 349.2 392.0 440.0 493.9 370.0 466.2 246.9 523.3 65.4 880.0 1975.5"
}
