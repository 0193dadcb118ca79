import ./cues
import ./samples { planned }

const boat = """
  tempo: 120
  Row, row, row(2/3) your(1/3) boat,
  Gent(2/3)-ly(1/3) down(2/3) the(1/3) stream(2).
  |: Mer(1/3)-ri(1/3)-ly(1/3), :|x4
  Life(2/3) is(1/3) but(2/3) a(1/3) dream(2).
  """

test "a short, quick repeat doesn't make lines late" {
  expect planned(boat, rows: 4, lead: 2000).late_lines() == []
}

fn Show.words(self) -> Text {
  @lines.map(line => cues.words(@syllables_of(line))).join(" / ")
}

test "phrases share a row only when a line would be late, and the narrowest go first" {
  song = "tempo: 120\nGood-night!\nSleep!\nHush!\nSweet dreams!"
  expect planned(song, rows: 3, lead: 1000).words() == "Goodnight! / Sleep! / Hush! / Sweet dreams!"
  expect planned(song, rows: 3, lead: 1001).words() == "Goodnight! / Sleep! Hush! / Sweet dreams!"
}
