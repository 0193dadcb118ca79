import ./listener { Expected }
import ./samples

test "every pitch is in tune, and neither clicks nor clips, however short or long it is" {
  name = "{each("C", "D", "E", "F", "G", "A", "B")}{each("", "#", "b")}{each(2..=6)}"
  planned = samples.planned("tune: {name} {name} {name}~{name}\nla(.001) la(.013) la(1.4)")
  hertz = planned.syllables[0].tones[0].pitch.hertz()

  var sounds =
    [2000, 3000, 4000].map(start => Expected { hertz, start, end: start + 200, is_count: true })
  for (start, end) in [(5000, 5001), (5001, 5014), (5014, 5714), (5714, 6414)] {
    sounds.push(Expected { hertz, start, end })
  }

  listener.expect_to_hear(record(soundtrack.plan(planned)), sounds, length: 7414)
}
