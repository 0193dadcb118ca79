import ./samples

test "the dot hops through short notes, sits on long ones and drops in after a pause" {
  expect hops(samples.timed("a(1/2) b(3) c _(4) d")) == [
    Hop { from: none, to: 0, takes_off: 3800, lands: 5000 },
    Hop { from: 0, to: 1, takes_off: 5000, lands: 5500 },
    Hop { from: 1, to: 2, takes_off: 7300, lands: 8500 },
    Hop { from: none, to: 3, takes_off: 12_300, lands: 13_500 },
  ]
}
