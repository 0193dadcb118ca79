import ./samples

test "the dot hops through short notes, sits on long ones and drops in after a pause" {
  expect hops(samples.timed("a(1/2) b(3) c _(4) d"), replaced: [none, none, none, none]) == [
    Hop { from: none, to: 0, takes_off: 3800, lands: 5000, faded: 6000 },
    Hop { from: 0, to: 1, takes_off: 5000, lands: 5500, faded: 9000 },
    Hop { from: 1, to: 2, takes_off: 7300, lands: 8500, faded: 10_000 },
    Hop { from: none, to: 3, takes_off: 12_300, lands: 13_500, faded: 15_000 },
  ]
}

test "the dot vanishes if its line is replaced before it takes off, as quickly as it has to" {
  (replaced, faded) = each((6000, 6000), (6300, 6300), (7799, 6500), (7800, 6500))
  route = hops(samples.timed("a _(3) b"), [replaced, none])
  expect route[0].faded == faded and route[1].takes_off == 7800
  expect (route[1].from is none) == (replaced < 7800)
}
