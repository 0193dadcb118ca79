import ./samples

test "the start and a long pause get a countdown, but a short pause or a long note doesn't" {
  expect countdowns(samples.timed("a _(3.999) b(9.001) c _(2) _(2) d"))
    == [Countdown { start: 2000, step: 1000 }, Countdown { start: 21_000, step: 1000 }]
}

test "a countdown is in the tempo of what comes next" {
  expect countdowns(samples.timed("a _(4)\ntempo: 100\nb"))[1]
    == Countdown { start: 8200, step: 600 }
}

expect step_for(250) == 500
expect step_for(2000) == 1000
