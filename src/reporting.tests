fn share(days: Days, numerator: Int, denominator: Int) -> DelayShare {
  DelayShare { days, share: Fraction.of(numerator, denominator) }
}

// The delays are out of order, and one is given twice.
fn sample_delays() -> Delays {
  Delays([share(5, 1, 6), share(0, 1, 4), share(2, 1, 3), share(0, 1, 4)])
}

test "a report counts from the day after it arrives" {
  delays = sample_delays()
  expect delays.whole == nat(12)
  weights = List.filled_by(8, day => "{delays.weight_in_time(10, 9 + day)}")
  expect weights.join(" ") == "0 0 6 6 10 10 10 12"
}

test "days far in the future don't overflow" {
  last_day = Int.max_value()
  delays = Delays([share(last_day, 1, 2), share(last_day - 1, 1, 2)])
  expect delays.weight_in_time(0, last_day) == nat(1)
  expect delays.weight_in_time(last_day, last_day) == nat(0)
}

test "shares have to total exactly one" {
  expect Delays([]) fails WrongTotal { .. }
  expect Delays([share(1, 1, 2), share(2, each(49, 51), 100)]) fails WrongTotal { .. }
}

test "odds are the chance of reporting times the share that has arrived" {
  reporting = Reporting {
    fault_chance: Fraction.of(1, 2),
    false_chance: Fraction.of(1, 5),
    delays: sample_delays(),
  }

  expect reporting.whole() == nat(120)
  expect reporting.odds(0, 3) == WaveOdds {
    affected: Odds { heard: nat(50), silent: nat(70) },
    unaffected: Odds { heard: nat(20), silent: nat(100) },
  }
}
