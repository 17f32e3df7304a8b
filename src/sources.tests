import ./samples { builds_of, fleet_of }

test "a wave takes in what the latest waves in its builds left, and the builds that had none" {
  var plan = Plan("trials", 1, fleet_of([10, 20, 30, 40]))
  for letters in ["a", "bc", "a", "abcd", "abcd"] {
    plan.add_wave(0, builds_of(letters), :exactly(2))
  }

  expect sources_of(plan) == [
    Source { left_by: [], untouched: builds_of("a"), waiting: 10 },
    Source { left_by: [], untouched: builds_of("bc"), waiting: 50 },
    Source { left_by: [0], untouched: builds_of(""), waiting: 8 },
    Source { left_by: [2, 1], untouched: builds_of("d"), waiting: 94 },
    Source { left_by: [3], untouched: builds_of(""), waiting: 92 },
  ]
}
