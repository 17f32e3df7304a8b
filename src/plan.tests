import ./samples { builds_of, fleet_of }

fn empty_plan() -> Plan { Plan("trial", 1, fleet_of([10, 20, 30, 0])) }

test "the rest is whatever earlier waves left in those builds" {
  var plan = empty_plan()
  plan.add_wave(0, builds_of("a"), :exactly(4))
  plan.add_wave(0, builds_of("c"), :exactly(5))
  plan.add_wave(3, builds_of("ab"), :rest)
  expect plan.cars_left_out() == 25
  plan.add_wave(9, builds_of("abcd"), :rest)
  expect plan.waves.map(wave => wave.cars) == [4, 5, 26, 25]
  expect plan.cars_left_out() == 0
}

test "a wave that would update a car twice is refused" {
  var plan = empty_plan()
  plan.add_wave(0, builds_of("a"), :exactly(4))
  expect plan.add_wave(1, builds_of("a"), :exactly(7)) fails :too_few_cars(6)
  expect plan.add_wave(1, builds_of("ab"), :exactly(27)) fails :too_few_cars(26)
  plan.add_wave(1, builds_of("a"), :exactly(6))
  expect plan.add_wave(1, builds_of(each("a", "d", "")), :rest) fails :too_few_cars(0)
}

test "a wave can't take in just part of an earlier wave's builds" {
  var plan = empty_plan()
  plan.add_wave(0, builds_of("ab"), :exactly(4))
  expect plan.add_wave(1, builds_of(each("a", "bc")), :exactly(1)) fails :splits_wave(1)
}

test "waves are in order of their days" {
  var plan = empty_plan()
  plan.add_wave(5, builds_of("a"), :exactly(1))
  expect plan.add_wave(4, builds_of("b"), :exactly(1)) fails :starts_too_early(5)
}
