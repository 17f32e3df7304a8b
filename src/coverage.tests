import ./samples { builds_of, fleet_of }

fn late_names(plan: Plan) -> List<(Text, Size?)> {
  late_builds(plan).map(late => (late.build.name, late.first_wave))
}

test "names each build that the first day misses, and the first wave that can reach it" {
  var plan = Plan("trial", 1, fleet_of([10, 10, 10, 10, 0]))
  plan.add_wave(2, builds_of("a"), :exactly(1))
  plan.add_wave(2, builds_of("be"), :exactly(1))
  plan.add_wave(3, builds_of("abce"), :exactly(5))
  plan.add_wave(9, builds_of("abce"), :rest)
  expect late_names(plan) == [("c", 2), ("d", none), ("e", none)]
}

test "a first wave from the whole fleet leaves no build out" {
  var plan = Plan("trial", 1, fleet_of([1000, 1]))
  plan.add_wave(0, builds_of("ab"), :exactly(1))
  expect late_builds(plan).is_empty()
}
