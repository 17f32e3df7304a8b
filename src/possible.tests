import random
import ./fraction { Fraction }
import ./rollout { follow }
import ./samples { Scenario, random_scenario }

// What's possible turns on builds that run out, and on reports that are certain or never sent. So
// these rollouts are tiny and many.
test "what's found possible is just what has an exact chance above zero" (seed: u32) {
  var rng = random.new(seed)
  for _ in 0..20 {
    Scenario { plan, affected, reporting } = random_scenario(edit rng, most_cars: 2, steps: 2)
    endings = follow(plan, affected, reporting).endings
    var halted = Fraction.of(0)
    for at, possible in possibilities(plan, affected, reporting) {
      halted = halted.add(endings.halt_before(at))
      expect possible == Possible {
        can_start: not halted.is_one(),
        can_fail_to_start: not halted.is_zero(),
        can_halt: not endings.halt_before(at).is_zero(),
      }
    }
  }
}
