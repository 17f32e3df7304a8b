// The chances of the ways that a rollout can end.

import big { Nat }
import ./fraction { Fraction, common_denominator, nat }

// A weight divided by `whole` is a chance. `halts[i]` is for wave i being the first not to start.
pub type Endings {
  whole: Nat,
  halts: List<Nat>,
  finishes: Nat,
  pub readonly starts: ProofOnly<List<Fraction>>,
} where not whole.is_zero()
  claim follow_from(@starts, @halts, @finishes, @whole)
  // The chances of halting at each wave and of finishing total exactly one.
  claim @halts.sum(weight => weight.value()) + @finishes.value() == @whole.value()

// The first wave is halted whenever it doesn't start, and each other whenever the one before it
// starts and it doesn't. The rollout finishes whenever its last wave starts.
spec fn follow_from(starts: [Fraction], halts: [Nat], finishes: Nat, whole: Nat) -> Bool {
  halts.size == starts.size
    and chance_after(starts, starts.size).is_ratio(finishes.value(), whole.value())
    and every at, halt in halts {
      is_drop(chance_after(starts, at), starts[at], halt.value(), whole.value())
    }
}

// The chance that the first `waves` waves all start.
pub spec fn chance_after(starts: [Fraction], waves: Int) -> Fraction {
  if 0 < waves <= starts.size { starts[waves - 1] } else { one }
}

const one = Fraction.of(1)

// `before` minus `after` is exactly `weight / whole`.
spec fn is_drop(before: Fraction, after: Fraction, weight: Int, whole: Int) -> Bool {
  opaque

  weight * before.denominator.value() * after.denominator.value()
    == whole * (
      before.numerator.value() * after.denominator.value()
        - after.numerator.value() * before.denominator.value()
    )
}

proof fn weights_subtract(before: Fraction, after: Fraction, from: Int, to: Int, whole: Int) {
  require before.is_ratio(from, whole), after.is_ratio(to, whole)
  claim is_drop(before, after, from - to, whole)
  claim if to <= from { after.is_at_most(before) }
}

// Limits on two waves' chances of starting, each over `below`, limit the halt between them.
pub proof fn Endings.halt_is_between(
  self,
  wave: Size,
  before: (Int, Int),
  after: (Int, Int),
  below: Int,
) {
  require wave < @starts.size, below > 0
  require chance_after(@starts, wave).is_between(before.0, before.1, below)
  require @starts[wave].is_between(after.0, after.1, below)
  claim @halt_before(wave).is_between(before.0 - after.1, before.1 - after.0, below)

  drop_is_between(
    chance_after(@starts, wave),
    @starts[wave],
    @halts[wave].value(),
    @whole.value(),
    before,
    after,
    below,
  )
}

proof fn drop_is_between(
  from: Fraction,
  to: Fraction,
  weight: Int,
  whole: Int,
  before: (Int, Int),
  after: (Int, Int),
  below: Int,
) {
  require is_drop(from, to, weight, whole), whole > 0, below > 0
  require from.is_between(before.0, before.1, below), to.is_between(after.0, after.1, below)
  claim (before.0 - after.1) * whole <= weight * below <= (before.1 - after.0) * whole

  spec both = from.denominator.value() * to.denominator.value()
  spec drop = from.numerator.value() * to.denominator.value()
    - to.numerator.value() * from.denominator.value()
  prove weight * both == whole * drop
  prove (before.0 - after.1) * whole * both
    <= weight * below * both
    <= (before.1 - after.0) * whole * both
}

// Limits on the last wave's chance of starting are limits on finishing, and so on halting at all.
pub proof fn Endings.finish_is_between(self, low: Int, high: Int, below: Int) {
  require below > 0, chance_after(@starts, @starts.size).is_between(low, high, below)
  claim @finish().is_between(low, high, below)
  claim @any_halt().is_between(below - high, below - low, below)
}

// Takes the chance that each wave starts, and panics if that ever rises.
pub fn Endings.new(starts: [Fraction]) -> Endings {
  claim result.starts == starts

  // No wave is likelier to start than the one before it, and none is more than certain.
  claim every at, start in starts { start.is_at_most(chance_after(starts, at)) }

  whole = common_denominator(starts)
  var halts = List<Nat>(), running = whole
  for at, start in starts {
    // Each halt takes exactly what the rollout loses, so nothing goes missing.
    invariant halts.sum(weight => weight.value()) + running.value() == whole.value()
    invariant halts.size == at and chance_after(starts, at).is_ratio(running.value(), whole.value())
    invariant every earlier, halt in halts {
      is_drop(chance_after(starts, earlier), starts[earlier], halt.value(), whole.value())
    }

    still_running = start.numerator_over(whole)
    proof weights_subtract(
      chance_after(starts, at),
      start,
      running.value(),
      still_running.value(),
      whole.value(),
    )
    halts.push(running.checked_sub(still_running) else panic("a halted rollout never resumes"))
    running = still_running
  }

  Endings { whole, halts, finishes: running, starts: proof_only(starts) }
}

pub fn Endings.halt_before(self, wave: Size) -> Fraction {
  claim result.is_ratio(@halts[wave].value(), @whole.value())

  Fraction { numerator: @halts[wave], denominator: @whole }
}

pub fn Endings.finish(self) -> Fraction {
  claim result.is_ratio(@finishes.value(), @whole.value())

  Fraction { numerator: @finishes, denominator: @whole }
}

pub fn Endings.any_halt(self) -> Fraction {
  claim result.denominator == @whole
  claim result.numerator.value() + @finishes.value() == @whole.value()

  var weight = nat(0)
  for at, halt in @halts {
    invariant weight.value() == @halts[..at].sum(each => each.value())

    weight = weight.add(halt)
  }

  Fraction { numerator: weight, denominator: @whole }
}
