// The chances of the ways that a rollout can end.

import big { Nat }
import ./fraction { Fraction, common_denominator, nat }

// A weight divided by `whole` is a chance. `halts[i]` is for wave i being the first not to start.
pub type Endings { whole: Nat, halts: List<Nat>, finishes: Nat } where not whole.is_zero()
  // The chances of halting at each wave and of finishing total exactly one.
  claim @halts.sum(weight => weight.value()) + @finishes.value() == @whole.value()

// Takes the chance that each wave starts.
pub fn Endings.new(starts: [Fraction]) -> Endings {
  claim result.halts.size == starts.size

  whole = common_denominator(starts)
  var halts = List<Nat>(), running = whole
  for start in starts {
    // Each halt takes exactly what the rollout loses, so nothing goes missing.
    invariant halts.sum(weight => weight.value()) + running.value() == whole.value()

    still_running = start.numerator_over(whole)
    halts.push(running.checked_sub(still_running) else panic("a halted rollout never resumes"))
    running = still_running
  }

  Endings { whole, halts, finishes: running }
}

pub fn Endings.halt_before(self, wave: Size) -> Fraction {
  Fraction { numerator: @halts[wave], denominator: @whole }
}

pub fn Endings.finish(self) -> Fraction { Fraction { numerator: @finishes, denominator: @whole } }

pub fn Endings.any_halt(self) -> Fraction {
  claim result.denominator == @whole
  claim result.numerator.value() + @finishes.value() == @whole.value()

  var weight = nat(0)
  for at, halt in @halts {
    invariant weight.value() == @halts[..at].sum(each => each.value())

    weight = weight.add(halt)
  }

  Fraction { numerator: weight, denominator: @whole }
}
