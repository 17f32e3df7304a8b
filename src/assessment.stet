// Runs every plan against every scenario, and finds the plan with the mildest worst case.

import parallel
import ./fleet { BuildNames }
import ./fraction { Fraction }
import ./plan { Plan }
import ./rollout { Outcome, follow }
import ./study { Study }

// `by_fault` is in the order of the study's faults.
pub data Assessment { without_fault: Outcome, by_fault: List<Outcome> } where by_fault.size > 0

// Returns an assessment for each of the study's plans, in order.
pub fn assess(study: Study) -> List<Assessment> {
  parallel.map(study.plans, plan => assess_plan(plan, study))
}

fn assess_plan(plan: Plan, study: Study) -> Assessment {
  (without_fault, by_fault) = parallel.both_complete(
    () => follow(plan, BuildNames(), study.reporting),
    () => parallel.map(study.faults, fault => follow(plan, fault.builds, fault.reporting)),
  )

  Assessment { without_fault, by_fault }
}

pub fn Assessment.needless_halt(self) -> Fraction { @without_fault.endings.any_halt() }

// Returns the index of the first fault that reaches the most affected cars.
pub fn Assessment.worst_fault(self) -> Size {
  claim result < @by_fault.size
  claim every outcome in @by_fault {
    outcome.affected_reached.is_at_most(@by_fault[result].affected_reached)
  }

  var worst = 0
  for at, outcome in @by_fault {
    if outcome.affected_reached.compare(@by_fault[worst].affected_reached) > 0 { worst = at }
  }

  worst
}

pub fn Assessment.worst_case(self) -> Fraction {
  claim @by_fault.any(outcome => outcome.affected_reached == result)
  claim every outcome in @by_fault { outcome.affected_reached.is_at_most(result) }

  @by_fault[@worst_fault()].affected_reached
}

// Returns the index of the plan with the mildest worst case. A tie goes to the plan that's least
// likely to halt needlessly, and then to the first.
pub fn mildest(assessments: [Assessment]) -> Size {
  require assessments.size > 0
  claim result < assessments.size
  claim every other in assessments {
    assessments[result].worst_case().is_at_most(other.worst_case())
  }

  // Whichever fault is real, the chosen plan does no worse than any other could.
  claim every other in assessments {
    every outcome in assessments[result].by_fault {
      any risked in other.by_fault { outcome.affected_reached.is_at_most(risked.affected_reached) }
    }
  }

  var best = 0
  for at, candidate in assessments {
    invariant 0 <= best < assessments.size
    invariant every earlier in assessments[..at] {
      assessments[best].worst_case().is_at_most(earlier.worst_case())
    }

    if candidate.beats(assessments[best]) { best = at }
  }

  best
}

fn Assessment.beats(self, other: Assessment) -> Bool {
  order = @worst_case().compare(other.worst_case())
  order < 0 or (order == 0 and @needless_halt().compare(other.needless_halt()) < 0)
}
