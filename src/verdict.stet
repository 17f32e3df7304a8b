// Chooses among plans, given their figures.

part proofs/verdict

import ./assessment { Assessment, Method }
import ./figures { chance_as_printed }
import ./fleet { Cars }
import ./fraction { Fraction }
import ./reporting { Chance }

// `standings` is in the order of the study's plans, and `recommended` is an index into it.
pub data Verdict { standings: List<Standing>, recommended: Size? }

// What a plan is judged by. `cars_short` is how many fewer cars it updates than the plan that
// updates the most, even if that one is ruled out.
pub data Standing {
  cars_short: Cars,
  is_ruled_out: Bool,
  worst_case: Fraction,
  needless_halt: Fraction,
}

pub fn Standing.is_passed_over(self) -> Bool { @cars_short > 0 }

// Only a plan that competes can be recommended, or named in a tie.
fn Standing.competes(self) -> Bool { not @is_passed_over() and not @is_ruled_out }

pub fn Standing.ties_with(self, other: Standing) -> Bool {
  claim result
    == (@cars_short == other.cars_short == 0
      and not @is_ruled_out
      and not other.is_ruled_out
      and @worst_case.is_at_most(other.worst_case)
      and other.worst_case.is_at_most(@worst_case))

  @competes() and other.competes() and @worst_case.compare(other.worst_case) == 0
}

// Recommends the competitor with the mildest worst case. A tie goes to the plan that's least likely
// to halt needlessly, and then to the first.
pub fn verdict_on(assessments: [Assessment], limit: Chance?) -> Verdict {
  require assessments.size > 0

  // Each plan is judged by its own figures.
  claim result.standings.size == assessments.size
  claim every at, each in assessments {
    result.standings[at].is_ruled_out == is_ruled_out(each, limit)
      and result.standings[at].worst_case == each.worst_case()
      and result.standings[at].needless_halt == compared_halt(each)
  }

  // Its shortfall is from the most cars that any plan updates.
  claim any standing in result.standings { standing.cars_short == 0 }
  claim every at, each in assessments {
    result.standings[at].cars_short + each.cars_updated
      == result.standings[0].cars_short + assessments[0].cars_updated
  }

  claim if result.recommended is some(best) {
    best < assessments.size and not is_ruled_out(assessments[best], limit)
  }

  // There's no choice only if each plan is ruled out or passed over.
  claim if result.recommended is none {
    every each in assessments {
      is_ruled_out(each, limit)
        or any other in assessments { each.cars_updated < other.cars_updated }
    }
  }

  // No plan wins by leaving out cars that another would update, even one that's ruled out.
  claim if result.recommended is some(best) {
    every other in assessments { other.cars_updated <= assessments[best].cars_updated }
  }

  claim if result.recommended is some(best) {
    every other in assessments {
      if other.cars_updated == assessments[best].cars_updated and not is_ruled_out(other, limit) {
        assessments[best].worst_case().is_at_most(other.worst_case())
      }
    }
  }

  // Whichever fault is real, the chosen plan does no worse than any competitor could.
  claim if result.recommended is some(best) {
    every other in assessments {
      if other.cars_updated == assessments[best].cars_updated and not is_ruled_out(other, limit) {
        every outcome in assessments[best].by_fault {
          any risked in other.by_fault {
            outcome.affected_reached.is_at_most(risked.affected_reached)
          }
        }
      }
    }
  }

  // Of the plans that tie with it, none is less likely to halt needlessly, and those that are
  // listed before it are likelier to.
  claim if result.recommended is some(best) { is_first_best(result.standings, best) }

  most_cars = assessments.map(each => each.cars_updated).max() else panic("there's a plan")
  standings = assessments.map(each => standing_of(each, most_cars, limit))
  recommended = first_best(standings)
  Verdict { standings, recommended }
}

fn standing_of(assessment: Assessment, most_cars: Cars, limit: Chance?) -> Standing {
  claim result.cars_short == most_cars - assessment.cars_updated
  claim result.is_ruled_out == is_ruled_out(assessment, limit)
  claim result.worst_case == assessment.worst_case()
  claim result.needless_halt == compared_halt(assessment)

  Standing {
    cars_short: most_cars - assessment.cars_updated,
    is_ruled_out: is_ruled_out(assessment, limit),
    worst_case: assessment.worst_case(),
    needless_halt: compared_halt(assessment),
  }
}

// A plan that's exactly at the limit isn't ruled out.
pub fn is_ruled_out(assessment: Assessment, limit: Chance?) -> Bool {
  limit is some(most) and compared_halt(assessment).compare(compared(most, assessment.method)) > 0
}

fn compared_halt(assessment: Assessment) -> Fraction {
  compared(assessment.needless_halt(), assessment.method)
}

// Returns the value that a chance is compared on. An average needs no such step, since one that
// comes from bounds is already as printed.
fn compared(chance: Chance, method: Method) -> Chance {
  match method {
    :fractions => chance
    :bounds => chance_as_printed(chance)
  }
}

// Returns the index of the first competitor that no other beats, if any plan competes.
fn first_best(standings: [Standing]) -> Size? {
  claim if result is some(best) {
    is_first_best(standings, best)
  } else {
    every each in standings { not each.competes() }
  }

  var best: Size? = none
  for at, candidate in standings {
    // The order is transitive, so a plan that beats the best so far beats all that came before.
    invariant if best is some(leader) {
      is_first_best(standings[..at], leader)
    } else {
      every each in standings[..at] { not each.competes() }
    }

    if not candidate.competes() { continue }
    if best is some(leader) and not candidate.beats(standings[leader]) { continue }
    best = at
  }

  best
}

fn Standing.beats(self, other: Standing) -> Bool {
  claim result == not other.is_as_good_as(self)
  claim if result { @is_as_good_as(other) }

  order = @worst_case.compare(other.worst_case)
  order < 0 or (order == 0 and @needless_halt.compare(other.needless_halt) < 0)
}
