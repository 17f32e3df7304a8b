// What makes a competitor the best, and the rules that take two calls to state.

part of verdict

// The plan at `best` competes and is as good as any that does, and no earlier one is its equal.
spec fn is_first_best(standings: [Standing], best: Int) -> Bool {
  0 <= best < standings.size and standings[best].competes() and every at, other in standings {
    if other.competes() {
      standings[best].is_as_good_as(other)
        and (at >= best or not other.is_as_good_as(standings[best]))
    }
  }
}

spec fn Standing.is_as_good_as(self, other: Standing) -> Bool {
  opaque

  claim if result { @worst_case.is_at_most(other.worst_case) }

  if other.worst_case.is_at_most(@worst_case) and @worst_case.is_at_most(other.worst_case) {
    @needless_halt.is_at_most(other.needless_halt)
  } else {
    @worst_case.is_at_most(other.worst_case)
  }
}

proof fn standings_are_ordered(first: Standing, second: Standing, third: Standing) {
  about first.is_as_good_as(second), second.is_as_good_as(third)
  claim if first.is_as_good_as(second) and second.is_as_good_as(third) {
    first.is_as_good_as(third)
  }
}

pub proof fn halts_are_compared_by_method(assessment: Assessment) {
  claim if compared_halt(assessment) returns value and assessment.needless_halt() returns halt {
    value == if assessment.method is :bounds { chance_as_printed(halt) } else { halt }
  }
}

pub proof fn limit_is_compared_by_method(assessment: Assessment, limit: Chance) {
  claim not is_ruled_out(assessment, none)
  claim if is_ruled_out(assessment, limit) returns is_out
      and assessment.needless_halt() returns halt {
    is_out != match assessment.method {
      :fractions => halt.is_at_most(limit)
      :bounds => chance_as_printed(halt).is_at_most(chance_as_printed(limit))
    }
  }
}

// Adding a plan that's passed over, anywhere in the list, changes neither the recommendation nor
// its ties. `longer` is `shorter` with that plan put in at `added`.
pub proof fn passed_over_plan_changes_nothing(
  shorter: [Assessment],
  longer: [Assessment],
  added: Size,
  limit: Chance?,
) {
  require longer.size == shorter.size + 1, added <= shorter.size
  require every at, each in shorter { identical(longer[moved(at, added)], each) }
  require any other in shorter { longer[added].cars_updated < other.cars_updated }

  claim if verdict_on(shorter, limit) returns before and verdict_on(longer, limit) returns after {
    (after.recommended is none) == (before.recommended is none)
  }

  claim if verdict_on(shorter, limit) returns before and verdict_on(longer, limit) returns after {
    if before.recommended is some(was) and after.recommended is some(now) {
      now == moved(was, added)
        and not after.standings[added].ties_with(after.standings[now])
        and every at, each in before.standings {
          after.standings[moved(at, added)].ties_with(after.standings[now])
            == each.ties_with(before.standings[was])
        }
    }
  }

  if verdict_on(shorter, limit) returns before and verdict_on(longer, limit) returns after {
    // The most cars are the same, so every other plan keeps its standing.
    prove every at, each in longer {
      if at != added { identical(each, shorter[unmoved(at, added)]) }
    }

    spec most_before = before.standings[0].cars_short + shorter[0].cars_updated
    spec most_after = after.standings[0].cars_short + longer[0].cars_updated
    prove every at, each in shorter { each.cars_updated <= most_after }
    prove every at, each in longer { each.cars_updated <= most_before }
    prove most_before == most_after
    prove after.standings[added].cars_short > 0
    prove every at, each in before.standings { after.standings[moved(at, added)] == each }

    // Each list's choice is in the other too, and is as good as any there.
    if before.recommended is some(was) { prove after.standings[moved(was, added)].competes() }
    if after.recommended is some(now) { prove before.standings[unmoved(now, added)].competes() }
  }
}

// Where the item at `at` is, once another has been put in at `added`.
spec fn moved(at: Int, added: Int) -> Int {
  if at < added { at } else { at + 1 }
}

// Where the item at `at` was before that.
spec fn unmoved(at: Int, added: Int) -> Int {
  if at < added { at } else { at - 1 }
}
