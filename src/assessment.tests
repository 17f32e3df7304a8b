import ./endings { Endings }
import ./samples { small_study }
import ./verdict { verdict_on }

test "assesses each plan against each fault" {
  assessments = assess(Study.parse(small_study), :fractions)
  reached =
    assessments.map(each => each.by_fault.map(outcome => outcome.affected_reached.exact_text()))

  // For the first plan and the brakes: 2/5 * 1 + 3/5 * 9/10 * 2.
  expect reached == [["37/25", "57/25"], ["81/50", "9/4"]]
  expect assessments.map(each => each.needless_halt().exact_text()) == ["1/10", "19/100"]
  expect assessments.map(each => each.worst_fault()) == [1, 1]
  expect assessments.map(each => each.cars_updated) == [5, 5]
  expect verdict_on(assessments, none).recommended == 1
}

// Returns the figures of a plan that updates ten cars, and reaches these many under each fault.
pub fn made_up(reached: [Int], needless_percent: Int) -> Assessment {
  endings = Endings([Fraction.of(1), Fraction.of(100 - needless_percent, 100)])
  Assessment {
    method: :fractions,
    cars_updated: 10,
    without_fault: Outcome { endings, affected_reached: Fraction.of(0) },
    by_fault: reached.map(cars => Outcome { endings, affected_reached: Fraction.of(cars) }),
  }
}

test "of the faults that tie for worst, the first is named" {
  expect made_up([3, 7, 7, 1], 0).worst_fault() == 1
}
