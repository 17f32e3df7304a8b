import ./endings { Endings }
import ./samples { small_study }

test "assesses each plan against each fault" {
  assessments = assess(Study.parse(small_study), :fractions)
  reached =
    assessments.map(each => each.by_fault.map(outcome => outcome.affected_reached.exact_text()))

  // For the first plan and the brakes: 2/5 * 1 + 3/5 * 9/10 * 2.
  expect reached == [["37/25", "57/25"], ["81/50", "9/4"]]
  expect assessments.map(each => each.needless_halt().exact_text()) == ["1/10", "19/100"]
  expect assessments.map(each => each.worst_fault()) == [1, 1]
  expect assessments.map(each => each.cars_updated) == [5, 5]
  expect mildest(assessments) == 1
}

fn made_up(reached: [Int], needless_percent: Int) -> Assessment {
  endings = Endings([Fraction.of(1), Fraction.of(100 - needless_percent, 100)])
  Assessment {
    method: :fractions,
    cars_updated: 10,
    without_fault: Outcome { endings, affected_reached: Fraction.of(0) },
    by_fault: reached.map(cars => Outcome { endings, affected_reached: Fraction.of(cars) }),
  }
}

test "the mildest worst case wins, whatever the average or the needless halts" {
  expect mildest([made_up([0, 9, 0], 0), made_up([8, 8, 8], 50), made_up([10, 0, 0], 0)]) == 1
}

test "a tie goes to fewer needless halts, and then to the first plan" {
  expect mildest([made_up([5], 9), made_up([5], 2), made_up([5], 2), made_up([6], 0)]) == 1
}

test "of the faults that tie for worst, the first is named" {
  expect made_up([3, 7, 7, 1], 0).worst_fault() == 1
}

test "needless halts that print alike are equal only if they come from bounds" {
  (method, best) = each((Method.fractions, 1), (Method.bounds, 0))
  plans = [4, 1].map(in_a_million => {
    endings = Endings([Fraction.of(1), Fraction.of(1_000_000 - in_a_million, 1_000_000)])
    without_fault = Outcome { endings, affected_reached: Fraction.of(0) }
    Assessment { ..made_up([5], 0), method, without_fault }
  })

  expect mildest(plans) == best
}
