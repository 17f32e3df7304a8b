import ./assessment { made_up }
import ./endings { Endings }
import ./outcome { Outcome }

fn mildest(assessments: [Assessment], limit: Chance?) -> Size? {
  verdict_on(assessments, limit).recommended
}

test "the mildest worst case wins, whatever the average or the needless halts" {
  expect mildest([made_up([0, 9, 0], 0), made_up([8, 8, 8], 50), made_up([10, 0, 0], 0)], none) == 1
}

test "a tie goes to fewer needless halts, and then to the first plan" {
  expect mildest([made_up([5], 9), made_up([5], 2), made_up([5], 2), made_up([6], 0)], none) == 1
}

fn halting(in_a_million: Int, method: Method) -> Assessment {
  endings = Endings([Fraction.of(1), Fraction.of(1_000_000 - in_a_million, 1_000_000)])
  without_fault = Outcome { endings, affected_reached: Fraction.of(0) }
  Assessment { ..made_up([5], 0), method, without_fault }
}

test "needless halts that print alike are equal only if they come from bounds" {
  (method, best) = each((Method.fractions, 1), (Method.bounds, 0))
  expect mildest([halting(4, method), halting(1, method)], none) == best
}

test "a plan above the limit isn't chosen, however mild, and one exactly at it is" {
  plans = [made_up([9], 0), made_up([1], 20), made_up([5], 10)]
  (limit, best) = each((100, 1), (20, 1), (19, 2), (10, 2), (9, 0), (0, 0))
  expect mildest(plans, Fraction.of(limit, 100)) == best
}

test "no plan is chosen if all that update the most cars are ruled out" {
  short = Assessment { ..made_up([1], 0), cars_updated: 9 }
  expect mildest([made_up([5], 2), made_up([6], 3)], Fraction.of(1, 100)) is none
  expect mildest([short, made_up([5], 2)], Fraction.of(1, 100)) is none
}

test "a plan that's ruled out ties with no other" {
  (percent, is_tie) = each((2, true), (1, false))
  standings = verdict_on([made_up([5], 1), made_up([5], 2)], Fraction.of(percent, 100)).standings
  (calm, jumpy) = (standings[0], standings[1])
  expect jumpy.ties_with(calm) == is_tie and calm.ties_with(jumpy) == is_tie
}

test "with bounds, a needless halt and its limit are compared as both are printed" {
  // Each of these is in millionths, and is above its limit when they're compared exactly.
  (halt, limit, is_above_as_printed) = each(
    (10_004, 10_000, false),
    (10_005, 10_000, true),
    (10_004, 9_995, false),
    (10_000, 9_994, true),
    (1, 0, true),
    (4, 1, false),
    (5, 4, true),
    (999_999, 999_995, false),
    (1_000_000, 999_999, true),
  )

  most: Chance = Fraction.of(limit, 1_000_000)
  expect is_ruled_out(halting(halt, :fractions), most)
  expect is_ruled_out(halting(halt, :bounds), most) == is_above_as_printed
}
