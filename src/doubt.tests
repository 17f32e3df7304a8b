test "the exponent is Chernoff's, or a little less, at any size" (lower: Cars, higher: Positive) {
  if lower > higher { return }
  gap = F64(higher - lower)
  exact = gap * gap / (2.0 * F64(higher)) / F64(2).ln()
  expect 0.99 * exact - 2.0 <= F64(halvings_between(lower, higher)) <= exact
}
