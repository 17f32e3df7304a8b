test "each halt is the fall in the chance of starting" {
  endings = Endings([Fraction.of(1), Fraction.of(3, 4), Fraction.of(6, 8), Fraction.of(1, 6)])
  expect List.filled_by(4, at => endings.halt_before(at).exact_text()) == ["0", "1/4", "0", "7/12"]
  expect (endings.finish().exact_text(), endings.any_halt().exact_text()) == ("1/6", "5/6")
}
