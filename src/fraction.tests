fn parsed(text: Str) -> Text? { Fraction.parse(text)?.exact_text() }

test "reads decimals, percentages and ratios exactly" {
  expect parsed(each("0.025", "2.5%", "1/40", "3/120", "00.0250")) == "1/40"
  expect parsed(each("1", "100%", "7/7", "1.0")) == "1"
  expect parsed(each("0", "0%", "0/9")) == "0"
  expect parsed("0.1000000000000000000001") == "1000000000000000000001/10000000000000000000000"
}

test "refuses text that isn't a plain decimal, percentage or ratio" {
  expect parsed(each("", "%", ".", ".5", "5.", "1.2.3", "-1", "+1", " 1", "1e-3", "é")) is none
  expect parsed(each("1/0", "1/", "/2", "1/2/3", "0.5/2", "1/2%", "5%%")) is none
}

type Denominator = u8 where it > 0

test "arithmetic agrees with small integers" (a: u8, b: Denominator, c: u8, d: Denominator) {
  left = Fraction.of(a, b)
  right = Fraction.of(c, d)
  expect left.compare(right) == (Int(a) * d - Int(c) * b).sign()
  expect left.add(right).compare(Fraction.of(Int(a) * d + Int(c) * b, Int(b) * d)) == 0
  expect left.mul(right).compare(Fraction.of(Int(a) * c, Int(b) * d)) == 0
  expect Fraction.parse(left.exact_text()) == left.reduced()
}
