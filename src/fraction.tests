type Top = Int where -60 <= it <= 60
type Bottom = Int where 1 <= it <= 60

// Prints a fraction in lowest terms, using only Ints.
fn reduced(top: Int, bottom: Int) -> Text {
  common = Int(top.gcd(bottom))
  if bottom == common { "{top / common}" } else { "{top / common}/{bottom / common}" }
}

test "arithmetic gives the schoolbook answer in lowest terms" (
  a: Top,
  b: Bottom,
  c: Top,
  d: Bottom,
) {
  x = Fraction(a, b)
  y = Fraction(c, d)
  expect "{x.plus(y)}" == reduced(a * d + c * b, b * d)
  expect "{x.minus(y)}" == reduced(a * d - c * b, b * d)
  expect "{x.times(y)}" == reduced(a * c, b * d)
  if c > 0 { expect "{x.over(y)}" == reduced(a * d, b * c) }
  expect x.compare(y) == (a * d - c * b).sign()
  expect (x == y) == (a * d == c * b)
}

expect "{Fraction(1, 6).minus(Fraction(1, 6))}" == "0"
expect Fraction(-6, 4).terms() == (Integer.from_int(-3), Integer.from_int(2))

test "numbers can outgrow an Int" {
  lowest = Fraction.from_int(Int.min_value())
  expect "{lowest.negated()}" == "9223372036854775808"
  expect "{lowest.times(lowest).over(Fraction(3, 1))}" == "85070591730234615865843651857942052864/3"
}
