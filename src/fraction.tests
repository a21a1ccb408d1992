import sim
import tasks

type Top = Int where -60 <= it <= 60
type Bottom = Int where 1 <= it <= 60

// Prints a fraction in lowest terms, using only Ints.
fn lowest_terms(top: Int, bottom: Int) -> Text {
  common = Int(top.gcd(bottom))
  if bottom == common { "{top / common}" } else { "{top / common}/{bottom / common}" }
}

test "arithmetic gives the schoolbook answer in lowest terms" (
  a: Top,
  b: Bottom,
  c: Top,
  d: Bottom,
) {
  x = Fraction(a, b)
  y = Fraction(c, d)
  expect "{x.plus(y)}" == lowest_terms(a * d + c * b, b * d)
  expect "{x.minus(y)}" == lowest_terms(a * d - c * b, b * d)
  expect "{x.times(y)}" == lowest_terms(a * c, b * d)
  if c > 0 { expect "{x.over(y)}" == lowest_terms(a * d, b * c) }
  expect x.compare(y) == (a * d - c * b).sign()
  expect (x == y) == (a * d == c * b)
}

expect "{Fraction(1, 6).minus(Fraction(1, 6))}" == "0"
expect Fraction(-6, 4).terms() == (Integer.from_int(-3), Integer.from_int(2))

test "a divisor that isn't positive panics" {
  sim.allow_panics(2)
  divisor = each(0, -2)
  expect tasks.isolated(() => Fraction(1, divisor)) fails
  expect tasks.isolated(() => Fraction(1, 1).over(Fraction.from_int(divisor))) fails
}

test "numbers can outgrow an Int" {
  lowest = Fraction.from_int(Int.min_value())
  expect "{lowest.negated()}" == "9223372036854775808"
  expect "{lowest.times(lowest).over(Fraction(3, 1))}" == "85070591730234615865843651857942052864/3"
}

expect Fraction.parse("-12.50") == Fraction(-25, 2)
expect Fraction.parse("+1.2e3") == Fraction(1200, 1)
expect Fraction.parse("-0.00e999999999999") == Fraction(0, 1)
expect Fraction.parse(each("", ".", "1,5", " 1", "5%", "1/2", "inf")) is none
expect Fraction.parse(each("1e999999999999999999999", "1e-999999999999999999999")) is none
expect Fraction.parse(each("999", "1e2", "0.001", "1.23"), max_digits: 3) is not none
expect Fraction.parse(each("9999", "1e3", "0.0001", "1.234"), max_digits: 3) is none
expect Fraction.parse(each("9".repeat(5_000), "1e4999", "1e-5000")) is not none
expect Fraction.parse(each("9".repeat(5_001), "1e5000", "1e-5001")) is none
expect Fraction.parse("9".repeat(5_001), max_digits: 5_001) is not none

expect Fraction.from_float(0.1) == Fraction(1, 10)
expect Fraction.from_float(each(0.0 / 0.0, F64.infinity())) is none
expect Fraction.parse("1e400")?.to_float() is none

test "an F32 gains digits as it's widened, unless its text is parsed" {
  tenth: F32 = 0.1
  expect Fraction.from_float(tenth) == Fraction(10_000_000_149_011_612, 10.pow(17))
  expect Fraction.parse("{tenth}") == Fraction(1, 10)
}

test "a finite float comes back unchanged" (x: F64) {
  if x.is_finite() { expect Fraction.from_float(x)?.to_float() == x }
}

test "so do the largest and smallest floats" {
  x = each(F64.max_value(), F64.from_bits(1))
  expect Fraction.from_float(x)?.to_float() == x
}

expect Fraction(2, 3).to_fixed(2) == "0.67"
expect Fraction(-1, 8).to_fixed(2) == "-0.13"
expect Fraction(-1, 8).to_fixed(2, :half_even) == "-0.12"
expect Fraction(1999, 2).to_fixed(0) == "1000"
expect Fraction(1, 20).to_signed_fixed(1) == "+0.1"
expect Fraction(each(-1, 0, 1), 21).to_signed_fixed(1) == "0.0"

test "text is rounded to the nearest digit by default, with ties away from zero" {
  (hundredths, digits) = each((24, "0.2"), (25, "0.3"), (35, "0.4"))
  (above, below) = (Fraction(hundredths, 100), Fraction(-hundredths, 100))
  expect above.to_fixed(1) == digits and above.to_signed_fixed(1) == "+{digits}"
  expect below.to_fixed(1) == "-{digits}" and below.to_signed_fixed(1) == "-{digits}"
}

test "the sign is that of the rounded number" {
  (hundredths, places, rounding) = (each(-100..=100), each(0, 1), each(Round.all))
  units = hundredths.mul_div(10.pow(places), 100, rounding) else panic("that fits in an Int")
  plus = if units > 0 { "+" } else { "" }
  expect Fraction(hundredths, 100).to_signed_fixed(places, rounding)
    == "{plus}{decimal.text(units, places)}"
}

test "text is rounded as a Decimal is" (top: i32, bottom: Bottom, rounding: Round) {
  thousandths = Int(top).mul_div(1000, bottom, rounding) else panic("that fits in an Int")
  text = Fraction(top, bottom).to_fixed(3, rounding)
  expect text == decimal.text(thousandths, 3)
  expect Fraction.parse(text) == Fraction(thousandths, 1000)
}
