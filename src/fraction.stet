// Exact fractions of any size, which every other type in the package is built on.
part runs, sums

import big { Integer }
import decimal
import ./amount { Amount }
import ./rational { Rational, exact, same_is_transitive, same_sum }

// It's always in lowest terms, so that it stays small. Only its text and `terms` would show if it
// weren't.
pub type Fraction { numerator: Integer, denominator: Integer }
  claim @denominator.value() > 0

// The number that a Fraction stands for, for use in claims.
pub spec fn Fraction.value(self) -> Rational {
  Rational { top: @numerator.value(), bottom: @denominator.value() }
}

// The proofs can't rely on lowest terms, since big's `gcd` is only tested.
Fraction is Equal {
  fn equals(self, other: Self) -> Bool {
    claim result == @value().same(other.value())

    @compare(other) == 0
  }
}

pub Fraction is Shown {
  fn text(self) -> Text {
    if @denominator.to_int() == 1 { "{@numerator}" } else { "{@numerator}/{@denominator}" }
  }
}

pub fn Fraction.from_int(n: Int) -> Fraction {
  claim result.value() == exact(n)

  Fraction { numerator: Integer.from_int(n), denominator: Integer.from_int(1) }
}

pub fn Fraction.new(numerator: Int, denominator: Int) -> Fraction {
  require denominator > 0
  claim result.value().same(Rational { top: numerator, bottom: denominator })

  reduced(Integer.from_int(numerator), Integer.from_int(denominator))
}

// Reads a decimal number, such as "-12.50" or "1.2e7", without rounding it. Returns none for
// anything else, and for a number of more than `max_digits` digits once it's written out, since
// "1e999999999999" would otherwise fill the memory.
pub fn Fraction.parse(text: Str, max_digits: Size = big.max_decimal_digits) -> Fraction? {
  written = try decimal.split(text)
  (digits, exponent) = written.significant()
  if digits.is_empty() { return Fraction.from_int(0) }
  if exponent > max_digits - digits.size or exponent < -max_digits { return none }

  magnitude = try Integer.parse_decimal(digits, max_digits)
  numerator = if written.is_negative { magnitude.neg() } else { magnitude }
  reduced(numerator.mul(power_of_ten(max(exponent, 0))), power_of_ten(max(-exponent, 0)))
}

// Returns the number that the float prints as, so 0.1 is 1/10, or none for NaN or an infinity.
// An F32 gains digits as it's widened to an F64, so use `Fraction.parse("{x}")` for one.
pub fn Fraction.from_float(x: F64) -> Fraction? { Fraction.parse("{x}") }

// Returns the nearest float, or none if the number is too large for one.
pub fn Fraction.to_float(self) -> F64? { @numerator.divide_to_float(@denominator) }

// Writes the number with exactly `places` decimals. One that rounds to zero has no sign.
pub fn Fraction.to_fixed(self, places: Size, rounding: Round = :half_up) -> Text {
  units = @numerator.mul(power_of_ten(places)).div_rounded(@denominator, rounding)
    else panic("a denominator isn't zero")
  sign = if units.negative { "-" } else { "" }
  digits = units.magnitude.decimal().pad_start(places + 1, '0')
  if places == 0 { return "{sign}{digits}" }
  "{sign}{digits.first_bytes(digits.size - places)}.{digits.last_bytes(places)}"
}

// Does what `to_fixed` does, and puts a + before a number that rounds to more than zero.
pub fn Fraction.to_signed_fixed(self, places: Size, rounding: Round = :half_up) -> Text {
  text = @to_fixed(places, rounding)
  if @sign() > 0 and text.bytes.any(byte => byte is '1'..='9') { "+{text}" } else { text }
}

// Returns the numerator and the positive denominator, in lowest terms.
pub fn Fraction.terms(self) -> (Integer, Integer) { (@numerator, @denominator) }

// Returns how many 64-bit words its terms take, which decides how slow arithmetic on it is.
internal fn Fraction.length(self) -> Int { words(@numerator) + words(@denominator) }

fn words(n: Integer) -> Int { n.magnitude.limbs.size }

// Returns -1, 0 or 1, as the number is negative, zero or positive.
pub fn Fraction.sign(self) -> Int {
  claim result == if @value().top < 0 { -1 } else if @value().top == 0 { 0 } else { 1 }

  if @numerator.is_zero() { 0 } else if @numerator.negative { -1 } else { 1 }
}

// Returns -1, 0 or 1, as this number is less than, equal to or greater than the other.
pub fn Fraction.compare(self, other: Fraction) -> Int {
  claim result == @value().order(other.value())

  @numerator.mul(other.denominator).compare(other.numerator.mul(@denominator))
}

pub fn Fraction.negated(self) -> Fraction {
  claim result.value() == @value().negated()

  Fraction { numerator: @numerator.neg(), denominator: @denominator }
}

pub fn Fraction.plus(self, other: Fraction) -> Fraction {
  claim result.value().same(@value().plus(other.value()))

  // Only a factor that the denominators share can cancel (Knuth, TAOCP 4.5.1). So adding a short
  // fraction to a long total never takes the gcd of two long numbers, which is far slower.
  (mine, theirs, common) = cancel(@denominator, other.denominator)
  (numerator, rest, _) = cancel(@numerator.mul(theirs).add(other.numerator.mul(mine)), common)
  Fraction { numerator, denominator: mine.mul(theirs).mul(rest) }
}

pub fn Fraction.minus(self, other: Fraction) -> Fraction {
  claim result.value().same(@value().minus(other.value()))

  @plus(other.negated())
}

pub fn Fraction.times(self, other: Fraction) -> Fraction {
  claim result.value().same(@value().times(other.value()))

  // Canceling first keeps one side of each gcd short, as in `plus`.
  (my_top, their_bottom, _) = cancel(@numerator, other.denominator)
  (their_top, my_bottom, _) = cancel(other.numerator, @denominator)
  Fraction { numerator: my_top.mul(their_top), denominator: my_bottom.mul(their_bottom) }
}

// Divides by a positive number, which is the only kind that a percentage can be taken of.
pub fn Fraction.over(self, base: Fraction) -> Fraction {
  require base.sign() > 0
  claim result.value().same(@value().over(base.value()))

  @times(base.reciprocal())
}

internal fn Fraction.reciprocal(self) -> Fraction {
  require @sign() > 0
  claim result.value() == Rational { top: @value().bottom, bottom: @value().top }

  Fraction { numerator: @denominator, denominator: @numerator }
}

pub fn power_of_ten(exponent: Size) -> Integer {
  claim result.value() > 0 and result.value() == 10.power(exponent)

  proof powers_agree(exponent)
  Integer.from_int(10).pow(exponent)
}

// big's claims have their own word for a power.
proof fn powers_agree(exponent: Int) {
  require exponent >= 0
  claim big.power(10, exponent) == 10.power(exponent)

  if exponent > 0 { powers_agree(exponent - 1) }
}

pub fn reduced(top: Integer, bottom: Integer) -> Fraction {
  proved require bottom.value() > 0
  claim result.value().same(Rational { top: top.value(), bottom: bottom.value() })

  (numerator, denominator, _) = cancel(top, bottom)
  Fraction { numerator, denominator }
}

// Returns both numbers divided by their greatest common divisor, and then that divisor.
fn cancel(a: Integer, b: Integer) -> (Integer, Integer, Integer) {
  proved require b.value() > 0
  claim result.1.value() > 0 and result.2.value() > 0
  claim a.value() == result.0.value() * result.2.value()
  claim b.value() == result.1.value() * result.2.value()

  common = a.magnitude.gcd(b.magnitude).to_integer()
  (divide_exactly(a, common), divide_exactly(b, common), common)
}

fn divide_exactly(n: Integer, factor: Integer) -> Integer {
  claim factor.value() != 0 and n.value() == result.value() * factor.value()

  division = n.div_rem_truncated(factor) else panic("a gcd with a positive number isn't zero")
  if not division.remainder.is_zero() { panic("a gcd divides both of its numbers") }
  division.quotient
}
