// The changes and ledgers that the timing programs share. A known input comes from a formula, so
// that a job's figures can be written down.
import percentages { Change, Fraction, Row }
import random

type Usd = Decimal(2)

// The smallest and the largest number that may be drawn.
pub type Limits = (Int, Int)

pub fn random_int(edit rng: random.Rng, limits: Limits) -> Int {
  (smallest, largest) = limits
  smallest + rng.below(largest - smallest + 1)
}

// Changes of up to 2% either way.
pub fn random_two_decimal_changes(edit rng: random.Rng, count: Size) -> List<Change> {
  List.filled_by(count, _ => Change.from_percent(Fraction(random_int(edit rng, (-200, 200)), 100)))
}

// The same, with all of a float's digits.
pub fn random_float_changes(edit rng: random.Rng, count: Size) -> List<Change> {
  List.filled_by(count, _ => {
    Change.from_percent(Fraction.from_float(rng.float() * 4.0 - 2.0) else panic("that's finite"))
  })
}

// Changes of up to 1% either way.
pub fn known_two_decimal_changes(count: Size) -> List<Change> {
  List.filled_by(count, i => Change.from_percent(Fraction(37 * (i + 1) % 201 - 100, 100)))
}

// The same, with about as many digits as a float has.
pub fn known_fifteen_decimal_changes(count: Size) -> List<Change> {
  one = 10.pow(15)
  List.filled_by(count, i => {
    Change.from_percent(Fraction((i + 1) * 618_033_988_749_893 % (2 * one) - one, one))
  })
}

// 500,000 rows of 100,000 products, which are numbered from `first`.
pub fn random_ledger(
  edit rng: random.Rng,
  quantities: Limits,
  cents: Limits,
  first: Int = 0,
) -> List<Row> {
  List.filled_by(500_000, i => {
    name = "product {first + i % 100_000}"
    Row(name, random_int(edit rng, quantities), Usd.units(random_int(edit rng, cents)))
  })
}
