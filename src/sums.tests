type Top = Int where -60 <= it <= 60
type Bottom = Int where 1 <= it <= 60
type Usd = Decimal(2)
type Kilos = Decimal(3)

fn running_total(terms: [Fraction]) -> Fraction {
  var total = Fraction(0, 1)
  for term in terms { total = total.plus(term) }
  total
}

expect "{Fraction.sum([Fraction(11, 6), Fraction(-11, 6), Fraction(1, 3), Fraction(1, 6)])}"
  == "1/2"

expect "{Fraction.sum(List<Fraction>())}" == "0"
expect "{Fraction.sum<Int>([])}" == "0"
expect "{Fraction.sum([Int.max_value(), 1])}" == "9223372036854775808"
expect "{Fraction.sum([Usd(0.10), Usd(0.20)])}" == "3/10"
expect "{Fraction.sum([Int.min_value(), Int.min_value()])}" == "-18446744073709551616"

test "a thousand amounts add up to a short fraction" {
  expect "{Fraction.sum(List.filled_by(1_000, i => Fraction(1, (i + 1) * (i + 2))))}" == "1000/1001"
  expect "{Fraction.sum(List.filled_by(1_000, i => Kilos.units(i + 1)))}" == "1001/2"
}

test "a sum is what adding one term at a time gives, in lowest terms" (terms: [(Top, Bottom)]) {
  fractions = terms.map(((top, bottom)) => Fraction(top, bottom))
  expect Fraction.sum(fractions).terms() == running_total(fractions).terms()
  expect sum(fractions, batch_size: each(1, 3)).terms() == running_total(fractions).terms()
}

test "a long sum is in lowest terms too, even if distant terms cancel" {
  rises = List.filled_by(1_000, i => Fraction(i - 300, 1 + i * i))
  expect sum(rises).terms() == running_total(rises).terms()

  falls = rises.map(rise => rise.negated())
  expect "{sum(rises + falls)}" == "0"
  expect "{sum(rises + [Fraction(-2, 7)] + falls)}" == "-2/7"
}

// Denominators of many words. Some divide others, some share a part, and some share nothing.
fn long_factors() -> List<Fraction> {
  (x, y) = (Integer.from_int(10).pow(400), Integer.from_int(7).pow(450))
  bottoms = [x, y, x.mul(y), x.pow(5), Integer.from_int(30).pow(200), Integer.from_int(1)]
  copy bottoms.map(bottom => reduced(Integer.from_int(11).pow(300), bottom))
}

test "so is a sum of terms with long denominators" (terms: [(Top, Bottom, u8)]) {
  (factors, kinds) = (long_factors(), each(1, 2, 6))
  fractions =
    terms.map(((top, bottom, kind)) => Fraction(top, bottom).times(factors[Int(kind) % kinds]))
  expect sum(fractions, batch_size: each(1, 64)).terms() == running_total(fractions).terms()
}

test "a long denominator cancels, even if only the last term does that" {
  factor = each(long_factors())
  parts = List.filled_by(100, i => Fraction(i, 7).times(factor))
  rest = Fraction(1, 2).minus(running_total(parts))
  expect "{sum(parts + [rest])}" == "1/2"
  expect "{sum(parts + parts.map(part => part.negated()))}" == "0"
}
