type Usd = Decimal(2)
type Tiny = Decimal(18)
type Price = Usd where it >= 0

fn exactly(amount: any Amount) -> Text { "{amount.to_fraction()}" }

expect exactly(-7) == "-7"
expect exactly(Fraction(2, 6)) == "1/3"
expect exactly(Usd(-12.50)) == "-25/2"
expect exactly(Price(0.99)) == "99/100"
expect exactly(Tiny.units(1)) == "1/1000000000000000000"

test "a Decimal is the number that it prints as" (usd: Usd, tiny: Tiny) {
  expect Amount.to_fraction(usd) == Fraction.parse("{usd}")
  expect Amount.to_fraction(tiny) == Fraction.parse("{tiny}")
}
