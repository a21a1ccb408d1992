// Differences in percentage points, which add and never compound.
import ./amount { Amount }
import ./fraction { Fraction }

// The gap between two percentages. Its `amount` is in points, so it's 5 from 10% to 15%.
pub type Points { pub readonly amount: Fraction }

Points is Equal

pub Points is Shown {
  fn text(self) -> Text { @format(1) }
}

// `Points(5)` is a rise of five percentage points.
pub fn Points.new(amount: any Amount) -> Points {
  claim result.amount.value() == amount.to_fraction().value()

  Points { amount: amount.to_fraction() }
}

pub fn Points.plus(self, other: Points) -> Points {
  claim result.amount.value().same(@amount.value().plus(other.amount.value()))

  Points { amount: @amount.plus(other.amount) }
}

pub fn Points.minus(self, other: Points) -> Points {
  claim result.amount.value().same(@amount.value().minus(other.amount.value()))

  @plus(other.negated())
}

pub fn Points.negated(self) -> Points {
  claim result.amount.value() == @amount.value().negated()

  Points { amount: @amount.negated() }
}

// Returns -1, 0 or 1, as this difference is below, equal to or above the other.
pub fn Points.compare(self, other: Points) -> Int {
  claim result == @amount.value().order(other.amount.value())

  @amount.compare(other.amount)
}

// Writes the difference with `places` decimals, as in "+5.0 pp".
pub fn Points.format(self, places: Size, rounding: Round = :half_up) -> Text {
  "{@amount.to_signed_fixed(places, rounding)} pp"
}
