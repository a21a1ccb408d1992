// Relative changes, which multiply and never add.
import ./amount { Amount }
import ./fraction { Fraction }
import ./rational { Rational, exact, same_product, same_sum }

// Why there's no relative change from some amount.
pub type BaseError = zero_base | negative_base

BaseError is Shown {
  fn text(self) -> Text {
    match self {
      :zero_base =>
        "a relative change can't start from zero, since every percentage of zero is zero"
      :negative_base =>
        "a relative change can't start from a negative amount, since a rise would read as a fall"
    }
  }
}

// A relative change, such as +25%. Its `factor` is what it multiplies an amount by, such as 5/4.
// That's zero or negative if the amount ends at or below zero.
pub type Change { pub readonly factor: Fraction }

Change is Equal

pub Change is Shown {
  fn text(self) -> Text { @format(1) }
}

// Returns 0%.
pub fn Change.unchanged() -> Change {
  claim result.factor.value() == exact(1)

  Change { factor: Fraction.from_int(1) }
}

// `Change.from_percent(-20)` is a fall of 20%.
pub fn Change.from_percent(percent: any Amount) -> Change {
  claim result.exact_percent().same(percent.to_fraction().value())

  growth = percent.to_fraction().over(Fraction.from_int(100))
  change = Change { factor: growth.plus(Fraction.from_int(1)) }

  spec exact_growth = percent.to_fraction().value().over(exact(100))
  proof same_sum(change.factor.value(), growth.value(), exact(1), exact_growth, exact(1))
  change
}

// Returns the change that takes `before` to `after`.
pub fn Change.between(before: any Amount, after: any Amount) -> Change fails BaseError {
  spec base = before.to_fraction().value()

  claim if base.top == 0 {
    fails :zero_base
  } else if base.top < 0 {
    fails :negative_base
  } else {
    succeeds and result.factor.value().same(after.to_fraction().value().over(base))
  }

  start = before.to_fraction()
  check_base(start)
  Change { factor: after.to_fraction().over(start) }
}

// Returns what `base` becomes after this change.
pub fn Change.apply(self, base: any Amount) -> Fraction fails BaseError {
  spec amount = base.to_fraction().value()

  claim if amount.top == 0 {
    fails :zero_base
  } else if amount.top < 0 {
    fails :negative_base
  } else {
    succeeds and result.value().same(amount.times(@factor.value()))
  }

  start = base.to_fraction()
  check_base(start)
  start.times(@factor)
}

// Returns this change followed by `next`, so +10% and then +10% is +21%. If this one ends at or
// below zero, then `next` has no base to start from.
pub fn Change.then(self, next: Change) -> Change fails BaseError {
  claim if @factor.value().top == 0 {
    fails :zero_base
  } else if @factor.value().top < 0 {
    fails :negative_base
  } else {
    succeeds and result.factor.value().same(@factor.value().times(next.factor.value()))
  }

  check_base(@factor)
  Change { factor: @factor.times(next.factor) }
}

// Returns the changes one after another, or no change if there are none. Only the last may end at
// or below zero.
pub fn Change.chain(changes: [Change]) -> Change fails BaseError {
  claim succeeds == every i in 0..changes.size - 1 { changes[i].factor.value().top > 0 }
  claim if succeeds { result.factor.value().same(combined_factor(changes)) }

  // The reason comes from the first change that leaves no base.
  claim if fails reason {
    changes.first_where(change => change.factor.value().top <= 0) is some(fall)
      and (reason is :zero_base) == (fall.factor.value().top == 0)
  }

  for at in 0..changes.size - 1 { check_base(changes[at].factor) }
  Change { factor: product(changes) }
}

// Multiplies by halves, since a running product would be gone through again for every change.
fn product(changes: [Change]) -> Fraction {
  claim result.value().same(combined_factor(changes))
  decreases changes.size

  if changes.is_empty() { return Fraction.from_int(1) }
  if changes.size == 1 { return changes[0].factor }

  half = changes.size / 2
  (early, late) = (product(changes[..half]), product(changes[half..]))
  both = early.times(late)

  proof factors_split(changes, half)
  proof same_product(
    both.value(),
    early.value(),
    late.value(),
    combined_factor(changes[..half]),
    combined_factor(changes[half..]),
  )
  both
}

// The product of the changes' factors, for use in claims.
pub spec fn combined_factor(changes: [Change]) -> Rational {
  last = changes.last() else return exact(1)
  combined_factor(changes[..changes.size - 1]).times(last.factor.value())
}

proof fn factors_split(changes: [Change], at: Int) {
  require 0 <= at <= changes.size
  claim combined_factor(changes)
    == combined_factor(changes[..at]).times(combined_factor(changes[at..]))

  if at < changes.size { factors_split(changes[..changes.size - 1], at) }
}

// Returns the change that undoes this one, so +25% gives -20%. It starts where this one ends, so
// that has to be above zero.
pub fn Change.reversed(self) -> Change fails BaseError {
  claim if @factor.value().top == 0 {
    fails :zero_base
  } else if @factor.value().top < 0 {
    fails :negative_base
  } else {
    succeeds and result.factor.value().same(exact(1).over(@factor.value()))
  }

  Change.between(@factor, 1)
}

// Returns the exact percentage, such as 25 for +25%.
pub fn Change.percent(self) -> Fraction {
  claim result.value().same(@exact_percent())

  @factor.minus(Fraction.from_int(1)).times(Fraction.from_int(100))
}

pub spec fn Change.exact_percent(self) -> Rational {
  factor = @factor.value()
  Rational { top: 100 * (factor.top - factor.bottom), bottom: factor.bottom }
}

// Returns -1, 0 or 1, as this change is below, equal to or above the other. -20% is below +5%.
pub fn Change.compare(self, other: Change) -> Int {
  claim result == @factor.value().order(other.factor.value())

  @factor.compare(other.factor)
}

// Writes the change with `places` decimals, as in "+12.5%".
pub fn Change.format(self, places: Size, rounding: Round = :half_up) -> Text {
  "{@percent().to_signed_fixed(places, rounding)}%"
}

// For returns.stet, which has a quicker way than `between` to find many factors. It isn't a method,
// so that it stays out of users' reach.
pub fn with_factor(take factor: Fraction) -> Change {
  claim identical(result.factor, old factor)

  Change { factor }
}

// Refuses an amount that a relative change can't start from.
pub fn check_base(base: Fraction) fails BaseError {
  if base.sign() == 0 { fail :zero_base }
  if base.sign() < 0 { fail :negative_base }
}
