// The change from each period of a series to one period, such as each day's return to date.
import ./change { BaseError, Change, check_base, with_factor }
import ./fraction { Fraction }
import ./rational { Rational }
import ./scaler { Scaler }

// The change from one period, or the reason that there's none.
pub type ChangeFrom<Period: Owned> { pub readonly period: Period, outcome: Outcome }

type Outcome = measured(Change) | refused(BaseError)

// Returns the change. It's refused if this period's level is zero or negative.
pub fn ChangeFrom.change(self) -> Change fails BaseError {
  match @outcome {
    :measured(change) => change
    :refused(reason) => fail reason
  }
}

// Measures from a period's level to the level that's `scaler`'s factor.
pub fn measure<Period: Owned>(
  take period: Period,
  level: Fraction,
  edit scaler: Scaler,
) -> ChangeFrom<Period> {
  claim identical(result.period, old period) and identical(scaler.factor, old scaler.factor)
  claim result.goes(level.value(), scaler.factor.value())

  check_base(level) catch reason { return ChangeFrom { period, outcome: :refused(reason) } }
  ChangeFrom { period, outcome: :measured(with_factor(scaler.scale(level.reciprocal()))) }
}

// Whether this is the exact change from `start` to `end`, or a true reason that there's none.
pub spec fn ChangeFrom.goes(self, start: Rational, end: Rational) -> Bool {
  match @outcome {
    :measured(change) => start.top > 0 and change.factor.value().same(end.over(start))
    :refused(:zero_base) => start.top == 0
    :refused(:negative_base) => start.top < 0
  }
}
