// The change from each period of a series to one period, such as each day's return to date.
import ./change { BaseError, Change, check_base, with_factor }
import ./fraction { Fraction }
import ./rational { Rational }
import ./scaler { Scaler }
import ./series { Reading }

// The change from one period, or the reason that there's none.
pub type ChangeFrom<Period: Owned> { pub readonly period: Period, outcome: Outcome }

type Outcome = measured(Change) | refused(BaseError)

// Returns the change. It's refused if this period's level is zero or negative.
pub fn ChangeFrom.change(self) -> Change fails BaseError {
  match @outcome {
    :measured(change) => change
    :refused(reason) => fail reason
  }
}

// Returns the change from each reading to the level `end`.
pub fn changes_to_level<Period: Copy + Owned>(
  readings: [Reading<Period>],
  end: Fraction,
) -> List<ChangeFrom<Period>> {
  claim result.size == readings.size and every i, reading in readings {
    identical(result[i].period, reading.period)
      and result[i].goes(reading.level.value(), end.value())
  }

  // A change's factor is `end` over a level, which is slow to cancel if both are long. But that's
  // also `end` times the level's reciprocal, and a Scaler is quick at multiplying by one number.
  var times_end = Scaler(end), changes = List<ChangeFrom<Period>>()
  for at, reading in readings {
    invariant identical(times_end.factor, end) and changes.size == at
    invariant every i in 0..at {
      identical(changes[i].period, readings[i].period)
        and changes[i].goes(readings[i].level.value(), end.value())
    }

    outcome = {
      check_base(reading.level)
      Outcome.measured(with_factor(times_end.scale(reading.level.reciprocal())))
    } catch reason {
      Outcome.refused(reason)
    }

    changes.push(ChangeFrom { period: reading.period, outcome })
  }

  changes
}

// Whether this is the exact change from `start` to `end`, or a true reason that there's none.
pub spec fn ChangeFrom.goes(self, start: Rational, end: Rational) -> Bool {
  match @outcome {
    :measured(change) => start.top > 0 and change.factor.value().same(end.over(start))
    :refused(:zero_base) => start.top == 0
    :refused(:negative_base) => start.top < 0
  }
}
