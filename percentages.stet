// Shares, percentage points and relative changes, as distinct types with exact arithmetic.

pub module

import ./src/amount
import ./src/fraction
import ./src/rational

// Exact numbers, and the trait for what converts to one: an Int, a Decimal or a Fraction.
pub type Fraction = fraction.Fraction
pub trait Amount = amount.Amount

// What a Fraction stands for in claims.
pub type Rational = rational.Rational
