// Shares, percentage points and relative changes, as distinct types with exact arithmetic.

pub module

import ./src/fraction
import ./src/rational

pub type Rational = rational.Rational

pub type Fraction = fraction.Fraction
