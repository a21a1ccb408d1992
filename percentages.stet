// Shares, percentage points and relative changes, as distinct types with exact arithmetic.

pub module

must only panic explicitly

import ./src/amount
import ./src/breakdown
import ./src/bridge
import ./src/change
import ./src/figures
import ./src/fraction
import ./src/ledger
import ./src/points
import ./src/rational
import ./src/returns
import ./src/rounding
import ./src/series
import ./src/share

// A part of a whole, such as 30 of 200.
pub type Share = share.Share
pub type CountError = share.CountError

// A difference in percentage points, such as +5 pp.
pub type Points = points.Points

// A relative change, such as +25%.
pub type Change = change.Change
pub type BaseError = change.BaseError

// Levels over time, which can be rebased and spliced.
pub type IndexSeries<Period: Ordered + Shown + Copy + Owned> = series.IndexSeries<Period>
pub type Reading<Period: Owned> = series.Reading<Period>
pub type ChangeFrom<Period: Owned> = returns.ChangeFrom<Period>
pub type SeriesError = series.SeriesError

// What drove a movement in an overall share.
pub type Breakdown = breakdown.Breakdown
pub type Group = breakdown.Group
pub type Driver = breakdown.Driver

// What drove a movement in a total, such as revenue.
pub type Bridge = bridge.Bridge
pub type Row = ledger.Row
pub type Figures = figures.Figures
pub type RoundingError = rounding.RoundingError

// Exact numbers, and the trait for what converts to one: an Int, a Decimal or a Fraction.
pub type Fraction = fraction.Fraction
pub trait Amount = amount.Amount

// What a Fraction and a bridge's Figures stand for in claims.
pub type Rational = rational.Rational
pub type ExactFigures = figures.ExactFigures
