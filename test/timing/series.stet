// How the timing programs build and read a series of days.
import percentages { Change, Fraction, IndexSeries }

// It's 100 on day 0, and each day it moves by its change.
pub fn index_from(changes: [Change]) -> IndexSeries<Int> {
  var series = IndexSeries([(0, 100)])
  for day, change in changes { series.add_change(day + 1, change) }
  series
}

// It starts at 1,000. Each day it moves by its change, and then gets that day's deposit.
pub fn fund_from(changes: [Change], deposit: fn(Int) -> Int) -> IndexSeries<Int> {
  var fund = IndexSeries([(0, 1_000)])
  for day, change in changes {
    fund.add(day + 1, change.apply(fund.level(day)).plus(Fraction.from_int(deposit(day + 1))))
  }

  fund
}

// The levels on some days, to four places.
pub fn levels_on(series: IndexSeries<Int>, days: [Int]) -> List<Text> {
  days.map(day => series.level(day).to_fixed(4))
}
