// Index series, such as a price index in which 2020 is 100.
import ./amount { Amount }
import ./change { BaseError, Change, check_base }
import ./fraction { Fraction }
import ./rational { Rational, exact, same_product }

// A case's text is the period at fault, as it prints.
pub type SeriesError = out_of_order(Text) | missing_period(Text) | empty

SeriesError is Shown {
  fn text(self) -> Text {
    match self {
      :out_of_order(period) => "{period} isn't later than the period before it"
      :missing_period(period) => "the series has no level for {period}"
      :empty => "the series has no level for a change to start from"
    }
  }
}

pub data Reading<Period: Owned> { period: Period, level: Fraction }

// Levels over time. A Period is anything that sorts by time, such as a year, a date or "2026-Q1".
// A level may be zero or negative, but then nothing can be measured from it.
pub type IndexSeries<Period: Ordered + Shown + Copy + Owned> {
  pub readonly readings: List<Reading<Period>>,
}
  claim every j in 0..@readings.size {
    every i in 0..j { @readings[i].period < @readings[j].period }
  }

IndexSeries is Equal

// Takes published levels or raw amounts, oldest first. It doesn't sort them, since periods such as
// "Jan" and "Feb" would silently end up in the wrong order.
pub fn IndexSeries.new<Period: Ordered + Shown + Copy + Owned, Level: Amount>(
  levels: [(Period, Level)],
) -> IndexSeries<Period> fails SeriesError {
  var series = IndexSeries<Period> { readings: [] }
  for (period, level) in levels { series.add(period, level) }
  series
}

// Adds a level for a period that's later than all the others.
pub fn IndexSeries.add(edit self, take period: Period, level: any Amount) fails SeriesError {
  if @readings.last() is some(last) and period <= last.period { fail :out_of_order("{period}") }
  @readings.push(Reading { period, level: level.to_fraction() })
}

// Adds a level that's the last one moved by `change`. It's how to build a series from growth rates.
pub fn IndexSeries.add_change(edit self, take period: Period, change: Change)
    fails SeriesError | BaseError {
  last = @readings.last() else fail SeriesError.empty
  @add(period, change.apply(last.level))
}

pub fn IndexSeries.level(self, period: Period) -> Fraction fails SeriesError {
  @readings[@position(period)].level
}

// Returns the relative change from one period to another, which may be earlier.
pub fn IndexSeries.change(self, from: Period, to: Period) -> Change fails SeriesError | BaseError {
  Change.between(@level(from), @level(to))
}

// Returns the same series, scaled so that the `base` period is 100.
pub fn IndexSeries.rebased(self, base: Period) -> IndexSeries<Period>
    fails SeriesError | BaseError {
  scale = Change.between(@level(base), 100).factor
  IndexSeries { readings: scaled(@readings, scale) }
}

// Joins this series to a newer one at a period that both have. From `link` on, the levels are the
// newer one's. Before it they're this one's, scaled to meet it. Any others are left out.
pub fn IndexSeries.spliced(self, newer: IndexSeries<Period>, link: Period) -> IndexSeries<Period>
    fails SeriesError | BaseError {
  (end, start) = (@position(link), newer.position(link))

  // Later changes are measured from the newer level, so it's a base too.
  check_base(newer.readings[start].level)
  scale = Change.between(@readings[end].level, newer.readings[start].level).factor
  IndexSeries { readings: scaled(@readings[..end], scale) + newer.readings[start..] }
}

fn IndexSeries.position(self, period: Period) -> Size fails SeriesError {
  claim succeeds == @readings.any(reading => reading.period == period)
  claim if succeeds {
    result < @readings.size and @readings[result].period == period
  }

  at = @readings.partition_point(reading => reading.period < period)
  if at == @readings.size or @readings[at].period != period { fail :missing_period("{period}") }
  at
}

fn scaled<Period: Copy + Owned>(
  readings: [Reading<Period>],
  scale: Fraction,
) -> List<Reading<Period>> {
  claim result.size == readings.size
  claim every i, reading in readings {
    result[i].period == reading.period
      and result[i].level.value().same(reading.level.value().times(scale.value()))
  }

  readings.map(reading => Reading { period: reading.period, level: reading.level.times(scale) })
}
