// Index series, such as a price index in which 2020 is 100.
part proofs/series

import ./amount { Amount }
import ./change { BaseError, Change, check_base }
import ./fraction { Fraction }
import ./rational { Rational, exact, same_is_transitive, same_product }
import ./returns { ChangeFrom, changes_to_level }
import ./scaler { Scaler, is_scaled }

// A case's text is the period at fault, as it prints.
pub type SeriesError = out_of_order(Text) | missing_period(Text) | empty | ends_too_soon(Text)

SeriesError is Shown {
  fn text(self) -> Text {
    match self {
      :out_of_order(period) => "{period} isn't later than the period before it"
      :missing_period(period) => "the series has no level for {period}"
      :empty => "the series has no level for a change to start from"
      :ends_too_soon(period) => "the newer series stops before {period}, where the older one ends"
    }
  }
}

pub data Reading<Period: Owned> { period: Period, level: Fraction }

// Levels over time. A Period is anything that sorts by time, such as a year, a date or "2026-Q1".
// A level may be zero or negative, but then nothing can be measured from it.
pub type IndexSeries<Period: Ordered + Shown + Copy + Owned> {
  pub readonly readings: List<Reading<Period>>,
}
  claim every j in 0..@readings.size {
    every i in 0..j { @readings[i].period < @readings[j].period }
  }

IndexSeries is Equal

// Takes published levels or raw amounts, oldest first. It doesn't sort them, since periods such as
// "Jan" and "Feb" would silently end up in the wrong order.
pub fn IndexSeries.new<Period: Ordered + Shown + Copy + Owned, Level: Amount>(
  levels: [(Period, Level)],
) -> IndexSeries<Period> fails SeriesError {
  claim succeeds == every i, (period, _) in levels {
    has_place_in_time(period) and (i == 0 or levels[i - 1].0 < period)
  }

  claim if fails { fails :out_of_order(_) }
  claim if succeeds {
    result.readings.size == levels.size and every i, (period, level) in levels {
      result.readings[i].holds(period, level.to_fraction().value())
    }
  }

  var series = IndexSeries<Period> { readings: [] }
  for (period, level) in levels { series.add(period, level) }
  series
}

// Adds a level for a period that's later than all the others.
pub fn IndexSeries.add(edit self, take period: Period, level: any Amount) fails SeriesError {
  claim if has_place_in_time(old period) and (old self).ends_before(old period) {
    succeeds and @extends(old self, old period, level.to_fraction().value())
  } else {
    fails :out_of_order(_) and identical(self, old self)
  }

  if not has_place_in_time(period) { fail :out_of_order("{period}") }
  if @readings.last() is some(last) and not (last.period < period) {
    fail :out_of_order("{period}")
  }

  @readings.push(Reading { period, level: level.to_fraction() })
}

// Adds a level that's the last one moved by `change`. It's how to build a series from growth rates.
pub fn IndexSeries.add_change(edit self, take period: Period, change: Change)
    fails SeriesError | BaseError {
  claim if (old @readings).last() is some(latest) {
    if latest.level.value().top == 0 {
      fails BaseError.zero_base
    } else if latest.level.value().top < 0 {
      fails BaseError.negative_base
    } else if has_place_in_time(old period) and latest.period < old period {
      succeeds and @extends(old self, old period, latest.level.value().times(change.factor.value()))
    } else {
      fails SeriesError.out_of_order(_)
    }
  } else {
    fails SeriesError.empty
  }

  claim if fails { identical(self, old self) }

  last = @readings.last() else fail SeriesError.empty
  @add(period, change.apply(last.level))
}

pub fn IndexSeries.level(self, period: Period) -> Fraction fails SeriesError {
  claim if @level_at(period) is some(level) {
    succeeds and result.value() == level
  } else {
    fails :missing_period(_)
  }

  @readings[@position(period)].level
}

// Returns the relative change from one period to another, which may be earlier.
// To ask this of every period, use `changes_to`.
pub fn IndexSeries.change(self, from: Period, to: Period) -> Change fails SeriesError | BaseError {
  claim if @level_at(from) is some(start) and @level_at(to) is some(end) {
    if start.top == 0 {
      fails BaseError.zero_base
    } else if start.top < 0 {
      fails BaseError.negative_base
    } else {
      succeeds and result.factor.value().same(end.over(start))
    }
  } else {
    fails SeriesError.missing_period(_)
  }

  Change.between(@level(from), @level(to))
}

// Returns every period's change to the period `to`, oldest first. Each is what `change` would give,
// but on a long series this is far quicker than asking for them one by one.
pub fn IndexSeries.changes_to(self, to: Period) -> List<ChangeFrom<Period>> fails SeriesError {
  claim if @level_at(to) is some(end) {
    succeeds and result.size == @readings.size and every i, reading in @readings {
      identical(result[i].period, reading.period) and result[i].goes(reading.level.value(), end)
    }
  } else {
    fails :missing_period(_)
  }

  changes_to_level(@readings, @level(to))
}

// Returns the same series, scaled so that the `base` period is 100.
pub fn IndexSeries.rebased(self, base: Period) -> IndexSeries<Period>
    fails SeriesError | BaseError {
  claim succeeds == @has_base(base)
  claim if fails SeriesError(e) { e is :missing_period(_) and @level_at(base) is none }
  claim if fails BaseError(reason) { @is_refused_for(base, reason) }
  claim if succeeds { moves_like(result.readings, @readings) }
  claim if succeeds {
    every reading in result.readings {
      if reading.period == base { reading.level.value().same(exact(100)) }
    }
  }

  anchor = @position(base)
  check_base(@readings[anchor].level)
  IndexSeries { readings: scaled(@readings, anchor, Fraction.from_int(100)) }
}

// Joins this series to a newer one at a period that both have. From `link` on, the levels are the
// newer one's. Before it they're this one's, scaled to meet it. Any others are left out.
// It's refused if the newer one ends sooner, since the latest readings would be lost.
pub fn IndexSeries.spliced(self, newer: IndexSeries<Period>, link: Period) -> IndexSeries<Period>
    fails SeriesError | BaseError {
  spec can_link = @has_base(link) and newer.has_base(link)

  claim succeeds == (can_link and newer.reaches_end_of(self))
  claim if fails SeriesError(reason) {
    match reason {
      :missing_period(_) => @level_at(link) is none or newer.level_at(link) is none
      :ends_too_soon(_) => can_link and not newer.reaches_end_of(self)
      :out_of_order(_) | :empty => false
    }
  }

  claim if fails BaseError(reason) {
    @is_refused_for(link, reason) or newer.is_refused_for(link, reason)
  }

  claim if succeeds {
    every end, mine in @readings {
      every start, theirs in newer.readings {
        if mine.period == link and theirs.period == link {
          result.readings.size == end + newer.readings.size - start
            and moves_like(result.readings[..end + 1], @readings[..end + 1])
            and result.readings[end].level.value().same(theirs.level.value())
            and identical(result.readings[end + 1..], newer.readings[start + 1..])
        }
      }
    }
  }

  // The latest readings are never lost, whichever series has them.
  claim if succeeds { result.reaches_end_of(self) and result.reaches_end_of(newer) }

  // The first of these reasons that's true is the one that's given. Later changes are measured from
  // the newer level at the link, so it's a base too.
  (end, start) = (@position(link), newer.position(link))
  check_base(newer.readings[start].level)
  check_base(@readings[end].level)
  if newer.last_period() < @last_period() { fail SeriesError.ends_too_soon("{@last_period()}") }

  history = scaled(@readings[..end + 1], end, newer.readings[start].level)
  IndexSeries { readings: history + newer.readings[start + 1..] }
}

fn IndexSeries.last_period(self) -> Period {
  require not @readings.is_empty()

  @readings[@readings.size - 1].period
}

fn IndexSeries.position(self, period: Period) -> Size fails SeriesError {
  claim succeeds == @readings.any(reading => reading.period == period)
  claim if succeeds {
    result < @readings.size and @readings[result].period == period
  }

  claim if succeeds { @level_at(period) == @readings[result].level.value() }

  at = @readings.partition_point(reading => reading.period < period)
  if at == @readings.size or @readings[at].period != period { fail :missing_period("{period}") }
  at
}

// False only for a period with a NaN in it, which could never be looked up.
fn has_place_in_time<Period: Equal>(period: Period) -> Bool { period == period }

// Multiplies every level by the one factor that takes the level at `anchor` to `target`.
fn scaled<Period: Ordered + Copy + Owned>(
  readings: [Reading<Period>],
  anchor: Size,
  target: Fraction,
) -> List<Reading<Period>> {
  require anchor < readings.size, readings[anchor].level.sign() > 0
  claim moves_like(result, readings) and result[anchor].level.value().same(target.value())

  factor = target.over(readings[anchor].level)
  var scaler = Scaler(factor), moved = List<Reading<Period>>()
  for at, reading in readings {
    invariant identical(scaler.factor, factor) and moved.size == at
    invariant every i in 0..at {
      identical(moved[i].period, readings[i].period)
        and is_scaled(moved[i].level, readings[i].level, factor)
    }

    moved.push(Reading { period: reading.period, level: scaler.scale(reading.level) })
  }

  proof scaling_meets_the_target(readings[anchor].level, target, factor, moved[anchor].level)
  proof scaling_keeps_movements(readings, factor, moved)
  moved
}

// The claims above are written in terms of these definitions.

pub spec fn Reading.holds(self, period: Period, level: Rational) -> Bool {
  @period == period and @level.value().same(level)
}

pub spec fn IndexSeries.ends_before(self, period: Period) -> Bool {
  @readings.all(reading => reading.period < period)
}

// Whether `other` has no period that's later than all of this series' periods.
pub spec fn IndexSeries.reaches_end_of(self, other: IndexSeries<Period>) -> Bool {
  other.readings.all(reading => not @ends_before(reading.period))
}

// Whether this series is `shorter` with one more reading at its end.
pub spec fn IndexSeries.extends(
  self,
  shorter: IndexSeries<Period>,
  period: Period,
  level: Rational,
) -> Bool {
  end = shorter.readings.size
  @readings.size == end + 1
    and identical(@readings[..end], shorter.readings[..])
    and @readings[end].holds(period, level)
}

// The level for a period, found by looking at every reading.
pub spec fn IndexSeries.level_at(self, period: Period) -> Rational? {
  at = try @readings.find_where(reading => reading.period == period)
  @readings[at].level.value()
}

// Whether `reason` is a true account of why nothing can be measured from `period`.
pub spec fn IndexSeries.is_refused_for(self, period: Period, reason: BaseError) -> Bool {
  level = @level_at(period) else return false
  match reason {
    :zero_base => level.top == 0
    :negative_base => level.top < 0
  }
}

pub spec fn IndexSeries.has_base(self, period: Period) -> Bool {
  @readings.any(reading => reading.period == period and reading.level.value().top > 0)
}

// Whether two lists have the same periods, and the same ratio between any two of them.
pub spec fn moves_like<Period: Ordered + Owned>(
  a: [Reading<Period>],
  b: [Reading<Period>],
) -> Bool {
  a.size == b.size
    and (every i in 0..a.size { identical(a[i].period, b[i].period) })
    and every i in 0..a.size {
      every j in 0..a.size {
        in_proportion(a[i].level, a[j].level, b[i].level, b[j].level)
      }
    }
}

// Whether a is to b as x is to y.
pub spec fn in_proportion(a: Fraction, b: Fraction, x: Fraction, y: Fraction) -> Bool {
  opaque
  a.value().times(y.value()).same(b.value().times(x.value()))
}
