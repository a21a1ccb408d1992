import time

fn shown(series: IndexSeries<Int>) -> Text {
  series.readings.map(reading => "{reading.period}={reading.level}").join(" ")
}

test "rebasing sets the base period to 100" {
  sales = IndexSeries([(2020, 80), (2021, 60), (2022, 0), (2023, -20)])
  expect shown(sales.rebased(2020)) == "2020=100 2021=75 2022=0 2023=-25"
  expect shown(sales.rebased(2021)) == "2020=400/3 2021=100 2022=0 2023=-100/3"
  expect sales.change(2020, 2021) == Change.from_percent(-25)
}

test "nothing is measured from a level that's zero, negative or missing" {
  sales = IndexSeries([(2020, 80), (2022, 0), (2023, -20)])
  expect sales.rebased(2022) fails BaseError.zero_base
  expect sales.rebased(2023) fails BaseError.negative_base
  expect sales.change(2022, 2020) fails BaseError.zero_base
  expect sales.change(2023, 2020) fails BaseError.negative_base

  year = each(2019, 2021, 2024)
  expect sales.rebased(year) fails SeriesError.missing_period(period) and period == "{year}"
  expect sales.change(2020, year) fails SeriesError.missing_period(_)
  expect sales.change(year, 2020) fails SeriesError.missing_period(period) and period == "{year}"
}

test "a missing period is the reason that's given, even if the change is from zero" {
  expect IndexSeries([(1, 0), (2, 5)]).change(1, 3) fails SeriesError.missing_period("3")
}

expect "{SeriesError.out_of_order("Feb")}" == "Feb isn't later than the period before it"
expect "{SeriesError.missing_period("2019")}" == "the series has no level for 2019"
expect "{SeriesError.empty}" == "the series has no level for a change to start from"

expect "{SeriesError.ends_too_soon("2025")}"
  == "the newer series stops before 2025, where the older one ends"

test "periods have to rise" {
  expect IndexSeries([(2021, 1), (2020, 1)]) fails :out_of_order("2020")
  expect IndexSeries([(2020, 1), (2020, 1)]) fails :out_of_order("2020")
  expect IndexSeries<Text>([("Jan", 1), ("Feb", 1)]) fails :out_of_order("Feb")
  expect IndexSeries([(2020.5, 1), (0.0 / 0.0, 1), (2019.5, 1)]) fails :out_of_order(_)
}

test "a NaN is refused as the first period too, and is the one that's blamed" {
  nan = 0.0 / 0.0
  expect IndexSeries([(nan, 1)]) fails :out_of_order("NaN")
  expect IndexSeries([(nan, 1), (2020.0, 2)]) fails :out_of_order("NaN")
}

// The claims are proved for Int and Text periods, which always equal themselves. Floats may not.
type Quarter = (Int, F64)

test "a series gives back every level that it accepted, and refuses no later period" (years: [u8]) {
  parts = [0.0, -0.0, 0.25, F64.infinity(), 0.0 / 0.0]
  var series = IndexSeries<Quarter> { readings: [] }, accepted = List<(Quarter, Int)>()
  for level, year in years {
    period = (Int(year) / parts.size, parts[Int(year) % parts.size])
    is_next = not period.1.is_nan() and accepted.all(earlier => earlier.0 < period)
    if is_next {
      series.add(period, level)
      accepted.push((period, level))
    } else {
      expect series.add(period, level) fails :out_of_order(named) and named == "{period}"
    }
  }

  expect series.readings.size == accepted.size
  for (period, level) in accepted { expect series.level(period) == Fraction.from_int(level) }
}

test "a period may be a text or a date" {
  expect IndexSeries<Text>([("2026-Q1", 4), ("2026-Q2", 5)]).level("2026-Q2") == Fraction(5, 1)

  day = time.Date.read("2026-02-10") else panic("that's a date")
  expect IndexSeries([(day, 7)]).rebased(day).level(day) == Fraction(100, 1)
}

type Positive = Int where it > 0

// Numbers the levels from `start`.
fn series_of(levels: [Positive], start: Int = 0) -> IndexSeries<Int> {
  IndexSeries(List.filled_by(levels.size, i => (start + i, Int(levels[i]))))
}

test "rebasing alters no change, and forgets the old base" (levels: [Positive], a: u8, b: u8) {
  series = series_of(levels)
  if levels.is_empty() {
    expect series.rebased(0) fails SeriesError.missing_period("0")
    return
  }

  (base, other) = (Int(a) % levels.size, Int(b) % levels.size)
  rebased = series.rebased(base)
  expect rebased.level(base) == Fraction(100, 1)
  expect series.rebased(other).rebased(base) == rebased
  for to, level in levels {
    expect rebased.change(other, to) == Change.between(levels[other], level)
  }
}

test "rebasing scales every level alike, whatever its sign" (levels: [i8], a: u8) {
  if levels.is_empty() { return }
  base = Int(a) % levels.size
  series = IndexSeries(List.filled_by(levels.size, i => (i, Int(levels[i]))))
  if levels[base] <= 0 {
    expect series.rebased(base) fails BaseError(_)
  } else {
    expect series.rebased(base).readings.map(reading => reading.level)
      == levels.map(level => Fraction(100 * Int(level), levels[base]))
  }
}

test "every period gets its change to one period, or its own refusal" {
  series = IndexSeries([(1, 80), (2, 0), (3, -5), (4, 100), (5, 125)])
  changes = series.changes_to(4)
  expect changes.map(from => from.period) == [1, 2, 3, 4, 5]
  expect changes[0].change() == Change.from_percent(25)
  expect changes[1].change() fails :zero_base
  expect changes[2].change() fails :negative_base
  expect changes[3].change() == Change.unchanged()
  expect changes[4].change() == Change.from_percent(-20)
  expect series.changes_to(6) fails :missing_period("6")
  expect series_of([]).changes_to(6) fails :missing_period("6")
}

test "the changes may be to a level that's zero or negative" {
  series = IndexSeries([(1, 80), (2, 0), (3, -5), (4, 100), (5, 125)])
  (to, expected) = each((3, "-106.25% -105.00% -104.00%"), (2, "-100.00% -100.00% -100.00%"))
  changes = series.changes_to(to)
  expect [0, 3, 4].map(at => changes[at].change().format(2)).join(" ") == expected
  expect changes[1].change() fails :zero_base
  expect changes[2].change() fails :negative_base
}

test "the changes to a period are those found one by one, whatever the signs" (moves: [i8], a: u8) {
  // A level is long, and follows on from the last unless it's zero or negative.
  var series = IndexSeries([(0, 1)]), size = Fraction(1, 1)
  for day, move in moves {
    size = size.times(Fraction(Int.max_value() - Int(move).abs(), 10.pow(18)))
    series.add(day + 1, size.times(Fraction.from_int(min(Int(move) / 32 + 2, 1))))
  }

  to = Int(a) % series.readings.size
  changes = series.changes_to(to)
  expect changes.size == series.readings.size
  for day, from in changes {
    expect from.period == day
    expect ("{from.change().factor}" catch reason { "{reason}" })
      == ("{series.change(day, to).factor}" catch reason { "{reason}" })
  }
}

test "a series can be built from changes" {
  var prices = IndexSeries([(2020, 100)])
  prices.add_change(2021, Change.from_percent(10))
  prices.add_change(2022, Change.from_percent(10))
  expect prices.add_change(2022, Change.unchanged()) fails SeriesError.out_of_order("2022")
  prices.add_change(2023, Change.from_percent(-100))
  expect prices.add_change(2024, Change.unchanged()) fails BaseError.zero_base
  expect shown(prices) == "2020=100 2021=110 2022=121 2023=0"

  var blank = series_of([])
  expect blank.add_change(2020, Change.unchanged()) fails SeriesError.empty
}

test "no change is added to a last level that's zero or negative" {
  (level, reason) = each((0, BaseError.zero_base), (-5, BaseError.negative_base))
  var profit = IndexSeries([(2020, 100), (2021, level)])
  change = Change.from_percent(each(-200, -100, 0, 10))
  expect profit.add_change(2022, change) fails BaseError(e) and e == reason
  expect shown(profit) == "2020=100 2021={level}"
}

test "a series that went below zero can grow again from a positive level" {
  var profit = IndexSeries([(2020, 100)])
  profit.add_change(2021, Change.from_percent(-150))
  profit.add(2022, 20)
  profit.add_change(2023, Change.from_percent(50))
  expect shown(profit) == "2020=100 2021=-50 2022=20 2023=30"
}

test "the link decides which series is used where they overlap" {
  older = IndexSeries([(2018, 100), (2019, 120), (2020, 125), (2021, 999)])
  newer = IndexSeries([(2019, 90), (2020, 100), (2022, 104)])
  expect shown(older.spliced(newer, 2020)) == "2018=80 2019=96 2020=100 2022=104"
  expect shown(older.spliced(newer, 2019)) == "2018=75 2019=90 2020=100 2022=104"
  expect older.spliced(newer, each(2018, 2021, 2022)) fails SeriesError.missing_period(_)
}

test "a link has to be above zero in both series" {
  (level, reason) = each((0, BaseError.zero_base), (-5, BaseError.negative_base))
  good = IndexSeries([(1, 50), (2, 100), (3, 150)])
  bad = IndexSeries([(1, 50), (2, level), (3, 150)])
  expect good.spliced(bad, 2) fails BaseError(e) and e == reason
  expect bad.spliced(good, 2) fails BaseError(e) and e == reason
}

test "if it's above zero in neither, the newer series' reason is given" {
  (old_level, new_level, reason) =
    each((0, -4, BaseError.negative_base), (-4, 0, BaseError.zero_base))
  older = IndexSeries([(1, 5), (2, old_level)])
  newer = IndexSeries([(2, new_level), (3, 8)])
  expect older.spliced(newer, 2) fails BaseError(e) and e == reason
}

test "a splice's other levels may be zero or negative" {
  older = IndexSeries([(1, -10), (2, 0), (3, 50)])
  newer = IndexSeries([(3, 100), (4, 0), (5, -20)])
  expect shown(older.spliced(newer, 3)) == "1=-20 2=0 3=100 4=0 5=-20"
}

test "a splice keeps each side's changes, with no jump" (
  early: [Positive],
  late: [Positive],
  a: u8,
  b: u8,
) {
  if early.is_empty() or late.is_empty() { return }
  link = Int(a) % early.size
  older = series_of(early)
  newer = series_of(late, start: link - Int(b) % late.size)

  // An edition that ends sooner can be used once the older one's later readings are left out.
  size = link + late.size - Int(b) % late.size
  if size < early.size {
    expect older.spliced(newer, link) fails SeriesError.ends_too_soon(period)
      and period == "{early.size - 1}"
  }

  spliced = series_of(early.first_items(size)).spliced(newer, link)
  expect spliced.readings.size == size
  for period in 1..spliced.readings.size {
    source = if period <= link { older } else { newer }
    expect spliced.change(period - 1, period) == source.change(period - 1, period)
  }

  expect spliced.level(link) == newer.level(link)
}

test "two editions that are given the wrong way round are refused" {
  older = IndexSeries([(2023, 100), (2024, 125)])
  newer = IndexSeries([(2024, 100), (2025, 104)])
  expect shown(older.spliced(newer, 2024)) == "2023=80 2024=100 2025=104"
  expect newer.spliced(older, 2024) fails SeriesError.ends_too_soon("2025")
}

test "a swap is refused where the editions overlap for longer too" {
  older = IndexSeries([(2020, 100), (2021, 110), (2022, 125), (2023, 130)])
  newer = IndexSeries([(2022, 100), (2023, 105), (2024, 110), (2025, 121)])
  expect shown(older.spliced(newer, 2022)) == "2020=80 2021=88 2022=100 2023=105 2024=110 2025=121"
  expect newer.spliced(older, 2022) fails SeriesError.ends_too_soon("2025")
}

test "an edition that starts later but ends sooner is refused, until the two end together" {
  levels = [(2022, 100), (2023, 125), (2024, 130), (2025, 140)]
  newer = IndexSeries([(2023, 100), (2024, 105)])
  expect IndexSeries(levels).spliced(newer, 2023) fails SeriesError.ends_too_soon("2025")
  expect shown(IndexSeries(levels[..3]).spliced(newer, 2023)) == "2022=80 2023=100 2024=105"
}

test "the newer edition may start earlier" {
  older = IndexSeries([(2023, 100), (2024, 125)])
  newer = IndexSeries([(2021, 70), (2022, 75), (2023, 81), (2024, 100), (2025, 104)])
  expect shown(older.spliced(newer, 2024)) == "2023=80 2024=100 2025=104"
}

test "a bad link is the reason that's given, even if the newer series ends too soon" {
  late = IndexSeries([(2024, 100), (2025, 104)])
  early = IndexSeries([(2023, 100), (2024, 125)])
  expect late.spliced(early, 2025) fails SeriesError.missing_period("2025")
  expect late.spliced(IndexSeries([(2023, 100), (2024, 0)]), 2024) fails BaseError.zero_base
  expect IndexSeries([(2024, -5), (2025, 104)]).spliced(early, 2024) fails BaseError.negative_base
}

// Every series in which each of the periods 1 to 3 is left out, negative, zero or positive.
fn small_series() -> List<IndexSeries<Int>> {
  var all: List<IndexSeries<Int>> = [series_of([])]
  for period in 1..=3 {
    for shorter in copy all {
      for level in [-5, 0, 10 * period] {
        var longer = shorter
        longer.add(period, level)
        all.push(longer)
      }
    }
  }

  all
}

// What a splice's refusal should say, or none if it's allowed. The link's faults come first.
fn splice_refusal(older: IndexSeries<Int>, newer: IndexSeries<Int>, link: Int) -> Text? {
  at_link = (newer.readings + older.readings).filter(reading => reading.period == link)
  if at_link.size < 2 { return "{SeriesError.missing_period("{link}")}" }
  for reading in at_link {
    if reading.level.sign() == 0 { return "{BaseError.zero_base}" }
    if reading.level.sign() < 0 { return "{BaseError.negative_base}" }
  }

  lost = older.readings.filter(mine => newer.readings.all(theirs => theirs.period < mine.period))
  latest = try lost.max_by(reading => reading.period)
  "{SeriesError.ends_too_soon("{latest.period}")}"
}

test "a splice reaches the latest period of either series, or is refused with its reason" {
  all = small_series()
  link = each(1..=3)
  for older in all {
    for newer in all {
      if splice_refusal(older, newer, link) is some(expected) {
        expect older.spliced(newer, link) fails reason and "{reason}" == expected
      } else {
        latest = (older.readings + newer.readings).map(reading => reading.period).max()
        expect older.spliced(newer, link).readings.last()?.period == latest
      }
    }
  }
}
