// Times series that are added to as well as moved by changes, such as a fund with daily deposits.
import percentages { Change, Fraction, IndexSeries }
import random
import ./timing/checks { check_answer, check_figures, keeps_pace, time_of }
import ./timing/inputs {
  known_fifteen_decimal_changes, known_two_decimal_changes, random_float_changes,
}
import ./timing/series { fund_from, index_from, levels_on }

// Rebases a series by multiplying each level by the one factor.
fn scaled_by_hand(series: IndexSeries<Int>, base: Int) -> IndexSeries<Int> {
  factor = Change.between(series.level(base), 100).factor
  IndexSeries(series.readings.map(reading => (reading.period, reading.level.times(factor))))
}

// However a series came about, rescaling it should cost no more than scaling each level by hand.
fn check_rescaling(kind: Str, series: IndexSeries<Int>) {
  last = series.readings.size - 1
  for day in [0, 1, 20, last / 2, last] {
    by_hand = time_of(() => scaled_by_hand(series, day))
    keeps_pace("rebasing {kind} on day {day}", by_hand, () => series.rebased(day))
    keeps_pace("the changes to day {day} of {kind}", by_hand, () => series.changes_to(day))
  }

  // This link makes the factor short, so the job by hand is at its quickest.
  newer = IndexSeries([(last, series.level(last).times(Fraction(1, 10)))])
  by_hand = time_of(() => scaled_by_hand(series, 0))
  keeps_pace("splicing {kind}", by_hand, () => series.spliced(newer, last))
}

fn check_kinds_of_fund(edit rng: random.Rng) {
  days = 400
  changes = random_float_changes(edit rng, days)
  for gap in [1, 2, 7] {
    fund = fund_from(changes, day => if day % gap == 0 { 1 + rng.below(100) } else { 0 })
    check_rescaling("a fund with a deposit every {gap} days", fund)
  }

  late = fund_from(changes, day => if day > days / 2 { -1 } else { 0 })
  check_rescaling("a fund that pays out in its second half", late)

  (one, other) = (index_from(changes), index_from(random_float_changes(edit rng, days)))
  both = one.readings.map(mine => (mine.period, mine.level.plus(other.level(mine.period))))
  check_rescaling("the sum of two indexes", IndexSeries(both))
}

fn check_rebasing_a_fund() {
  job = "rebasing 5,000 days of a fund"
  fund = fund_from(known_fifteen_decimal_changes(5_000), _ => 10)
  keeps_pace(job, time_of(() => scaled_by_hand(fund, 0)), () => fund.rebased(0))

  index = fund.rebased(0)
  check_figures(job, levels_on(index, [2_500, 5_000]), "2558.1314 4885.3386")
  tenths = fund.readings.map(reading => reading.level.times(Fraction(1, 10)).terms())
  check_answer(job, index.readings.map(reading => reading.level.terms()) == tenths)
}

fn check_splicing_a_fund() {
  fund = fund_from(known_two_decimal_changes(5_000), _ => 10)
  spliced = fund.spliced(IndexSeries([(5_000, 100), (5_001, 101)]), 5_000)
  check_figures("splicing a fund", levels_on(spliced, [0, 2_500, 5_001]), "2.0668 52.4953 101.0000")
}

fn main() {
  var rng = random.new(1)
  check_kinds_of_fund(edit rng)
  check_rebasing_a_fund()
  check_splicing_a_fund()
}
