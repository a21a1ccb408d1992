// Each job here has to keep pace with a plain one of its size.
import percentages { Breakdown, Bridge, Change, Fraction, IndexSeries, Row }
import random
import ./timing/checks { keeps_pace, time_of }
import ./timing/inputs {
  fund_from, index_from, random_float_changes, random_groups, random_two_decimal_changes,
  scaled_by_hand,
}
import ./timing/subtotal { check_subtotal }

// The same index, but below zero on every day except `base`.
fn in_debt(index: IndexSeries<Int>, base: Int) -> IndexSeries<Int> {
  IndexSeries(index.readings.map(reading => {
    (reading.period, if reading.period == base { reading.level } else { reading.level.negated() })
  }))
}

// Rescaling an index should cost about as much as building it did, whichever day it's done on. So
// should measuring every day's change to that one.
fn check_series(kind: Str, changes: [Change]) {
  building = time_of(() => index_from(changes))
  index = index_from(changes)
  fund = fund_from(changes, day => if day % 500 == 3 { 10 } else { 0 })
  for day in [0, changes.size / 2, changes.size] {
    debt = in_debt(index, day)
    newer = IndexSeries([(day, 100), (changes.size + 1, 104)])
    job = "an index of {kind} changes on day {day}"
    keeps_pace("splicing {job}", building, () => index.spliced(newer, day))
    keeps_pace("rebasing {job}", building, () => index.rebased(day))
    keeps_pace("rebasing, below zero, {job}", building, () => debt.rebased(day))
    keeps_pace("rebasing, with a few deposits, {job}", building, () => fund.rebased(day))
    keeps_pace("the changes to {job}", building, () => index.changes_to(day))
    keeps_pace("the changes, with a few deposits, to {job}", building, () => fund.changes_to(day))
  }
}

// However a series came about, rescaling it should cost no more than scaling each level by hand.
fn check_rescaling(kind: Str, series: IndexSeries<Int>) {
  last = series.readings.size - 1
  for day in [0, 1, 20, last / 2, last] {
    by_hand = time_of(() => scaled_by_hand(series, day))
    keeps_pace("rebasing {kind} on day {day}", by_hand, () => series.rebased(day))
    keeps_pace("the changes to day {day} of {kind}", by_hand, () => series.changes_to(day))
  }

  // This link makes the factor short, so the job by hand is at its quickest.
  newer = IndexSeries([(last, series.level(last).times(Fraction(1, 10)))])
  by_hand = time_of(() => scaled_by_hand(series, 0))
  keeps_pace("splicing {kind}", by_hand, () => series.spliced(newer, last))
}

fn check_funds(edit rng: random.Rng) {
  days = 400
  changes = random_float_changes(edit rng, days)
  for gap in [1, 2, 7] {
    fund = fund_from(changes, day => if day % gap == 0 { 1 + rng.below(100) } else { 0 })
    check_rescaling("a fund with a deposit every {gap} days", fund)
  }

  late = fund_from(changes, day => if day > days / 2 { -1 } else { 0 })
  check_rescaling("a fund that pays out in its second half", late)

  (one, other) = (index_from(changes), index_from(random_float_changes(edit rng, days)))
  both = one.readings.map(mine => (mine.period, mine.level.plus(other.level(mine.period))))
  check_rescaling("the sum of two indexes", IndexSeries(both))
}

// Groups of one size have short totals. Unequal ones have long totals, but shouldn't cost much
// more.
fn check_breakdown(edit rng: random.Rng) {
  equal = random_groups(edit rng, 25_000, (1_000_000, 1_000_000))
  yardstick = time_of(() => Breakdown(equal))
  for largest in [1_000, 100_000, 1_000_000] {
    groups = random_groups(edit rng, 25_000, (1, largest))
    keeps_pace("a breakdown of groups of up to {largest}", yardstick, () => Breakdown(groups))
  }
}

// Two long changes have to be multiplied in the end, and the rest of a chain should add little.
fn check_chain(kind: Str, changes: [Change]) {
  half = changes.size / 2
  (early, late) = (Change.chain(changes[..half]), Change.chain(changes[half..]))
  joining = time_of(() => early.then(late))
  keeps_pace("a chain of {kind} changes", joining, () => Change.chain(changes))
}

// Rows that share a long factor should be added about as fast as it was to put that factor in them.
fn check_ledger(kind: Str, products: Int, restated: fn(Row, Int) -> Row) {
  after = List.filled_by(8_000, i => Row("{i % products}", 1 + i % 7, Fraction(1 + i, 100)))
  var before = List<Row>()
  restating = time_of(() => {
    before = List.filled_by(after.size, i => restated(after[i], i))
  })

  keeps_pace("a bridge of {kind}", restating, () => Bridge(before, after))
}

fn moved(row: Row, change: Change) -> Row { Row { ..row, amount: row.amount.times(change.factor) } }

fn check_ledgers(edit rng: random.Rng) {
  decade = Change.chain(random_two_decimal_changes(edit rng, 3_650))
  year = Change.chain(random_float_changes(edit rng, 365))
  back = decade.reversed()
  check_ledger("one restated product", 1, (row, _) => moved(row, decade))
  check_ledger("rows restated by floats", 5, (row, _) => moved(row, year))
  check_ledger("rows restated backward", 5, (row, _) => moved(row, back))
  check_ledger("rows of which a third are restated", 5, (row, i) => {
    if i % 3 == 0 { moved(row, decade) } else { row }
  })

  check_ledger("rows restated by two changes", 5, (row, i) => {
    moved(row, if i % 2 == 0 { decade } else { year })
  })

  check_ledger("rows with restated quantities", 1, (row, _) => {
    Row(row.name, row.quantity.times(decade.factor), row.amount)
  })

  to_date = index_from(random_two_decimal_changes(edit rng, 4_000))
    .changes_to(4_000)
    .map(from => from.change())
  check_ledger("rows restated from their own days", 1, (row, i) => moved(row, to_date[i / 2]))
}

fn main() {
  var rng = random.new(1)
  check_series("float", random_float_changes(edit rng, 2_000))
  check_series("two-decimal", random_two_decimal_changes(edit rng, 4_000))
  check_chain("two-decimal", random_two_decimal_changes(edit rng, 30_000))
  check_chain("float", random_float_changes(edit rng, 5_000))
  check_breakdown(edit rng)
  check_funds(edit rng)
  check_ledgers(edit rng)

  // This leaves room for a busy machine. slow/bridge.stet leaves none, at full size.
  _ = check_subtotal(20_000, most_times: 2)
}
