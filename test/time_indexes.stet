// Times series that are built from changes or from published levels. Those that often get deposits
// are in time_funds.stet.
import percentages { Change, IndexSeries }
import random
import ./timing/checks { check_answer, check_figures, finishes, keeps_pace, time_of }
import ./timing/inputs {
  known_fifteen_decimal_changes, random_float_changes, random_int, random_two_decimal_changes,
}
import ./timing/series { fund_from, index_from, levels_on }

// The same index, but below zero on every day except `base`.
fn in_debt(index: IndexSeries<Int>, base: Int) -> IndexSeries<Int> {
  IndexSeries(index.readings.map(reading => {
    (reading.period, if reading.period == base { reading.level } else { reading.level.negated() })
  }))
}

// Rescaling an index should cost about as much as building it did, whichever day it's done on. So
// should measuring every day's change to that one.
fn check_rescaling(kind: Str, changes: [Change]) {
  building = time_of(() => index_from(changes))
  index = index_from(changes)
  fund = fund_from(changes, day => if day % 500 == 3 { 10 } else { 0 })
  for day in [0, changes.size / 2, changes.size] {
    debt = in_debt(index, day)
    newer = IndexSeries([(day, 100), (changes.size + 1, 104)])
    job = "an index of {kind} changes on day {day}"
    keeps_pace("splicing {job}", building, () => index.spliced(newer, day))
    keeps_pace("rebasing {job}", building, () => index.rebased(day))
    keeps_pace("rebasing, below zero, {job}", building, () => debt.rebased(day))
    keeps_pace("rebasing, with a few deposits, {job}", building, () => fund.rebased(day))
    keeps_pace("the changes to {job}", building, () => index.changes_to(day))
    keeps_pace("the changes, with a few deposits, to {job}", building, () => fund.changes_to(day))
  }
}

fn chained_backward(changes: [Change]) -> List<Text> {
  var so_far = Change.unchanged(), returns: List<Text> = [so_far.format(4)]
  for change in reverse changes {
    so_far = change.then(so_far)
    returns.push(so_far.format(4))
  }

  returns.reversed()
}

fn check_returns_to_date() {
  job = "10,000 days' returns to date"
  changes = known_fifteen_decimal_changes(10_000)
  index = index_from(changes)
  var by_hand = List<Text>(), returns = List<Text>()
  yardstick = time_of(() => { by_hand = chained_backward(changes) })
  keeps_pace(job, yardstick, () => {
    returns = index.changes_to(10_000).map(from => from.change().format(4))
  })

  check_figures(job, [0, 5_000, 9_999].map(day => returns[day]), "-15.6832% -8.3053% -0.6601%")
  check_answer(job, returns == by_hand)

  for (base, first) in [(0, "100.0000"), (5_000, "108.7502"), (10_000, "118.6003")] {
    check_figures("rebasing an index on day {base}", levels_on(index.rebased(base), [0]), first)
  }
}

fn check_building(changes: [Change]) {
  finishes("an index built from {changes.size} changes, and rebased", () => {
    index_from(changes).rebased(1_800).change(0, changes.size) == Change.chain(changes)
  })
}

fn check_published_levels(edit rng: random.Rng) {
  levels = List.filled_by(100_000, period => (period, random_int(edit rng, (1, 1_000_000_000))))
  finishes("an index of 100,000 levels, spliced and rebased", () => {
    older = IndexSeries(levels[..50_001])
    joined = older.spliced(IndexSeries(levels[50_000..]).rebased(50_000), 50_000).rebased(7)
    joined.change(0, 99_999) == Change.between(levels[0].1, levels[99_999].1)
  })
}

fn main() {
  var rng = random.new(1)
  check_rescaling("float", random_float_changes(edit rng, 2_000))
  check_rescaling("two-decimal", random_two_decimal_changes(edit rng, 4_000))
  check_returns_to_date()
  check_building(random_two_decimal_changes(edit rng, 3_650))
  check_published_levels(edit rng)
}
