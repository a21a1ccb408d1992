// Years of daily changes, at full size. Each job has to give these figures, and keep pace with a
// caller who does it by hand.
import percentages { Change, Fraction, IndexSeries }
import ./timing/checks { check_answer, check_figures, keeps_pace, time_of }
import ./timing/inputs {
  fund_from, index_from, known_fifteen_decimal_changes, known_two_decimal_changes, scaled_by_hand,
}

fn levels_on(series: IndexSeries<Int>, days: [Int]) -> List<Text> {
  days.map(day => series.level(day).to_fixed(4))
}

fn check_rebasing_a_fund() {
  job = "rebasing 5,000 days of a fund"
  fund = fund_from(known_fifteen_decimal_changes(5_000), _ => 10)
  keeps_pace(job, time_of(() => scaled_by_hand(fund, 0)), () => fund.rebased(0))

  index = fund.rebased(0)
  check_figures(job, levels_on(index, [2_500, 5_000]), "2558.1314 4885.3386")
  tenths = fund.readings.map(reading => reading.level.times(Fraction(1, 10)).terms())
  check_answer(job, index.readings.map(reading => reading.level.terms()) == tenths)
}

fn check_splicing_a_fund() {
  fund = fund_from(known_two_decimal_changes(5_000), _ => 10)
  spliced = fund.spliced(IndexSeries([(5_000, 100), (5_001, 101)]), 5_000)
  check_figures("splicing a fund", levels_on(spliced, [0, 2_500, 5_001]), "2.0668 52.4953 101.0000")
}

fn chained_backward(changes: [Change]) -> List<Text> {
  var so_far = Change.unchanged(), returns: List<Text> = [so_far.format(4)]
  for change in reverse changes {
    so_far = change.then(so_far)
    returns.push(so_far.format(4))
  }

  returns.reversed()
}

fn check_returns_to_date() {
  job = "10,000 days' returns to date"
  changes = known_fifteen_decimal_changes(10_000)
  index = index_from(changes)
  var by_hand = List<Text>(), returns = List<Text>()
  yardstick = time_of(() => { by_hand = chained_backward(changes) })
  keeps_pace(job, yardstick, () => {
    returns = index.changes_to(10_000).map(from => from.change().format(4))
  })

  check_figures(job, [0, 5_000, 9_999].map(day => returns[day]), "-15.6832% -8.3053% -0.6601%")
  check_answer(job, returns == by_hand)

  for (base, first) in [(0, "100.0000"), (5_000, "108.7502"), (10_000, "118.6003")] {
    check_figures("rebasing an index on day {base}", levels_on(index.rebased(base), [0]), first)
  }
}

fn main() {
  check_rebasing_a_fund()
  check_splicing_a_fund()
  check_returns_to_date()
}
