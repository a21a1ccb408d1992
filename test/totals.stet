// Totals of long amounts, at full size. Each has to give these figures, and keep pace with a
// plainer way to get them.
import percentages { Bridge, Change, Fraction, Row }
import ./timing/checks { check_answer, check_figures, keeps_pace, time_of }
import ./timing/inputs { known_two_decimal_changes }

// Undoes the change that restated `before`, adds up each product's rows, and restates the sums.
fn bridged_by_hand(before: [Row], after: [Row], change: Change) -> Bridge {
  var sums = Map<Text, Row>()
  for row in before {
    edit sum = sums.get_or_insert(row.name, Row(row.name, 0, 0))
    sum.quantity = sum.quantity.plus(row.quantity)
    sum.amount = sum.amount.plus(row.amount.over(change.factor))
  }

  Bridge(sums.map((name, sum) => Row(name, sum.quantity, sum.amount.times(change.factor))), after)
}

fn check_a_restated_ledger() {
  job = "a bridge of 100,000 restated rows"
  inflation = Change.chain(known_two_decimal_changes(3_650))
  after = List.filled_by(100_000, i => Row("{i % 100}", 1 + i % 7, Fraction(1 + i % 9_973, 100)))
  before =
    List.filled_by(100_000, i => Row("{i % 100}", 1 + i % 9, inflation.apply(after[i].amount)))

  var by_hand = Bridge([], []), bridge = Bridge([], [])
  yardstick = time_of(() => { by_hand = bridged_by_hand(before, after, inflation) })
  keeps_pace(job, yardstick, () => { bridge = Bridge(before, after) })
  check_answer(job, bridge == by_hand)

  total = bridge.total
  figures = [total.before, total.after, total.volume, total.mix, total.price]
  check_figures(
    job,
    figures.map(figure => figure.to_fixed(2)),
    "4703381.41 4973900.95 -1092098.36 -0.28 1362618.18",
  )
}

fn main() { check_a_restated_ledger() }
