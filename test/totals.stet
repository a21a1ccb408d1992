// Totals of long amounts, at full size. Each has to give these figures, and keep pace with a
// plainer way to get them.
import percentages { Bridge, Change, Fraction, Row }
import ./daily { check, short_changes }
import ./pace { bridged_by_hand, keeps_pace, time_of }

fn check_a_restated_ledger() {
  job = "a bridge of 100,000 restated rows"
  inflation = Change.chain(short_changes(3_650))
  after = List.filled_by(100_000, i => Row("{i % 100}", 1 + i % 7, Fraction(1 + i % 9_973, 100)))
  before =
    List.filled_by(100_000, i => Row("{i % 100}", 1 + i % 9, inflation.apply(after[i].amount)))

  var by_hand = Bridge([], []), bridge = Bridge([], [])
  yardstick = time_of(() => { by_hand = bridged_by_hand(before, after, inflation) })
  keeps_pace(job, yardstick, () => { bridge = Bridge(before, after) })
  check(job, "{bridge == by_hand}", "true")

  total = bridge.total
  figures = [total.before, total.after, total.volume, total.mix, total.price]
  check(
    job,
    figures.map(figure => figure.to_fixed(2)).join(" "),
    "4703381.41 4973900.95 -1092098.36 -0.28 1362618.18",
  )
}

fn main() { check_a_restated_ledger() }
