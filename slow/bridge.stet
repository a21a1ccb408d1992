// Every quantity is the denominator of a price, so huge ones make the total's effects far longer.
// That only shows at full size, which is too slow for the gate. Run this after a change to
// sums or to rounding, with `stet build slow/bridge.stet -o tmp/bridge && tmp/bridge`.
import percentages { Bridge, Fraction, Row }
import random
import /test/daily { check }
import /test/pace { check_subtotal, keeps_pace, time_of }

fn random_ledger(edit rng: random.Rng, largest: Int) -> List<Row> {
  List.filled_by(500_000, i => {
    Row("{i % 100_000}", 1 + rng.below(largest), Fraction(rng.below(100_000_000), 100))
  })
}

fn main() {
  var rng = random.new(1)
  var before = random_ledger(edit rng, 1_000_000), after = random_ledger(edit rng, 1_000_000)
  yardstick = time_of(() => Bridge(before, after))
  before = random_ledger(edit rng, Int.max_value())
  after = random_ledger(edit rng, Int.max_value())
  keeps_pace("a bridge of the largest whole quantities", yardstick, () => Bridge(before, after))

  bridge = Bridge(before, after)
  keeps_pace("rounding it to cents", yardstick, () => bridge.rounded(2))

  (subtotal, total) = check_subtotal(100_000, most_times: 1)
  check("a subtotal of every product", "{subtotal.terms() == total.terms()}", "true")
  check("a subtotal of every product", subtotal.to_fixed(2), "-2600922330.32")
}
