// Every quantity is the denominator of a price, so huge ones make the total's effects far longer.
// That only shows at full size, which is too slow for the gate. Run this after a change to
// sums or to rounding, with `stet build slow/bridge.stet -o tmp/bridge && tmp/bridge`.
import percentages { Bridge }
import random
import /test/timing/checks { check_figures, keeps_pace, time_of }
import /test/timing/inputs { random_ledger }
import /test/timing/subtotal { check_subtotal }

fn main() {
  var rng = random.new(1)
  usual = (1, 1_000_000)
  huge = (1, Int.max_value())
  cents = (0, 99_999_999)
  var before = random_ledger(edit rng, usual, cents), after = random_ledger(edit rng, usual, cents)
  yardstick = time_of(() => Bridge(before, after))
  before = random_ledger(edit rng, huge, cents)
  after = random_ledger(edit rng, huge, cents)
  keeps_pace("a bridge of the largest whole quantities", yardstick, () => Bridge(before, after))

  bridge = Bridge(before, after)
  keeps_pace("rounding it to cents", yardstick, () => bridge.rounded(2))

  subtotal = check_subtotal(100_000, most_times: 1)
  check_figures("a subtotal of every product", [subtotal.to_fixed(2)], "-2600922330.32")
}
