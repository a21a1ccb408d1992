// Exact answers grow with the input, so this checks that large inputs still finish.
import percentages { Breakdown, Bridge, Change, IndexSeries }
import random
import ./timing/checks { finishes }
import ./timing/inputs { random_groups, random_ledger, random_two_decimal_changes }

fn contributes_its_growth(bridge: Bridge) -> Bool {
  total = bridge.total
  effects = total.volume.plus(total.mix).plus(total.price).plus(total.new).plus(total.lost)
  bridge.contribution(effects.plus(total.other)).amount == total.growth().percent()
}

fn main() {
  var rng = random.new(1)
  groups = random_groups(edit rng, 10_000, (1, 1_000_000))
  finishes("a breakdown of 10,000 groups", () => {
    breakdown = Breakdown(groups)
    breakdown.within.plus(breakdown.mix) == breakdown.movement()
  })

  changes = random_two_decimal_changes(edit rng, 10_000)
  finishes("10,000 changes and their reverse", () => {
    total = Change.chain(changes)
    total.then(total.reversed()) == Change.unchanged()
  })

  finishes("an index built from 3,650 changes, and rebased", () => {
    var series = IndexSeries([(0, 100)])
    for day, change in changes[..3_650] { series.add_change(day + 1, change) }
    series.rebased(1_800).change(0, 3_650) == Change.chain(changes[..3_650])
  })

  levels = List.filled_by(100_000, period => (period, 1 + rng.below(1_000_000_000)))
  finishes("an index of 100,000 levels, spliced and rebased", () => {
    older = IndexSeries(levels[..50_001])
    joined = older.spliced(IndexSeries(levels[50_000..]).rebased(50_000), 50_000).rebased(7)
    joined.change(0, 99_999) == Change.between(levels[0].1, levels[99_999].1)
  })

  // One row in 11 is a return.
  quantities = (-100_000, 999_999)
  cents = (-10_000_000, 99_999_999)
  before = random_ledger(edit rng, quantities, cents)
  after = random_ledger(edit rng, quantities, cents, first: 1_000)
  var bridge = Bridge([], [])
  finishes("a bridge of 100,000 products, with 500,000 rows in each period", () => {
    bridge = Bridge(before, after)
    bridge.products.size == 101_000 and contributes_its_growth(bridge)
  })

  finishes("that bridge rounded to cents, twice", () => {
    rounded = bridge.rounded(2)
    rounded.products.size == 101_000
      and contributes_its_growth(rounded)
      and rounded.rounded(2) == rounded
  })
}
