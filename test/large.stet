// Exact answers grow with the input, so this checks that large inputs still finish.
import percentages { Breakdown, Bridge, Change, Fraction, Group, IndexSeries, Row, Share }
import random

type Usd = Decimal(2)

data WrongAnswer { job: Text }

fn timed<E>(job: Str, is_right: fn() -> Bool fails E) fails E | WrongAnswer {
  start = Clock.monotonic()
  if not is_right() { fail WrongAnswer { job } }
  Console.print("{job}: {Clock.monotonic() - start}")
}

fn random_share(edit rng: random.Rng) -> Share {
  whole = 1 + rng.below(1_000_000)
  Share(rng.below(whole + 1), whole)
}

// 500,000 rows of 100,000 products, starting with number `first`. One row in 11 is a return.
fn random_ledger(edit rng: random.Rng, first: Int) -> List<Row> {
  List.filled_by(
    500_000,
    i => Row(
      "product {first + i % 100_000}",
      rng.below(1_100_000) - 100_000,
      Usd.units(rng.below(110_000_000) - 10_000_000),
    ),
  )
}

fn contributes_its_growth(bridge: Bridge) -> Bool {
  total = bridge.total
  effects = total.volume.plus(total.mix).plus(total.price).plus(total.new).plus(total.lost)
  bridge.contribution(effects.plus(total.other)).amount == total.growth().percent()
}

fn main() {
  var rng = random.new(1), groups = List<Group>()
  for i in 0..10_000 {
    groups.push(Group {
      name: "{i}",
      before: random_share(edit rng),
      after: random_share(edit rng),
    })
  }

  timed("a breakdown of 10,000 groups", () => {
    breakdown = Breakdown(groups)
    breakdown.within.plus(breakdown.mix) == breakdown.movement()
  })

  changes = List.filled_by(10_000, _ => Change.from_percent(Fraction(rng.below(401) - 200, 100)))
  timed("10,000 changes and their reverse", () => {
    total = Change.chain(changes)
    total.then(total.reversed()) == Change.unchanged()
  })

  timed("an index built from 3,650 changes, and rebased", () => {
    var series = IndexSeries([(0, 100)])
    for day, change in changes[..3_650] { series.add_change(day + 1, change) }
    series.rebased(1_800).change(0, 3_650) == Change.chain(changes[..3_650])
  })

  levels = List.filled_by(100_000, period => (period, 1 + rng.below(1_000_000_000)))
  timed("an index of 100,000 levels, spliced and rebased", () => {
    older = IndexSeries(levels[..50_001])
    joined = older.spliced(IndexSeries(levels[50_000..]).rebased(50_000), 50_000).rebased(7)
    joined.change(0, 99_999) == Change.between(levels[0].1, levels[99_999].1)
  })

  (before, after) = (random_ledger(edit rng, 0), random_ledger(edit rng, 1_000))
  var bridge = Bridge([], [])
  timed("a bridge of 100,000 products, with 500,000 rows in each period", () => {
    bridge = Bridge(before, after)
    bridge.products.size == 101_000 and contributes_its_growth(bridge)
  })

  timed("that bridge rounded to cents, twice", () => {
    rounded = bridge.rounded(2)
    rounded.products.size == 101_000
      and contributes_its_growth(rounded)
      and rounded.rounded(2) == rounded
  })
}
