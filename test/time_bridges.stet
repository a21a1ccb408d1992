// Times bridges of large ledgers. Those that take too long for the gate are in slow/bridge.stet.
import percentages { Bridge, Change, Fraction, Row }
import random
import ./timing/checks { check_answer, check_figures, finishes, keeps_pace, time_of }
import ./timing/inputs {
  known_two_decimal_changes, random_float_changes, random_ledger, random_two_decimal_changes,
}
import ./timing/series { index_from }
import ./timing/subtotal { check_subtotal }

fn contributes_its_growth(bridge: Bridge) -> Bool {
  total = bridge.total
  effects = total.volume.plus(total.mix).plus(total.price).plus(total.new).plus(total.lost)
  bridge.contribution(effects.plus(total.other)).amount == total.growth().percent()
}

fn check_many_products(edit rng: random.Rng) {
  // One row in 11 is a return.
  quantities = (-100_000, 999_999)
  cents = (-10_000_000, 99_999_999)
  before = random_ledger(edit rng, quantities, cents)
  after = random_ledger(edit rng, quantities, cents, first: 1_000)
  var bridge = Bridge([], [])
  finishes("a bridge of 100,000 products, with 500,000 rows in each period", () => {
    bridge = Bridge(before, after)
    bridge.products.size == 101_000 and contributes_its_growth(bridge)
  })

  finishes("that bridge rounded to cents, twice", () => {
    rounded = bridge.rounded(2)
    rounded.products.size == 101_000
      and contributes_its_growth(rounded)
      and rounded.rounded(2) == rounded
  })
}

// Rows that share a long factor should be added about as fast as it was to put that factor in them.
fn check_restating(kind: Str, products: Int, restated: fn(Row, Int) -> Row) {
  after = List.filled_by(8_000, i => Row("{i % products}", 1 + i % 7, Fraction(1 + i, 100)))
  var before = List<Row>()
  restating = time_of(() => {
    before = List.filled_by(after.size, i => restated(after[i], i))
  })

  keeps_pace("a bridge of {kind}", restating, () => Bridge(before, after))
}

fn moved(row: Row, change: Change) -> Row { Row { ..row, amount: row.amount.times(change.factor) } }

fn check_kinds_of_restating(edit rng: random.Rng) {
  decade = Change.chain(random_two_decimal_changes(edit rng, 3_650))
  year = Change.chain(random_float_changes(edit rng, 365))
  back = decade.reversed()
  check_restating("one restated product", 1, (row, _) => moved(row, decade))
  check_restating("rows restated by floats", 5, (row, _) => moved(row, year))
  check_restating("rows restated backward", 5, (row, _) => moved(row, back))
  check_restating("rows of which a third are restated", 5, (row, i) => {
    if i % 3 == 0 { moved(row, decade) } else { row }
  })

  check_restating("rows restated by two changes", 5, (row, i) => {
    moved(row, if i % 2 == 0 { decade } else { year })
  })

  check_restating("rows with restated quantities", 1, (row, _) => {
    Row(row.name, row.quantity.times(decade.factor), row.amount)
  })

  to_date = index_from(random_two_decimal_changes(edit rng, 4_000))
    .changes_to(4_000)
    .map(from => from.change())
  check_restating("rows restated from their own days", 1, (row, i) => moved(row, to_date[i / 2]))
}

// Undoes the change that restated `before`, adds up each product's rows, and restates the sums.
fn bridged_by_hand(before: [Row], after: [Row], change: Change) -> Bridge {
  var sums = Map<Text, Row>()
  for row in before {
    edit sum = sums.get_or_insert(row.name, Row(row.name, 0, 0))
    sum.quantity = sum.quantity.plus(row.quantity)
    sum.amount = sum.amount.plus(row.amount.over(change.factor))
  }

  Bridge(sums.map((name, sum) => Row(name, sum.quantity, sum.amount.times(change.factor))), after)
}

fn check_a_restated_ledger() {
  job = "a bridge of 100,000 restated rows"
  inflation = Change.chain(known_two_decimal_changes(3_650))
  after = List.filled_by(100_000, i => Row("{i % 100}", 1 + i % 7, Fraction(1 + i % 9_973, 100)))
  before =
    List.filled_by(100_000, i => Row("{i % 100}", 1 + i % 9, inflation.apply(after[i].amount)))

  var by_hand = Bridge([], []), bridge = Bridge([], [])
  yardstick = time_of(() => { by_hand = bridged_by_hand(before, after, inflation) })
  keeps_pace(job, yardstick, () => { bridge = Bridge(before, after) })
  check_answer(job, bridge == by_hand)

  total = bridge.total
  figures = [total.before, total.after, total.volume, total.mix, total.price]
  check_figures(
    job,
    figures.map(figure => figure.to_fixed(2)),
    "4703381.41 4973900.95 -1092098.36 -0.28 1362618.18",
  )
}

fn main() {
  var rng = random.new(1)
  check_many_products(edit rng)
  check_kinds_of_restating(edit rng)
  check_a_restated_ledger()

  // This leaves room for a busy machine. slow/bridge.stet leaves none, at full size.
  _ = check_subtotal(20_000, most_times: 2)
}
