// Tries exact bridges on drawn ledgers, against a slow model and the rules that must always hold.
import percentages { Bridge, Figures, Fraction, Points, Row }
import random
import ./drawn { Bottom, Entry, Top, rows_of, scattered }
import ./helpers { added, amount, columns, effects, turned, zero }

// The model follows README.md word for word, and goes through all of the rows for every figure.

fn quantity(rows: [Row], names: [Text]) -> Fraction {
  added(rows.filter(row => names.has(row.name)).map(row => row.quantity))
}

fn price(rows: [Row], names: [Text]) -> Fraction { amount(rows, names).over(quantity(rows, names)) }
fn is_sold(rows: [Row], name: Text) -> Bool { quantity(rows, [name]).sign() > 0 }
fn mean(a: Fraction, b: Fraction) -> Fraction { a.plus(b).times(Fraction(1, 2)) }

fn model(before: [Row], after: [Row], names: [Text], name: Text) -> Figures {
  line = Figures { before: amount(before, [name]), after: amount(after, [name]) }
  movement = line.after.minus(line.before)
  all = names.filter(each => is_sold(before, each) and is_sold(after, each))
  if not all.has(name) {
    if is_sold(after, name) { return Figures { ..line, new: movement } }
    if is_sold(before, name) { return Figures { ..line, lost: movement } }
    return Figures { ..line, other: movement }
  }

  (q0, q1) = (quantity(before, [name]), quantity(after, [name]))
  (p0, p1) = (price(before, [name]), price(after, [name]))
  (all0, all1) = (quantity(before, all), quantity(after, all))
  mix = mean(all0, all1)
    .times(q1.over(all1).minus(q0.over(all0)))
    .times(mean(p0, p1).minus(mean(price(before, all), price(after, all))))
  volume = q1.minus(q0).times(mean(p0, p1)).minus(mix)
  Figures { ..line, volume, mix, price: mean(q0, q1).times(p1.minus(p0)) }
}

test "the products, their order and their figures are the model's" (a: [Entry], b: [Entry]) {
  (before, after) = (rows_of(a), rows_of(b))
  var names = List<Text>()
  for row in before + after { names.push_unique(row.name) }

  bridge = Bridge(before, after)
  expect bridge.products.keys() == names
  expect bridge.products.values() == names.map(name => model(before, after, names, name))
}

test "a bridge adds up" (a: [Entry], b: [Entry]) {
  bridge = Bridge(rows_of(a), rows_of(b))
  (lines, total) = (bridge.products.values(), bridge.total)
  expect total.before == added(rows_of(a).map(row => row.amount))
  expect total.after == added(rows_of(b).map(row => row.amount))
  for line in lines + [total] { expect added(effects(line)) == line.movement() }
  for i, figure in columns(total) { expect added(lines.map(line => columns(line)[i])) == figure }
}

test "the contributions make the growth, or are refused with it" (a: [Entry], b: [Entry]) {
  bridge = Bridge(rows_of(a), rows_of(b))
  (lines, total) = (bridge.products.values(), bridge.total)
  amounts = each(lines.map(line => line.movement()), effects(total), lines.flat_map(effects))

  if total.before.sign() > 0 {
    var points = Points(0)
    for part in amounts { points = points.plus(bridge.contribution(part)) }
    expect points.amount == total.growth().percent()
  } else if total.before.sign() == 0 {
    expect total.growth() fails :zero_base
    for part in amounts { expect bridge.contribution(part) fails :zero_base }
  } else {
    expect total.growth() fails :negative_base
    for part in amounts { expect bridge.contribution(part) fails :negative_base }
  }
}

test "swapping the periods turns each effect, and trades new with lost" (a: [Entry], b: [Entry]) {
  (forward, backward) = (Bridge(rows_of(a), rows_of(b)), Bridge(rows_of(b), rows_of(a)))
  expect backward.total == turned(forward.total)
  expect backward.products
    == Map.of_pairs(forward.products.map((name, line) => (name, turned(line))))
}

test "splitting and reordering rows alters no figure" (
  a: [Entry],
  b: [Entry],
  pieces: [Entry],
  seed: u32,
) {
  var rng = random.new(seed)
  before = scattered(rows_of(a), pieces, edit rng)
  after = scattered(rows_of(b), pieces, edit rng)
  expect Bridge(before, after) == Bridge(rows_of(a), rows_of(b))
}

// What would mislead a reader, whatever the formulas say.

test "growing alike at the same prices is never put down to mix or price" (
  a: [Entry],
  times: Bottom,
) {
  factor = Fraction(times, 2)
  grown = rows_of(a).map(row => Row(row.name, row.quantity.times(factor), row.amount.times(factor)))
  for _, line in Bridge(rows_of(a), grown).products {
    expect line.mix == zero and line.price == zero and line.new == zero and line.lost == zero
  }
}

test "selling the same quantities is never put down to volume or mix" (a: [Entry], rise: Top) {
  dearer = rows_of(a).map(row => Row { ..row, amount: row.amount.plus(Fraction(rise, 1)) })
  for _, line in Bridge(rows_of(a), dearer).products {
    expect line.volume == zero and line.mix == zero and line.new == zero and line.lost == zero
  }
}
