// Tries bridges on drawn ledgers, against a slow model and the rules that must always hold.
import percentages { Bridge, Figures, Fraction, Points, Row }
import random

// There are few names and small numbers, so that rows often share a product or cancel out.
type Name = Int where 0 <= it <= 4
type Top = Int where -4 <= it <= 12
type Bottom = Int where 1 <= it <= 3
data Entry { name: Name, quantity: (Top, Bottom), amount: (Top, Bottom) }

fn Entry.row(self) -> Row {
  Row("{@name}", Fraction(@quantity.0, @quantity.1), Fraction(@amount.0 - 3, @amount.1))
}

fn rows_of(entries: [Entry]) -> List<Row> { entries.map(entry => entry.row()) }

const zero = Fraction.from_int(0)

fn added(terms: [Fraction]) -> Fraction {
  var total = zero
  for term in terms { total = total.plus(term) }
  total
}

fn effects(line: Figures) -> List<Fraction> {
  [line.volume, line.mix, line.price, line.new, line.lost, line.other]
}

fn columns(line: Figures) -> List<Fraction> { [line.before, line.after] + effects(line) }

// The model follows README.md word for word, and goes through all of the rows for every figure.

fn quantity(rows: [Row], names: [Text]) -> Fraction {
  added(rows.filter(row => names.has(row.name)).map(row => row.quantity))
}

fn amount(rows: [Row], names: [Text]) -> Fraction {
  added(rows.filter(row => names.has(row.name)).map(row => row.amount))
}

fn price(rows: [Row], names: [Text]) -> Fraction { amount(rows, names).over(quantity(rows, names)) }
fn is_sold(rows: [Row], name: Text) -> Bool { quantity(rows, [name]).sign() > 0 }
fn mean(a: Fraction, b: Fraction) -> Fraction { a.plus(b).times(Fraction(1, 2)) }

fn model(before: [Row], after: [Row], names: [Text], name: Text) -> Figures {
  line = Figures { before: amount(before, [name]), after: amount(after, [name]) }
  movement = line.after.minus(line.before)
  all = names.filter(each => is_sold(before, each) and is_sold(after, each))
  if not all.has(name) {
    if is_sold(after, name) { return Figures { ..line, new: movement } }
    if is_sold(before, name) { return Figures { ..line, lost: movement } }
    return Figures { ..line, other: movement }
  }

  (q0, q1) = (quantity(before, [name]), quantity(after, [name]))
  (p0, p1) = (price(before, [name]), price(after, [name]))
  (all0, all1) = (quantity(before, all), quantity(after, all))
  mix = mean(all0, all1)
    .times(q1.over(all1).minus(q0.over(all0)))
    .times(mean(p0, p1).minus(mean(price(before, all), price(after, all))))
  volume = q1.minus(q0).times(mean(p0, p1)).minus(mix)
  Figures { ..line, volume, mix, price: mean(q0, q1).times(p1.minus(p0)) }
}

test "the products, their order and their figures are the model's" (a: [Entry], b: [Entry]) {
  (before, after) = (rows_of(a), rows_of(b))
  var names = List<Text>()
  for row in before + after { names.push_unique(row.name) }

  bridge = Bridge(before, after)
  expect bridge.products.keys() == names
  expect bridge.products.values() == names.map(name => model(before, after, names, name))
}

test "a bridge adds up" (a: [Entry], b: [Entry]) {
  bridge = Bridge(rows_of(a), rows_of(b))
  (lines, total) = (bridge.products.values(), bridge.total)
  expect total.before == added(rows_of(a).map(row => row.amount))
  expect total.after == added(rows_of(b).map(row => row.amount))
  for line in lines + [total] { expect added(effects(line)) == line.movement() }
  for i, figure in columns(total) { expect added(lines.map(line => columns(line)[i])) == figure }
}

test "the contributions make the growth, or are refused with it" (a: [Entry], b: [Entry]) {
  bridge = Bridge(rows_of(a), rows_of(b))
  (lines, total) = (bridge.products.values(), bridge.total)
  amounts = each(lines.map(line => line.movement()), effects(total), lines.flat_map(effects))

  if total.before.sign() > 0 {
    var points = Points(0)
    for part in amounts { points = points.plus(bridge.contribution(part)) }
    expect points.amount == total.growth().percent()
  } else if total.before.sign() == 0 {
    expect total.growth() fails :zero_base
    for part in amounts { expect bridge.contribution(part) fails :zero_base }
  } else {
    expect total.growth() fails :negative_base
    for part in amounts { expect bridge.contribution(part) fails :negative_base }
  }
}

fn turned(line: Figures) -> Figures {
  Figures {
    before: line.after,
    after: line.before,
    volume: line.volume.negated(),
    mix: line.mix.negated(),
    price: line.price.negated(),
    new: line.lost.negated(),
    lost: line.new.negated(),
    other: line.other.negated(),
  }
}

test "swapping the periods turns each effect, and trades new with lost" (a: [Entry], b: [Entry]) {
  (forward, backward) = (Bridge(rows_of(a), rows_of(b)), Bridge(rows_of(b), rows_of(a)))
  expect backward.total == turned(forward.total)
  expect backward.products
    == Map.of_pairs(forward.products.map((name, line) => (name, turned(line))))
}

// Cuts each piece out of one of the rows, as a row of its own, and then shuffles them all.
fn scattered(take rows: List<Row>, pieces: [Entry], edit rng: random.Rng) -> List<Row> {
  if rows.is_empty() { return rows }
  for piece in rows_of(pieces) {
    at = rng.below(rows.size)
    whole = copy rows[at]
    rows[at] =
      Row(whole.name, whole.quantity.minus(piece.quantity), whole.amount.minus(piece.amount))
    rows.push(Row { ..piece, name: whole.name })
  }

  rng.shuffle(edit rows)
  rows
}

test "splitting and reordering rows alters no figure" (
  a: [Entry],
  b: [Entry],
  pieces: [Entry],
  seed: u32,
) {
  var rng = random.new(seed)
  before = scattered(rows_of(a), pieces, edit rng)
  after = scattered(rows_of(b), pieces, edit rng)
  expect Bridge(before, after) == Bridge(rows_of(a), rows_of(b))
}

// What would mislead a reader, whatever the formulas say.

test "growing alike at the same prices is never put down to mix or price" (
  a: [Entry],
  times: Bottom,
) {
  factor = Fraction(times, 2)
  grown = rows_of(a).map(row => Row(row.name, row.quantity.times(factor), row.amount.times(factor)))
  for _, line in Bridge(rows_of(a), grown).products {
    expect line.mix == zero and line.price == zero and line.new == zero and line.lost == zero
  }
}

test "selling the same quantities is never put down to volume or mix" (a: [Entry], rise: Top) {
  dearer = rows_of(a).map(row => Row { ..row, amount: row.amount.plus(Fraction(rise, 1)) })
  for _, line in Bridge(rows_of(a), dearer).products {
    expect line.volume == zero and line.mix == zero and line.new == zero and line.lost == zero
  }
}

// Rounding.

type Places = Int where 0 <= it <= 2

fn cent(places: Places) -> Fraction { Fraction(1, 10.pow(places)) }

// Each amount is a few cents, so that ties are common.
fn rows_in_cents(entries: [Entry], places: Places) -> List<Row> {
  entries.map(entry => Row { ..entry.row(), amount: Fraction(entry.amount.0 - 3, 10.pow(places)) })
}

fn printed(figure: Fraction, places: Places, rounding: Round) -> Fraction {
  Fraction.parse(figure.to_fixed(places, rounding)) else panic("that's a number")
}

fn is_whole(figure: Fraction, places: Places) -> Bool { printed(figure, places, :down) == figure }

fn magnitude(n: Fraction) -> Fraction {
  if n.sign() < 0 { n.negated() } else { n }
}

// Every way to round each of the figures down or up.
fn roundings(figures: [Fraction], places: Places) -> List<List<Fraction>> {
  var ways: List<List<Fraction>> = [[]]
  for figure in figures {
    var choices: List<Fraction> = [printed(figure, places, :floor)]
    choices.push_unique(printed(figure, places, :ceiling))
    ways = ways.flat_map(way => choices.map(choice => way + [choice]))
  }

  ways
}

// What makes one way better than another, most important first: it's closer, it's further from
// zero, it's the larger effects that are further, and it's the earlier ones.
fn merits(way: [Fraction], exact: [Fraction]) -> List<Fraction> {
  var distance = zero, weighted = zero
  for i, figure in way {
    distance = distance.plus(magnitude(figure.minus(exact[i])))
    weighted = weighted.plus(figure.times(exact[i]))
  }

  sizes = way.map(magnitude)
  [distance.negated(), added(sizes), weighted] + sizes
}

fn is_better(a: [Fraction], b: [Fraction]) -> Bool {
  for i, merit in a {
    if merit != b[i] { return merit.compare(b[i]) > 0 }
  }

  false
}

// The model tries every way that makes the movement, and keeps the best.
fn model_rounded(line: Figures, places: Places) -> List<Fraction> {
  exact = effects(line)
  ways = roundings(exact, places).filter(way => added(way) == line.movement())
  var best = copy ways[0]
  for way in ways {
    if is_better(merits(way, exact), merits(best, exact)) { best = way }
  }

  [line.before, line.after] + best
}

fn expect_the_models_rounding(exact: Bridge, places: Places) {
  rounded = exact.rounded(places)
  lines = exact.products.values().map(line => model_rounded(line, places))
  expect rounded.products.keys() == exact.products.keys()
  expect rounded.products.values().map(columns) == lines
  for i, figure in columns(rounded.total) { expect added(lines.map(line => line[i])) == figure }
}

test "a rounded bridge is the model's" (a: [Entry], b: [Entry], places: Places) {
  expect_the_models_rounding(Bridge(rows_in_cents(a, places), rows_in_cents(b, places)), places)
}

test "so is every small one, where most ties are" {
  (q0, q1) = (each(1..=3), each(1..=3))
  for a0 in -4..=4 {
    for a1 in -4..=4 {
      for other in 1..=3 {
        before = [Row("a", q0, a0), Row("b", other, 1)]
        after = [Row("a", q1, a1), Row("b", 1, 2)]
        expect_the_models_rounding(Bridge(before, after), 0)
      }
    }
  }
}

test "rounding is refused for the first product that needs more places" (
  a: [Entry],
  b: [Entry],
  places: Places,
) {
  exact = Bridge(rows_of(a), rows_of(b))
  at_fault = exact.products.keys().filter(name => {
    not [rows_of(a), rows_of(b)].all(rows => is_whole(amount(rows, [name]), places))
  })

  if at_fault.first() is some(first) {
    expect exact.rounded(places) fails :amount_too_precise(name) and name == first
  } else {
    expect_the_models_rounding(exact, places)
  }
}

test "rounding moves an effect by less than a cent for each product" (
  a: [Entry],
  b: [Entry],
  places: Places,
) {
  exact = Bridge(rows_in_cents(a, places), rows_in_cents(b, places))
  rounded = exact.rounded(places)
  for name, line in rounded.products {
    for i, figure in columns(exact.products[name]) {
      expect magnitude(columns(line)[i].minus(figure)).compare(cent(places)) < 0
      expect is_whole(columns(line)[i], places)
    }
  }

  most = cent(places).times(Fraction(exact.products.size, 1))
  for i, figure in columns(exact.total) {
    expect magnitude(columns(rounded.total)[i].minus(figure)).compare(most) <= 0
  }
}

test "rounding again changes nothing" (a: [Entry], b: [Entry], places: Places, more: Places) {
  rounded = Bridge(rows_in_cents(a, places), rows_in_cents(b, places)).rounded(places)
  again = rounded.rounded(places + more)
  expect again == rounded and again.products.keys() == rounded.products.keys()
}

test "swapping the periods turns each rounded effect" (a: [Entry], b: [Entry], places: Places) {
  (before, after) = (rows_in_cents(a, places), rows_in_cents(b, places))
  (forward, backward) =
    (Bridge(before, after).rounded(places), Bridge(after, before).rounded(places))
  expect backward.total == turned(forward.total)
  expect backward.products
    == Map.of_pairs(forward.products.map((name, line) => (name, turned(line))))
}

test "splitting and reordering rows alters no rounded figure" (
  a: [Entry],
  b: [Entry],
  pieces: [Entry],
  seed: u32,
) {
  var rng = random.new(seed)
  (before, after) = (rows_in_cents(a, 2), rows_in_cents(b, 2))
  other = Bridge(scattered(before, pieces, edit rng), scattered(after, pieces, edit rng))
  expect other.rounded(2) == Bridge(before, after).rounded(2)
}
