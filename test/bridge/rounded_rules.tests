// Tries rounded bridges on drawn ledgers, against a slow model and the rules that must always hold.
import percentages { Bridge, Figures, Fraction, Row }
import random
import ./drawn { Entry, rows_of, scattered }
import ./helpers { added, amount, columns, effects, number, turned, zero }

type Places = Int where 0 <= it <= 2

fn cent(places: Places) -> Fraction { Fraction(1, 10.pow(places)) }

// Each amount is a few cents, so that ties are common.
fn rows_in_cents(entries: [Entry], places: Places) -> List<Row> {
  entries.map(entry => Row { ..entry.row(), amount: Fraction(entry.amount.0 - 3, 10.pow(places)) })
}

fn printed(figure: Fraction, places: Places, rounding: Round) -> Fraction {
  number(figure.to_fixed(places, rounding))
}

fn is_whole(figure: Fraction, places: Places) -> Bool { printed(figure, places, :down) == figure }

fn magnitude(n: Fraction) -> Fraction {
  if n.sign() < 0 { n.negated() } else { n }
}

// Every way to round each of the figures down or up.
fn roundings(figures: [Fraction], places: Places) -> List<List<Fraction>> {
  var ways: List<List<Fraction>> = [[]]
  for figure in figures {
    var choices: List<Fraction> = [printed(figure, places, :floor)]
    choices.push_unique(printed(figure, places, :ceiling))
    ways = ways.flat_map(way => choices.map(choice => way + [choice]))
  }

  ways
}

// What makes one way better than another, most important first: it's closer, it's further from
// zero, it's the larger effects that are further, and it's the earlier ones.
fn merits(way: [Fraction], exact: [Fraction]) -> List<Fraction> {
  var distance = zero, weighted = zero
  for i, figure in way {
    distance = distance.plus(magnitude(figure.minus(exact[i])))
    weighted = weighted.plus(figure.times(exact[i]))
  }

  sizes = way.map(magnitude)
  [distance.negated(), added(sizes), weighted] + sizes
}

fn is_better(a: [Fraction], b: [Fraction]) -> Bool {
  for i, merit in a {
    if merit != b[i] { return merit.compare(b[i]) > 0 }
  }

  false
}

// The model tries every way that makes the movement, and keeps the best.
fn model_rounded(line: Figures, places: Places) -> List<Fraction> {
  exact = effects(line)
  ways = roundings(exact, places).filter(way => added(way) == line.movement())
  var best = copy ways[0]
  for way in ways {
    if is_better(merits(way, exact), merits(best, exact)) { best = way }
  }

  [line.before, line.after] + best
}

fn expect_the_models_rounding(exact: Bridge, places: Places) {
  rounded = exact.rounded(places)
  lines = exact.products.values().map(line => model_rounded(line, places))
  expect rounded.products.keys() == exact.products.keys()
  expect rounded.products.values().map(columns) == lines
  for i, figure in columns(rounded.total) { expect added(lines.map(line => line[i])) == figure }
}

test "a rounded bridge is the model's" (a: [Entry], b: [Entry], places: Places) {
  expect_the_models_rounding(Bridge(rows_in_cents(a, places), rows_in_cents(b, places)), places)
}

test "so is every small one, where most ties are" {
  (q0, q1) = (each(1..=3), each(1..=3))
  for a0 in -4..=4 {
    for a1 in -4..=4 {
      for other in 1..=3 {
        before = [Row("a", q0, a0), Row("b", other, 1)]
        after = [Row("a", q1, a1), Row("b", 1, 2)]
        expect_the_models_rounding(Bridge(before, after), 0)
      }
    }
  }
}

test "rounding is refused for the first product that needs more places" (
  a: [Entry],
  b: [Entry],
  places: Places,
) {
  exact = Bridge(rows_of(a), rows_of(b))
  at_fault = exact.products.keys().filter(name => {
    not [rows_of(a), rows_of(b)].all(rows => is_whole(amount(rows, [name]), places))
  })

  if at_fault.first() is some(first) {
    expect exact.rounded(places) fails :amount_too_precise(name) and name == first
  } else {
    expect_the_models_rounding(exact, places)
  }
}

test "rounding moves an effect by less than a cent for each product" (
  a: [Entry],
  b: [Entry],
  places: Places,
) {
  exact = Bridge(rows_in_cents(a, places), rows_in_cents(b, places))
  rounded = exact.rounded(places)
  for name, line in rounded.products {
    for i, figure in columns(exact.products[name]) {
      expect magnitude(columns(line)[i].minus(figure)).compare(cent(places)) < 0
      expect is_whole(columns(line)[i], places)
    }
  }

  most = cent(places).times(Fraction(exact.products.size, 1))
  for i, figure in columns(exact.total) {
    expect magnitude(columns(rounded.total)[i].minus(figure)).compare(most) <= 0
  }
}

test "rounding again changes nothing" (a: [Entry], b: [Entry], places: Places, more: Places) {
  rounded = Bridge(rows_in_cents(a, places), rows_in_cents(b, places)).rounded(places)
  again = rounded.rounded(places + more)
  expect again == rounded and again.products.keys() == rounded.products.keys()
}

test "swapping the periods turns each rounded effect" (a: [Entry], b: [Entry], places: Places) {
  (before, after) = (rows_in_cents(a, places), rows_in_cents(b, places))
  (forward, backward) =
    (Bridge(before, after).rounded(places), Bridge(after, before).rounded(places))
  expect backward.total == turned(forward.total)
  expect backward.products
    == Map.of_pairs(forward.products.map((name, line) => (name, turned(line))))
}

test "splitting and reordering rows alters no rounded figure" (
  a: [Entry],
  b: [Entry],
  pieces: [Entry],
  seed: u32,
) {
  var rng = random.new(seed)
  (before, after) = (rows_in_cents(a, 2), rows_in_cents(b, 2))
  other = Bridge(scattered(before, pieces, edit rng), scattered(after, pieces, edit rng))
  expect other.rounded(2) == Bridge(before, after).rounded(2)
}
