// How the bridge's tests read its figures.
import percentages { Bridge, Figures, Fraction, Row }

pub const zero = Fraction.from_int(0)

pub fn number(text: Str) -> Fraction { Fraction.parse(text) else panic("that's a number") }

pub fn added(terms: [Fraction]) -> Fraction {
  var total = zero
  for term in terms { total = total.plus(term) }
  total
}

// What the rows that have any of these names add up to.
pub fn amount(rows: [Row], names: [Text]) -> Fraction {
  added(rows.filter(row => names.has(row.name)).map(row => row.amount))
}

pub fn effects(line: Figures) -> List<Fraction> {
  [line.volume, line.mix, line.price, line.new, line.lost, line.other]
}

pub fn columns(line: Figures) -> List<Fraction> { [line.before, line.after] + effects(line) }

// What a line should become when its periods are swapped.
pub fn turned(line: Figures) -> Figures {
  Figures {
    before: line.after,
    after: line.before,
    volume: line.volume.negated(),
    mix: line.mix.negated(),
    price: line.price.negated(),
    new: line.lost.negated(),
    lost: line.new.negated(),
    other: line.other.negated(),
  }
}

// Writes a number as a decimal. If that would round it, or hide that it isn't in lowest terms, it's
// written as a fraction.
fn written(figure: Fraction) -> Text {
  decimal = figure.to_fixed(9).without_trailing_zeros()
  if number(decimal).terms() == figure.terms() { decimal } else { "{figure}" }
}

// A line's amounts, and the effects that aren't zero.
fn describe_line(name: Str, line: Figures) -> Text {
  labels = ["volume", "mix", "price", "new", "lost", "other"]
  var text = "{name}: {written(line.before)} to {written(line.after)}"
  for i, effect in effects(line) {
    if effect.sign() != 0 { text += ", {labels[i]} {written(effect)}" }
  }

  text
}

// A line for each product, and then one for the total.
pub fn describe(bridge: Bridge) -> List<Text> {
  lines = bridge.products.map((name, line) => describe_line(name, line))
  lines + [describe_line("total", bridge.total)]
}
