// Rounds the figures of a bridge's products, and defines a right rounding of them and of their
// total. A cent is one unit of the last place, and `scale` of them make 1.
part proofs/rounding

import big { Integer }
import ./division { Place, divide_together, is_settled, total_of }
import ./figures { ExactFigures, Figures }
import ./fraction { Fraction, exact_sum, reduced }
import ./rational { Rational, exact, same_difference, same_is_transitive }

// Why a bridge can't be rounded. The text is the name of the first product at fault.
pub type RoundingError = amount_too_precise(Text)

RoundingError is Shown {
  fn text(self) -> Text {
    :amount_too_precise(name) = self
    "an amount of \"{name}\" needs more decimal places, and amounts are never rounded"
  }
}

// Returns the name of the first product that has an amount that isn't whole cents.
pub fn first_too_precise(products: Map<Text, Figures>, scale: Integer) -> Text? {
  proved require scale.value() > 0
  claim result == first_at_fault(products, scale.value())
  claim if result is none {
    every _, line in products { has_whole_amounts(line.value(), scale.value()) }
  }

  for name, line in products {
    if is_too_precise(line.before, scale) or is_too_precise(line.after, scale) { return name }
  }

  none
}

fn is_too_precise(amount: Fraction, scale: Integer) -> Bool {
  proved require scale.value() > 0
  claim result == not is_whole(amount.value(), scale.value())

  (top, bottom) = amount.terms()
  division = top.mul(scale).div_rem_truncated(bottom) else panic("a denominator isn't zero")

  // Without this step, a caller's release gives up on the proof.
  proof whole_cents_leave_nothing(amount.value(), scale.value())
  not division.remainder.is_zero()
}

// Nothing is carried from one product to the next, or the rows' order would alter figures.
pub fn round_each(products: Map<Text, Figures>, scale: Integer) -> Map<Text, Figures> {
  proved require scale.value() > 0
  proved require every _, line in products { has_whole_amounts(line.value(), scale.value()) }
  proved require every _, line in products { line.value().is_sound() }
  claim result.keys() == products.keys()
  claim every name, line in products {
    is_rounding(result[name].value(), line.value(), scale.value())
  }

  claim every _, line in result { line.value().is_sound() }

  var rounded = products
  for name, line in products { rounded[name] = round_effects(line, scale) }
  rounded
}

// New, lost and other are whole cents already, since each is zero or the whole movement.
fn round_effects(line: Figures, scale: Integer) -> Figures {
  proved require scale.value() > 0, has_whole_amounts(line.value(), scale.value())
  proved require line.value().is_sound()
  claim is_rounding(result.value(), line.value(), scale.value())

  (tops, bottom) = over_one_denominator(line.volume, line.mix, line.price, scale)
  proof the_tops_make_whole_cents(line.value(), tops, bottom.value(), scale.value())
  cents = divide_together(tops, bottom)
  rounded = Figures {
    ..line,
    volume: reduced(cents[0], scale),
    mix: reduced(cents[1], scale),
    price: reduced(cents[2], scale),
  }

  proof dividing_rounds(line.value(), tops, bottom.value(), cents, rounded.value(), scale.value())
  rounded
}

// Returns each amount's cents as a numerator, and the denominator that they share.
fn over_one_denominator(
  a: Fraction,
  b: Fraction,
  c: Fraction,
  scale: Integer,
) -> ([Integer; 3], Integer) {
  claim is_top_of(result.0[0], result.1.value(), a.value(), scale.value())
  claim is_top_of(result.0[1], result.1.value(), b.value(), scale.value())
  claim is_top_of(result.0[2], result.1.value(), c.value(), scale.value())

  ((a_top, a_bottom), (b_top, b_bottom), (c_top, c_bottom)) = (a.terms(), b.terms(), c.terms())
  tops = [
    a_top.mul(scale).mul(b_bottom.mul(c_bottom)),
    b_top.mul(scale).mul(a_bottom.mul(c_bottom)),
    c_top.mul(scale).mul(a_bottom.mul(b_bottom)),
  ]

  (tops, a_bottom.mul(b_bottom).mul(c_bottom))
}

// The rest is for claims.

// The number of cents in an amount, which needn't be whole.
pub spec fn in_cents(amount: Rational, scale: Int) -> Rational { amount.times(exact(scale)) }

pub spec fn whole_cents(amount: Rational, scale: Int) -> Int {
  if amount.bottom > 0 { amount.top * scale / amount.bottom } else { 0 }
}

// Whether an amount is `top` over `bottom` cents.
spec fn is_top_of(top: Integer, bottom: Int, amount: Rational, scale: Int) -> Bool {
  in_cents(amount, scale).same(Rational { top: top.value(), bottom })
}

// Whether an amount is a whole number of cents.
pub spec fn is_whole(amount: Rational, scale: Int) -> Bool {
  in_cents(amount, scale).same(exact(whole_cents(amount, scale)))
}

pub spec fn has_whole_amounts(line: ExactFigures, scale: Int) -> Bool {
  is_whole(line.before, scale) and is_whole(line.after, scale)
}

spec fn has_a_whole_rest(line: ExactFigures, scale: Int) -> Bool {
  is_whole(line.new, scale) and is_whole(line.lost, scale) and is_whole(line.other, scale)
}

pub spec fn is_all_whole(line: ExactFigures, scale: Int) -> Bool {
  has_whole_amounts(line, scale)
    and has_a_whole_rest(line, scale)
    and is_whole(line.volume, scale)
    and is_whole(line.mix, scale)
    and is_whole(line.price, scale)
}

pub spec fn first_at_fault(products: Map<Text, Figures>, scale: Int) -> Text? {
  products.keys().first_where(name => not has_whole_amounts(products[name].value(), scale))
}

// Whether `rounded` is a whole number of cents, and less than a cent from `amount`.
pub spec fn is_rounded_up_or_down(rounded: Rational, amount: Rational, scale: Int) -> Bool {
  error = exact(whole_cents(rounded, scale)).minus(in_cents(amount, scale))
  is_whole(rounded, scale) and -error.bottom < error.top < error.bottom
}

// Whether `rounded` is a whole number of cents, and no more than `most` cents from `amount`.
pub spec fn is_off_by_at_most(rounded: Rational, amount: Rational, most: Int, scale: Int) -> Bool {
  error = exact(whole_cents(rounded, scale)).minus(in_cents(amount, scale))
  is_whole(rounded, scale) and error.top.abs() <= most * error.bottom
}

// Whether an effect of `a` cents and a later one of `b` are best rounded to `x` and `y`. Passing a
// cent between them would bring them no closer. If it would leave them as close, the higher one
// went up, or they're equal and the first went away from zero.
spec fn is_fair(a: Rational, x: Int, b: Rational, y: Int) -> Bool {
  gap = exact(x - y).minus(a.minus(b))
  lead = if a.same(b) { a.top } else { a.minus(b).top }
  -gap.bottom < gap.top < gap.bottom
    or (gap.top == gap.bottom and lead > 0)
    or (gap.top == -gap.bottom and lead < 0)
}

// Whether `rounded` is what README.md says that a product's line becomes.
pub spec fn is_rounding(rounded: ExactFigures, line: ExactFigures, scale: Int) -> Bool {
  (a, x) = (in_cents(line.volume, scale), whole_cents(rounded.volume, scale))
  (b, y) = (in_cents(line.mix, scale), whole_cents(rounded.mix, scale))
  (c, z) = (in_cents(line.price, scale), whole_cents(rounded.price, scale))

  rounded == ExactFigures { ..line, volume: rounded.volume, mix: rounded.mix, price: rounded.price }
    and rounded.adds_up()
    and is_rounded_up_or_down(rounded.volume, line.volume, scale)
    and is_rounded_up_or_down(rounded.mix, line.mix, scale)
    and is_rounded_up_or_down(rounded.price, line.price, scale)
    and is_whole(line.new, scale)
    and is_whole(line.lost, scale)
    and is_whole(line.other, scale)
    and is_fair(a, x, b, y)
    and is_fair(a, x, c, z)
    and is_fair(b, y, c, z)
}

// Whether only a volume, a mix or a price has changed, and only one that wasn't whole cents.
pub spec fn keeps_what_is_whole(rounded: ExactFigures, line: ExactFigures, scale: Int) -> Bool {
  rounded.same(ExactFigures {
    ..line,
    volume: if is_whole(line.volume, scale) { line.volume } else { rounded.volume },
    mix: if is_whole(line.mix, scale) { line.mix } else { rounded.mix },
    price: if is_whole(line.price, scale) { line.price } else { rounded.price },
  })
}

// What's promised of a total: every figure is whole cents, and only volume, mix and price are off,
// by up to `most` cents.
pub spec fn is_rounded_total(
  rounded: ExactFigures,
  line: ExactFigures,
  most: Int,
  scale: Int,
) -> Bool {
  rounded.same(ExactFigures {
    ..line,
    volume: rounded.volume,
    mix: rounded.mix,
    price: rounded.price,
  })
    and is_all_whole(rounded, scale)
    and is_off_by_at_most(rounded.volume, line.volume, most, scale)
    and is_off_by_at_most(rounded.mix, line.mix, most, scale)
    and is_off_by_at_most(rounded.price, line.price, most, scale)
}
