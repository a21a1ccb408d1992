// Why dividing three effects together rounds their line.
part of rounding

// Whether an amount is exactly this many cents.
spec fn is_worth(amount: Rational, cents: Int, scale: Int) -> Bool {
  amount.same(Rational { top: cents, bottom: scale })
}

proof fn counts_cents(amount: Rational, cents: Int, scale: Int) {
  require is_worth(amount, cents, scale)
  claim is_whole(amount, scale) and whole_cents(amount, scale) == cents
}

proof fn whole_cents_leave_nothing(amount: Rational, scale: Int) {
  require amount.bottom > 0
  claim is_whole(amount, scale) == (amount.top * scale % amount.bottom == 0)
}

proof fn cents_add(a: Rational, b: Rational, x: Int, y: Int, scale: Int) {
  require a.bottom > 0, is_worth(b, y, scale)
  claim is_worth(a.plus(b), x + y, scale) == is_worth(a, x, scale)
}

// What volume, mix and price have to make together.
spec fn cents_to_split(line: ExactFigures, scale: Int) -> Int {
  whole_cents(line.after, scale)
    - whole_cents(line.before, scale)
    - whole_cents(line.new, scale)
    - whole_cents(line.lost, scale)
    - whole_cents(line.other, scale)
}

proof fn the_movement_is_whole(line: ExactFigures, scale: Int) {
  require scale > 0, has_whole_amounts(line, scale)
  claim is_worth(
    line.movement(),
    whole_cents(line.after, scale) - whole_cents(line.before, scale),
    scale,
  )
}

proof fn all_or_nothing_is_whole(effect: Rational, line: ExactFigures, scale: Int) {
  require scale > 0, has_whole_amounts(line, scale)
  require effect.bottom > 0, effect.top == 0 or effect.same(line.movement())
  claim is_whole(effect, scale)

  the_movement_is_whole(line, scale)
}

proof fn adding_up_in_cents(line: ExactFigures, scale: Int) {
  spec split = line.volume.plus(line.mix).plus(line.price)

  require scale > 0, has_whole_amounts(line, scale), has_a_whole_rest(line, scale)
  require line.volume.bottom > 0, line.mix.bottom > 0, line.price.bottom > 0

  claim line.adds_up() == is_worth(split, cents_to_split(line, scale), scale)

  cents = cents_to_split(line, scale)
  (new, lost, other) =
    (whole_cents(line.new, scale), whole_cents(line.lost, scale), whole_cents(line.other, scale))
  cents_add(split, line.new, cents, new, scale)
  cents_add(split.plus(line.new), line.lost, cents + new, lost, scale)
  cents_add(split.plus(line.new).plus(line.lost), line.other, cents + new + lost, other, scale)
  the_movement_is_whole(line, scale)
  same_as_either(line.effects(), line.movement(), Rational {
    top: cents + new + lost + other,
    bottom: scale,
  })
}

proof fn same_as_either(a: Rational, b: Rational, c: Rational) {
  require b.same(c)
  claim a.same(b) == a.same(c)
}

spec fn are_tops_of(tops: [Integer; 3], bottom: Int, line: ExactFigures, scale: Int) -> Bool {
  is_top_of(tops[0], bottom, line.volume, scale)
    and is_top_of(tops[1], bottom, line.mix, scale)
    and is_top_of(tops[2], bottom, line.price, scale)
}

proof fn the_tops_make_whole_cents(
  line: ExactFigures,
  tops: [Integer; 3],
  bottom: Int,
  scale: Int,
) {
  require scale > 0, has_whole_amounts(line, scale), line.is_sound()
  require line.new.bottom > 0, line.lost.bottom > 0, line.other.bottom > 0
  require are_tops_of(tops, bottom, line, scale)
  claim has_a_whole_rest(line, scale)
  claim total_of(tops) == cents_to_split(line, scale) * bottom and total_of(tops) % bottom == 0

  // The other three effects are whole, so these three make a whole number of cents.
  all_or_nothing_is_whole(line.new, line, scale)
  all_or_nothing_is_whole(line.lost, line, scale)
  all_or_nothing_is_whole(line.other, line, scale)
  adding_up_in_cents(line, scale)

  (a, b, c) = (tops[0].value(), tops[1].value(), tops[2].value())
  cents_add(line.volume, line.mix, a, b, bottom * scale)
  cents_add(line.volume.plus(line.mix), line.price, a + b, c, bottom * scale)
  same_is_transitive(
    Rational { top: a + b + c, bottom: bottom * scale },
    line.volume.plus(line.mix).plus(line.price),
    Rational { top: cents_to_split(line, scale), bottom: scale },
  )
}

proof fn a_quotient_is_rounded_up_or_down(
  rounded: Rational,
  cents: Int,
  amount: Rational,
  top: Integer,
  bottom: Int,
  scale: Int,
) {
  require is_worth(rounded, cents, scale), is_top_of(top, bottom, amount, scale)
  require (cents * bottom - top.value()).abs() < bottom
  claim is_rounded_up_or_down(rounded, amount, scale) and whole_cents(rounded, scale) == cents

  same_side(exact(cents).minus(in_cents(amount, scale)), Rational {
    top: cents * bottom - top.value(),
    bottom,
  })
}

// Equal numbers are on the same side of -1, of 0 and of 1.
proof fn same_side(a: Rational, b: Rational) {
  require a.same(b)
  claim (a.top < -a.bottom) == (b.top < -b.bottom) and (a.top > -a.bottom) == (b.top > -b.bottom)
  claim (a.top < 0) == (b.top < 0) and (a.top > 0) == (b.top > 0)
  claim (a.top < a.bottom) == (b.top < b.bottom) and (a.top > a.bottom) == (b.top > b.bottom)
}

proof fn settled_is_fair(
  tops: [Integer; 3],
  cents: [Integer; 3],
  i: Place,
  j: Place,
  bottom: Int,
  a: Rational,
  b: Rational,
) {
  require is_settled(tops, cents, i, j, bottom)
  require a.same(Rational { top: tops[i].value(), bottom }),
    b.same(Rational { top: tops[j].value(), bottom })
  claim is_fair(a, cents[i].value(), b, cents[j].value())

  (apart, wholes) = (tops[i].value() - tops[j].value(), cents[i].value() - cents[j].value())
  cents_add(a, b.negated(), tops[i].value(), -tops[j].value(), bottom)
  same_side(a, Rational { top: tops[i].value(), bottom })
  same_side(a.minus(b), Rational { top: apart, bottom })
  same_side(exact(wholes).minus(a.minus(b)), Rational { top: wholes * bottom - apart, bottom })
}

proof fn dividing_rounds(
  line: ExactFigures,
  tops: [Integer; 3],
  bottom: Int,
  cents: [Integer; 3],
  rounded: ExactFigures,
  scale: Int,
) {
  require scale > 0, has_whole_amounts(line, scale), has_a_whole_rest(line, scale)
  require are_tops_of(tops, bottom, line, scale)
  require total_of(cents) == cents_to_split(line, scale)
  require every i in 0..3 { (cents[i].value() * bottom - tops[i].value()).abs() < bottom }
  require is_settled(tops, cents, 0, 1, bottom),
    is_settled(tops, cents, 0, 2, bottom),
    is_settled(tops, cents, 1, 2, bottom)
  require rounded
    == ExactFigures { ..line, volume: rounded.volume, mix: rounded.mix, price: rounded.price }
  require is_worth(rounded.volume, cents[0].value(), scale),
    is_worth(rounded.mix, cents[1].value(), scale),
    is_worth(rounded.price, cents[2].value(), scale)
  claim is_rounding(rounded, line, scale)

  (x, y, z) = (cents[0].value(), cents[1].value(), cents[2].value())
  a_quotient_is_rounded_up_or_down(rounded.volume, x, line.volume, tops[0], bottom, scale)
  a_quotient_is_rounded_up_or_down(rounded.mix, y, line.mix, tops[1], bottom, scale)
  a_quotient_is_rounded_up_or_down(rounded.price, z, line.price, tops[2], bottom, scale)

  (a, b, c) = (in_cents(line.volume, scale), in_cents(line.mix, scale), in_cents(line.price, scale))
  settled_is_fair(tops, cents, 0, 1, bottom, a, b)
  settled_is_fair(tops, cents, 0, 2, bottom, a, c)
  settled_is_fair(tops, cents, 1, 2, bottom, b, c)

  // The three make what they did before, so the line still adds up.
  cents_add(rounded.volume, rounded.mix, x, y, scale)
  cents_add(rounded.volume.plus(rounded.mix), rounded.price, x + y, z, scale)
  adding_up_in_cents(rounded, scale)
}

// What follows from a line's being rounded.

proof fn a_whole_effect_stays(rounded: Rational, amount: Rational, scale: Int) {
  require scale > 0, is_rounded_up_or_down(rounded, amount, scale)
  claim if is_whole(amount, scale) { rounded.same(amount) }

  if is_whole(amount, scale) {
    (x, y) = (whole_cents(rounded, scale), whole_cents(amount, scale))
    same_side(exact(x).minus(in_cents(amount, scale)), exact(x - y))
    same_is_transitive(rounded, Rational { top: x, bottom: scale }, amount)
  }
}

pub proof fn a_rounding_is_whole(rounded: ExactFigures, line: ExactFigures, scale: Int) {
  require has_whole_amounts(line, scale), is_rounding(rounded, line, scale)
  claim is_all_whole(rounded, scale)
}

pub proof fn whole_effects_stay(rounded: ExactFigures, line: ExactFigures, scale: Int) {
  require scale > 0, has_whole_amounts(line, scale), is_rounding(rounded, line, scale)
  claim keeps_what_is_whole(rounded, line, scale)

  a_whole_effect_stays(rounded.volume, line.volume, scale)
  a_whole_effect_stays(rounded.mix, line.mix, scale)
  a_whole_effect_stays(rounded.price, line.price, scale)
}

proof fn whole_in_smaller_cents(amount: Rational, scale: Int, factor: Int) {
  require scale > 0, factor > 0, is_whole(amount, scale)
  claim is_whole(amount, scale * factor)

  counts_cents(amount, whole_cents(amount, scale) * factor, scale * factor)
}

pub proof fn whole_at_more_places(line: ExactFigures, scale: Int, factor: Int) {
  require scale > 0, factor > 0, is_all_whole(line, scale)
  claim is_all_whole(line, scale * factor)

  // Column by column.
  whole_in_smaller_cents(line.before, scale, factor)
  whole_in_smaller_cents(line.after, scale, factor)
  whole_in_smaller_cents(line.volume, scale, factor)
  whole_in_smaller_cents(line.mix, scale, factor)
  whole_in_smaller_cents(line.price, scale, factor)
  whole_in_smaller_cents(line.new, scale, factor)
  whole_in_smaller_cents(line.lost, scale, factor)
  whole_in_smaller_cents(line.other, scale, factor)
}

pub proof fn same_whole(a: Rational, b: Rational, scale: Int) {
  require scale > 0, a.same(b), is_whole(b, scale)
  claim is_whole(a, scale) and whole_cents(a, scale) == whole_cents(b, scale)

  same_is_transitive(a, b, Rational { top: whole_cents(b, scale), bottom: scale })
}

proof fn wholes_add(a: Rational, b: Rational, scale: Int) {
  spec cents = whole_cents(a, scale) + whole_cents(b, scale)

  require scale > 0, is_whole(a, scale), is_whole(b, scale)

  claim is_whole(a.plus(b), scale) and whole_cents(a.plus(b), scale) == cents

  cents_add(a, b, whole_cents(a, scale), whole_cents(b, scale), scale)
}

pub proof fn whole_sum(terms: [Fraction], scale: Int) {
  require scale > 0, every term in terms { is_whole(term.value(), scale) }
  claim is_whole(exact_sum(terms), scale)

  if terms.last() is some(last) {
    whole_sum(terms[..terms.size - 1], scale)
    wholes_add(exact_sum(terms[..terms.size - 1]), last.value(), scale)
  }
}

proof fn errors_add(a: Rational, b: Rational, most: Int) {
  require a.bottom > 0, b.bottom > 0, a.top.abs() <= most * a.bottom, b.top.abs() < b.bottom
  claim a.plus(b).top.abs() <= (most + 1) * a.plus(b).bottom
}

proof fn one_more_error(
  total: Rational,
  exact_total: Rational,
  rounded: Rational,
  amount: Rational,
  most: Int,
  scale: Int,
) {
  require scale > 0, exact_total.bottom > 0, amount.bottom > 0
  require is_off_by_at_most(total, exact_total, most, scale),
    is_rounded_up_or_down(rounded, amount, scale)
  claim is_off_by_at_most(total.plus(rounded), exact_total.plus(amount), most + 1, scale)

  (x, y) = (whole_cents(total, scale), whole_cents(rounded, scale))
  (a, b) = (exact(x).minus(in_cents(exact_total, scale)), exact(y).minus(in_cents(amount, scale)))
  wholes_add(total, rounded, scale)
  errors_add(a, b, most)
  prove a.plus(b) == exact(x + y).minus(in_cents(exact_total.plus(amount), scale))
}

pub proof fn a_sum_is_off_by_a_cent_per_term(rounded: [Fraction], amounts: [Fraction], scale: Int) {
  require scale > 0, rounded.size == amounts.size
  require every i, term in rounded {
    is_rounded_up_or_down(term.value(), amounts[i].value(), scale)
  }

  claim is_off_by_at_most(exact_sum(rounded), exact_sum(amounts), rounded.size, scale)

  if rounded.size > 0 {
    last = rounded.size - 1
    a_sum_is_off_by_a_cent_per_term(rounded[..last], amounts[..last], scale)
    one_more_error(
      exact_sum(rounded[..last]),
      exact_sum(amounts[..last]),
      rounded[last].value(),
      amounts[last].value(),
      last,
      scale,
    )
  }
}

proof fn same_bound(a: Rational, b: Rational, most: Int) {
  require a.same(b), b.top.abs() <= most * b.bottom
  claim a.top.abs() <= most * a.bottom
}

pub proof fn same_error(a: Rational, b: Rational, x: Rational, y: Rational, most: Int, scale: Int) {
  require scale > 0, a.same(x), b.same(y), is_off_by_at_most(x, y, most, scale)
  claim is_off_by_at_most(a, b, most, scale)

  cents = exact(whole_cents(x, scale))
  same_whole(a, x, scale)
  same_bound(cents.minus(in_cents(b, scale)), cents.minus(in_cents(y, scale)), most)
}

// Why a line has only one rounding, which turns when the line does.

proof fn same_fairness(a: Rational, b: Rational, c: Rational, d: Rational, x: Int, y: Int) {
  require a.same(c), b.same(d), is_fair(a, x, b, y)
  claim is_fair(c, x, d, y)

  same_side(a, c)
  same_difference(a.minus(b), a, b, c, d)
  same_side(exact(x - y).minus(a.minus(b)), exact(x - y).minus(c.minus(d)))
}

// A cent can't be passed from one fair rounding to make another.
proof fn fair_roundings_agree(a: Rational, b: Rational, x: Int, y: Int, u: Int, v: Int) {
  require a.bottom > 0, b.bottom > 0, is_fair(a, x, b, y), is_fair(a, u, b, v)
  claim ((x - u) - (y - v)).abs() <= 1

  // The two gaps are this many cents apart, and can't both be at their limits.
  (mine, theirs) = (exact(x - y).minus(a.minus(b)), exact(u - v).minus(a.minus(b)))
  prove mine.top - theirs.top == ((x - u) - (y - v)) * mine.bottom
  prove -2 * mine.bottom < mine.top - theirs.top < 2 * mine.bottom
}

proof fn counts_the_split(rounded: ExactFigures, line: ExactFigures, scale: Int) {
  require scale > 0, has_whole_amounts(line, scale), is_rounding(rounded, line, scale)
  claim whole_cents(rounded.volume, scale)
      + whole_cents(rounded.mix, scale)
      + whole_cents(rounded.price, scale)
    == cents_to_split(line, scale)

  adding_up_in_cents(rounded, scale)
  wholes_add(rounded.volume, rounded.mix, scale)
  wholes_add(rounded.volume.plus(rounded.mix), rounded.price, scale)
  counts_cents(
    rounded.volume.plus(rounded.mix).plus(rounded.price),
    cents_to_split(line, scale),
    scale,
  )
}

proof fn same_cents(a: Rational, b: Rational, scale: Int) {
  require scale > 0,
    is_whole(a, scale),
    is_whole(b, scale),
    whole_cents(a, scale) == whole_cents(b, scale)
  claim a.same(b)
}

pub proof fn there_is_one_rounding(
  mine: ExactFigures,
  line: ExactFigures,
  theirs: ExactFigures,
  other: ExactFigures,
  scale: Int,
) {
  require scale > 0, line.same(other), has_whole_amounts(other, scale)
  require is_rounding(mine, line, scale), is_rounding(theirs, other, scale)
  claim mine.same(theirs)

  same_whole(line.before, other.before, scale)
  same_whole(line.after, other.after, scale)
  same_whole(line.new, other.new, scale)
  same_whole(line.lost, other.lost, scale)
  same_whole(line.other, other.other, scale)
  counts_the_split(mine, line, scale)
  counts_the_split(theirs, other, scale)

  (a, b, c) = (in_cents(line.volume, scale), in_cents(line.mix, scale), in_cents(line.price, scale))
  (d, e, f) =
    (in_cents(other.volume, scale), in_cents(other.mix, scale), in_cents(other.price, scale))
  (x, y, z) =
    (whole_cents(mine.volume, scale), whole_cents(mine.mix, scale), whole_cents(mine.price, scale))
  (u, v, w) = (
    whole_cents(theirs.volume, scale),
    whole_cents(theirs.mix, scale),
    whole_cents(theirs.price, scale),
  )
  same_fairness(a, b, d, e, x, y)
  same_fairness(a, c, d, f, x, z)
  same_fairness(b, c, e, f, y, z)
  fair_roundings_agree(d, e, x, y, u, v)
  fair_roundings_agree(d, f, x, z, u, w)
  fair_roundings_agree(e, f, y, z, v, w)

  // Their differences add up to zero, and are at most a cent apart, so each is zero.
  same_cents(mine.volume, theirs.volume, scale)
  same_cents(mine.mix, theirs.mix, scale)
  same_cents(mine.price, theirs.price, scale)
}

proof fn cents_turn(amount: Rational, scale: Int) {
  require scale > 0, is_whole(amount, scale)
  claim is_whole(amount.negated(), scale)
    and whole_cents(amount.negated(), scale) == -whole_cents(amount, scale)

  counts_cents(amount.negated(), -whole_cents(amount, scale), scale)
}

pub proof fn a_rounding_turns(rounded: ExactFigures, line: ExactFigures, scale: Int) {
  require scale > 0, is_rounding(rounded, line, scale)
  claim is_rounding(rounded.turned(), line.turned(), scale)

  cents_turn(rounded.volume, scale)
  cents_turn(rounded.mix, scale)
  cents_turn(rounded.price, scale)
  cents_turn(line.new, scale)
  cents_turn(line.lost, scale)
  cents_turn(line.other, scale)
  prove rounded.turned().effects() == rounded.effects().negated()
  prove rounded.turned().movement() == rounded.movement().negated()
}
