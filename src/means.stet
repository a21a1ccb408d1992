// Splits the change in a multiplication between its two factors, with nothing left over.
import ./fraction { Fraction }
import ./rational { Rational, same_product }

// Returns what a product gains when one factor shifts, while the other is held at its mean.
pub fn mean_times_shift(
  held_before: Fraction,
  held_after: Fraction,
  from: Fraction,
  to: Fraction,
) -> Fraction {
  spec exact_mean = mean(held_before, held_after)
  spec exact_shift = to.value().minus(from.value())

  claim result.value().same(exact_mean.times(exact_shift))

  (held, shift) = (midpoint(held_before, held_after), to.minus(from))
  gain = held.times(shift)
  proof same_product(gain.value(), held.value(), shift.value(), exact_mean, exact_shift)
  gain
}

pub fn midpoint(a: Fraction, b: Fraction) -> Fraction {
  claim result.value().same(mean(a, b))

  a.plus(b).over(Fraction.from_int(2))
}

pub spec fn mean(a: Fraction, b: Fraction) -> Rational { a.value().mean(b.value()) }

// A product goes from a * x to b * y. The change is each factor's shift times the other's mean.
pub proof fn product_rule(a: Rational, b: Rational, x: Rational, y: Rational) {
  spec one = a.mean(b).times(y.minus(x))
  spec other = x.mean(y).times(b.minus(a))
  spec change = b.times(y).minus(a.times(x))

  require a.bottom > 0, b.bottom > 0, x.bottom > 0, y.bottom > 0

  claim one.plus(other).same(change)

  // Both terms have the same denominator, so only their numerators need adding.
  prove one.bottom == 2 * change.bottom and other.bottom == 2 * change.bottom
  halves_add(one, other, change)
}

proof fn halves_add(one: Rational, other: Rational, sum: Rational) {
  require sum.bottom > 0, one.bottom == 2 * sum.bottom, other.bottom == 2 * sum.bottom
  require one.top + other.top == 2 * sum.top
  claim one.plus(other).same(sum)
}

// A factor in the two periods, for use in claims.
pub spec data Pair { before: Rational, after: Rational }

pub spec fn pair(before: Fraction, after: Fraction) -> Pair {
  Pair { before: before.value(), after: after.value() }
}

pub spec fn Pair.mean(self) -> Rational { @before.mean(@after) }
pub spec fn Pair.shift(self) -> Rational { @after.minus(@before) }

pub spec fn Pair.same(self, other: Pair) -> Bool {
  @before.same(other.before) and @after.same(other.after)
}

pub proof fn same_mean_times_shift(gain: Rational, a: Pair, b: Pair, x: Pair, y: Pair) {
  require gain.same(a.mean().times(b.shift())), a.same(x), b.same(y)
  claim gain.same(x.mean().times(y.shift()))

  same_product(gain, a.mean(), b.shift(), x.mean(), y.shift())
}
