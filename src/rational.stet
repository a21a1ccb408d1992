// Schoolbook arithmetic on fractions, in which the package's claims are written. None of it is
// compiled, and it shares no code with the Fraction that it describes.

// It only means something if `bottom` is positive.
pub spec data Rational { top: Int, bottom: Int }

pub spec fn exact(n: Int) -> Rational { Rational { top: n, bottom: 1 } }

// Whether two fractions are the same number, as 1/2 and 2/4 are.
pub spec fn Rational.same(self, other: Rational) -> Bool {
  @bottom > 0 and other.bottom > 0 and @top * other.bottom == other.top * @bottom
}

pub spec fn Rational.is_below(self, other: Rational) -> Bool {
  @top * other.bottom < other.top * @bottom
}

// Returns -1, 0 or 1, as this number is less than, equal to or greater than the other.
pub spec fn Rational.order(self, other: Rational) -> Int {
  if @is_below(other) { -1 } else if @same(other) { 0 } else { 1 }
}

pub spec fn Rational.negated(self) -> Rational { Rational { top: -@top, bottom: @bottom } }

pub spec fn Rational.plus(self, other: Rational) -> Rational {
  Rational { top: @top * other.bottom + other.top * @bottom, bottom: @bottom * other.bottom }
}

pub spec fn Rational.minus(self, other: Rational) -> Rational { @plus(other.negated()) }

pub spec fn Rational.times(self, other: Rational) -> Rational {
  Rational { top: @top * other.top, bottom: @bottom * other.bottom }
}

// Divides by a positive number.
pub spec fn Rational.over(self, base: Rational) -> Rational {
  @times(Rational { top: base.bottom, bottom: base.top })
}

pub spec fn Rational.mean(self, other: Rational) -> Rational {
  @plus(other).times(Rational { top: 1, bottom: 2 })
}

// A Fraction cancels common factors as it goes, so its terms differ from the schoolbook ones. These
// lemmas say that it makes no difference to what's worked out next.

pub proof fn same_is_transitive(a: Rational, b: Rational, c: Rational) {
  require a.same(b), b.same(c)
  claim a.same(c)
}

pub proof fn same_sum(sum: Rational, a: Rational, b: Rational, x: Rational, y: Rational) {
  require sum.same(a.plus(b)), a.same(x), b.same(y)
  claim sum.same(x.plus(y))
}

pub proof fn same_difference(gap: Rational, a: Rational, b: Rational, x: Rational, y: Rational) {
  require gap.same(a.minus(b)), a.same(x), b.same(y)
  claim gap.same(x.minus(y))
}

pub proof fn same_product(product: Rational, a: Rational, b: Rational, x: Rational, y: Rational) {
  require product.same(a.times(b)), a.same(x), b.same(y)
  claim product.same(x.times(y))
}

pub proof fn same_quotient(ratio: Rational, a: Rational, b: Rational, x: Rational, y: Rational) {
  require ratio.same(a.over(b)), a.same(x), b.same(y)
  claim ratio.same(x.over(y))
}

pub proof fn same_mean(mean: Rational, a: Rational, b: Rational, x: Rational, y: Rational) {
  require mean.same(a.mean(b)), a.same(x), b.same(y)
  claim mean.same(x.mean(y))
}

// b/a times c/b is c/a.
pub proof fn ratios_cancel(
  product: Rational,
  early: Rational,
  late: Rational,
  a: Rational,
  b: Rational,
  c: Rational,
) {
  require a.bottom > 0, b.bottom > 0, c.bottom > 0
  require product.same(early.times(late)), early.same(b.over(a)), late.same(c.over(b))
  claim product.same(c.over(a))

  same_product(product, early, late, b.over(a), c.over(b))
}
