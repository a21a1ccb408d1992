// Lemmas for the laws in proved.stet.
part of proved

proof fn level_is_found(series: IndexSeries<Int>, at: Int) {
  require 0 <= at < series.readings.size
  claim series.level_at(series.readings[at].period) == series.readings[at].level.value()
}

proof fn proportions_keep_changes(a: Fraction, b: Fraction, x: Fraction, y: Fraction) {
  require in_proportion(a, b, x, y), a.value().top > 0, x.value().top > 0
  claim b.value().over(a.value()).same(y.value().over(x.value()))
  claim (b.value().top > 0) == (y.value().top > 0)
}

proof fn positive_ratio(ratio: Rational, a: Rational, b: Rational) {
  require ratio.same(a.over(b)), a.top > 0, b.bottom > 0
  claim ratio.top > 0
}

proof fn weighting_keeps_the_sign(effect: Rational, weight: Rational, shift: Rational) {
  require effect.same(weight.times(shift)), weight.top > 0
  claim (effect.top > 0) == (shift.top > 0) and (effect.top < 0) == (shift.top < 0)
}

spec fn percent_of(amount: Rational, base: Rational) -> Rational {
  amount.times(exact(100)).over(base)
}

proof fn percentages_add(
  sum: Rational,
  a: Rational,
  b: Rational,
  x: Rational,
  y: Rational,
  base: Rational,
) {
  require x.bottom > 0, y.bottom > 0, base.top > 0, base.bottom > 0
  require sum.same(a.plus(b)), a.same(percent_of(x, base)), b.same(percent_of(y, base))
  claim sum.same(percent_of(x.plus(y), base))

  same_sum(sum, a, b, percent_of(x, base), percent_of(y, base))
  same_is_transitive(
    sum,
    percent_of(x, base).plus(percent_of(y, base)),
    percent_of(x.plus(y), base),
  )
}

proof fn growth_is_the_movement(
  points: Rational,
  amount: Rational,
  percent: Rational,
  growth: Change,
  line: ExactFigures,
) {
  require line.before.top > 0, line.before.bottom > 0, line.after.bottom > 0
  require points.same(percent_of(amount, line.before)), amount.same(line.movement())
  require percent.same(growth.exact_percent()),
    growth.factor.value().same(line.after.over(line.before))
  claim points.same(percent)

  moved = percent_of(line.movement(), line.before)
  same_quotient(
    points,
    amount.times(exact(100)),
    line.before,
    line.movement().times(exact(100)),
    line.before,
  )
  prove growth.exact_percent().same(moved)
}

proof fn same_lines_turned(a: ExactFigures, b: ExactFigures) {
  require a.same(b)
  claim b.turned().same(a.turned())
}
