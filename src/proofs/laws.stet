// Lemmas for the laws in proved.stet.
part of proved

proof fn level_is_found(series: IndexSeries<Int>, at: Int) {
  require 0 <= at < series.readings.size
  claim series.level_at(series.readings[at].period) == series.readings[at].level.value()
}

proof fn proportions_keep_changes(a: Fraction, b: Fraction, x: Fraction, y: Fraction) {
  require in_proportion(a, b, x, y), a.value().top > 0, x.value().top > 0
  claim b.value().over(a.value()).same(y.value().over(x.value()))
  claim (b.value().top > 0) == (y.value().top > 0)
}

proof fn positive_ratio(ratio: Rational, a: Rational, b: Rational) {
  require ratio.same(a.over(b)), a.top > 0, b.bottom > 0
  claim ratio.top > 0
}

proof fn weighting_keeps_the_sign(effect: Rational, weight: Rational, shift: Rational) {
  require effect.same(weight.times(shift)), weight.top > 0
  claim (effect.top > 0) == (shift.top > 0) and (effect.top < 0) == (shift.top < 0)
}
