// Lemmas for the laws in proved.stet.
part of proved

proof fn level_is_found(series: IndexSeries<Int>, at: Int) {
  require 0 <= at < series.readings.size
  claim series.level_at(series.readings[at].period) == series.readings[at].level.value()
}

proof fn proportions_keep_changes(a: Fraction, b: Fraction, x: Fraction, y: Fraction) {
  require in_proportion(a, b, x, y), a.value().top > 0, x.value().top > 0
  claim b.value().over(a.value()).same(y.value().over(x.value()))
  claim (b.value().top > 0) == (y.value().top > 0)
}

proof fn positive_ratio(ratio: Rational, a: Rational, b: Rational) {
  require ratio.same(a.over(b)), a.top > 0, b.bottom > 0
  claim ratio.top > 0
}

proof fn weighting_keeps_the_sign(effect: Rational, weight: Rational, shift: Rational) {
  require effect.same(weight.times(shift)), weight.top > 0
  claim (effect.top > 0) == (shift.top > 0) and (effect.top < 0) == (shift.top < 0)
}

proof fn a_within_effect_has_its_groups_sign(
  driver: Driver,
  group: Group,
  before: Share,
  after: Share,
  all_before: Share,
  all_after: Share,
) {
  spec effect = driver.within.amount.value()
  spec order = after.exact_percent().order(before.exact_percent())

  require group.before == before, group.after == after
  require driver.describes(group, all_before, all_after)

  claim (effect.top > 0) == (order == 1) and (effect.top < 0) == (order == -1)

  old_weight = Rational { top: before.whole, bottom: all_before.whole }
  new_weight = Rational { top: after.whole, bottom: all_after.whole }
  shift = after.exact_percent().minus(before.exact_percent())
  weighting_keeps_the_sign(effect, old_weight.mean(new_weight), shift)
}

spec fn percent_of(amount: Rational, base: Rational) -> Rational {
  amount.times(exact(100)).over(base)
}

proof fn percentages_add(
  sum: Rational,
  a: Rational,
  b: Rational,
  x: Rational,
  y: Rational,
  base: Rational,
) {
  require x.bottom > 0, y.bottom > 0, base.top > 0, base.bottom > 0
  require sum.same(a.plus(b)), a.same(percent_of(x, base)), b.same(percent_of(y, base))
  claim sum.same(percent_of(x.plus(y), base))

  same_sum(sum, a, b, percent_of(x, base), percent_of(y, base))
  same_is_transitive(
    sum,
    percent_of(x, base).plus(percent_of(y, base)),
    percent_of(x.plus(y), base),
  )
}

proof fn growth_is_the_movement(
  points: Rational,
  amount: Rational,
  percent: Rational,
  growth: Change,
  line: ExactFigures,
) {
  require line.before.top > 0, line.before.bottom > 0, line.after.bottom > 0
  require points.same(percent_of(amount, line.before)), amount.same(line.movement())
  require percent.same(growth.exact_percent()),
    growth.factor.value().same(line.after.over(line.before))
  claim points.same(percent)

  moved = percent_of(line.movement(), line.before)
  same_quotient(
    points,
    amount.times(exact(100)),
    line.before,
    line.movement().times(exact(100)),
    line.before,
  )
  prove growth.exact_percent().same(moved)
}

proof fn same_lines_turned(a: ExactFigures, b: ExactFigures) {
  require a.same(b)
  claim b.turned().same(a.turned())
}

// The same products in the same order, with the same figures and the same total.
spec fn is_unchanged(a: Bridge, b: Bridge) -> Bool {
  a.products.keys() == b.products.keys()
    and a.total.value().same(b.total.value())
    and every name, line in b.products { a.products[name].value().same(line.value()) }
}

spec fn is_rounded_copy(rounded: Bridge, bridge: Bridge, scale: Int) -> Bool {
  rounded.products.keys() == bridge.products.keys() and every name, line in bridge.products {
    has_whole_amounts(line.value(), scale)
      and is_rounding(rounded.products[name].value(), line.value(), scale)
  }
}

// A column is one of the eight figures, on every line of a bridge.

proof fn a_column_stays(a: Bridge, b: Bridge, column: fn(Figures) -> Fraction) {
  require a.products.keys() == b.products.keys()
  require every name, line in b.products {
    column(a.products[name]).value().same(column(line).value())
  }

  require column(a.total).value().same(exact_sum(a.products.values().map(column)))
  require column(b.total).value().same(exact_sum(b.products.values().map(column)))
  claim column(a.total).value().same(column(b.total).value())

  (mine, theirs) = (a.products.values().map(column), b.products.values().map(column))
  same_sums(mine, theirs)
  same_is_transitive(column(a.total).value(), exact_sum(mine), exact_sum(theirs))
  same_is_transitive(column(a.total).value(), exact_sum(theirs), column(b.total).value())
}

proof fn a_column_is_whole(a: Bridge, scale: Int, column: fn(Figures) -> Fraction) {
  require scale > 0, every _, line in a.products { is_whole(column(line).value(), scale) }
  require column(a.total).value().same(exact_sum(a.products.values().map(column)))
  claim is_whole(column(a.total).value(), scale)

  whole_sum(a.products.values().map(column), scale)
  same_whole(column(a.total).value(), exact_sum(a.products.values().map(column)), scale)
}

proof fn a_column_is_off_by_a_cent_per_line(
  a: Bridge,
  b: Bridge,
  scale: Int,
  column: fn(Figures) -> Fraction,
) {
  require scale > 0, a.products.keys() == b.products.keys()
  require every name, line in b.products {
    is_rounded_up_or_down(column(a.products[name]).value(), column(line).value(), scale)
  }

  require column(a.total).value().same(exact_sum(a.products.values().map(column)))
  require column(b.total).value().same(exact_sum(b.products.values().map(column)))
  claim is_off_by_at_most(column(a.total).value(), column(b.total).value(), b.products.size, scale)

  (mine, theirs) = (a.products.values().map(column), b.products.values().map(column))
  a_sum_is_off_by_a_cent_per_term(mine, theirs, scale)
  same_error(
    column(a.total).value(),
    column(b.total).value(),
    exact_sum(mine),
    exact_sum(theirs),
    mine.size,
    scale,
  )
}

proof fn the_total_is_rounded(rounded: Bridge, bridge: Bridge, scale: Int) {
  require scale > 0, is_rounded_copy(rounded, bridge, scale)
  claim is_rounded_total(rounded.total.value(), bridge.total.value(), bridge.products.size, scale)

  prove every name, line in bridge.products {
    keeps_what_is_whole(rounded.products[name].value(), line.value(), scale)
  } by {
    whole_effects_stay(rounded.products[name].value(), line.value(), scale)
  }

  prove every name, line in rounded.products { is_all_whole(line.value(), scale) } by {
    a_rounding_is_whole(line.value(), bridge.products[name].value(), scale)
  }

  a_column_stays(rounded, bridge, line => line.before)
  a_column_stays(rounded, bridge, line => line.after)
  a_column_stays(rounded, bridge, line => line.new)
  a_column_stays(rounded, bridge, line => line.lost)
  a_column_stays(rounded, bridge, line => line.other)
  a_column_is_whole(rounded, scale, line => line.before)
  a_column_is_whole(rounded, scale, line => line.after)
  a_column_is_whole(rounded, scale, line => line.new)
  a_column_is_whole(rounded, scale, line => line.lost)
  a_column_is_whole(rounded, scale, line => line.other)
  a_column_is_off_by_a_cent_per_line(rounded, bridge, scale, line => line.volume)
  a_column_is_off_by_a_cent_per_line(rounded, bridge, scale, line => line.mix)
  a_column_is_off_by_a_cent_per_line(rounded, bridge, scale, line => line.price)
}

proof fn nothing_is_left_to_round(rounded: Bridge, bridge: Bridge, scale: Int) {
  require scale > 0, is_rounded_copy(rounded, bridge, scale)
  require every _, line in bridge.products { is_all_whole(line.value(), scale) }
  claim is_unchanged(rounded, bridge)

  prove every name, line in bridge.products {
    rounded.products[name].value().same(line.value())
  } by {
    whole_effects_stay(rounded.products[name].value(), line.value(), scale)
  }

  the_total_is_rounded(rounded, bridge, scale)
  a_column_stays(rounded, bridge, line => line.volume)
  a_column_stays(rounded, bridge, line => line.mix)
  a_column_stays(rounded, bridge, line => line.price)
}
