// Why multiplying every level by one factor does what `scaled` claims.
part of series

proof fn scaling_meets_the_target(
  level: Fraction,
  target: Fraction,
  factor: Fraction,
  moved: Fraction,
) {
  spec exact_factor = target.value().over(level.value())

  require factor.value().same(exact_factor), is_scaled(moved, level, factor)

  claim moved.value().same(target.value())

  same_product(moved.value(), level.value(), factor.value(), level.value(), exact_factor)
  same_is_transitive(moved.value(), level.value().times(exact_factor), target.value())
}

proof fn scaling_keeps_movements<Period: Ordered + Owned>(
  readings: [Reading<Period>],
  factor: Fraction,
  moved: [Reading<Period>],
) {
  require moved.size == readings.size
  require every i, reading in readings { is_scaled(moved[i].level, reading.level, factor) }

  claim every i, x in readings {
    every j, y in readings {
      in_proportion(moved[i].level, moved[j].level, x.level, y.level)
    }
  } by {
    scaling_keeps_proportions(moved[i].level, moved[j].level, x.level, y.level, factor)
  }
}

proof fn scaling_keeps_proportions(
  a: Fraction,
  b: Fraction,
  x: Fraction,
  y: Fraction,
  factor: Fraction,
) {
  spec scaled_x = x.value().times(factor.value())
  spec scaled_y = y.value().times(factor.value())

  require a.value().same(scaled_x), b.value().same(scaled_y)

  claim in_proportion(a, b, x, y)

  (left, right) = (a.value().times(y.value()), b.value().times(x.value()))
  same_product(left, a.value(), y.value(), scaled_x, y.value())

  // The right side is the same product of x, y and the factor, in another order.
  same_product(right, b.value(), x.value(), scaled_y, x.value())
  same_is_transitive(left, scaled_x.times(y.value()), right)
}
