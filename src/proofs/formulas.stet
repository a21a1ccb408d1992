// Why the formulas give the same figures, whatever terms their numbers are in.
part of formulas

pub proof fn same_figures(a: Trade, a_overall: Trade, b: Trade, b_overall: Trade) {
  require a.same(b)
  require if a.continues() { a_overall.same(b_overall) and a_overall.continues() }
  claim a.figures(a_overall).same(b.figures(b_overall))

  same_standing(a, b)
  movement = a.after.amount.minus(a.before.amount)
  same_difference(movement, a.after.amount, a.before.amount, b.after.amount, b.before.amount)
  if a.continues() {
    same_prices(a, b)
    same_mix(a, a_overall, b, b_overall)
    (both, mix) = (a.volume_and_mix(), a.mix_effect(a_overall))
    same_difference(both.minus(mix), both, mix, b.volume_and_mix(), b.mix_effect(b_overall))
  }
}

pub proof fn same_standing(a: Trade, b: Trade) {
  require a.same(b)
  claim is_sold(a.before) == is_sold(b.before) and is_sold(a.after) == is_sold(b.after)
}

proof fn same_ratio(a: Rational, b: Rational, x: Rational, y: Rational) {
  require a.same(x), b.same(y), b.top > 0
  claim a.over(b).same(x.over(y))
}

proof fn same_prices(a: Trade, b: Trade) {
  require a.same(b), a.continues()
  claim a.prices().mean().same(b.prices().mean())
  claim a.price_effect().same(b.price_effect())
  claim a.volume_and_mix().same(b.volume_and_mix())

  same_ratio(a.before.amount, a.before.quantity, b.before.amount, b.before.quantity)
  same_ratio(a.after.amount, a.after.quantity, b.after.amount, b.after.quantity)

  (prices, quantities) = (a.prices(), a.quantities())
  same_mean(a.prices().mean(), prices.before, prices.after, b.prices().before, b.prices().after)
  same_mean_times_shift(a.price_effect(), quantities, prices, b.quantities(), b.prices())
  same_mean_times_shift(a.volume_and_mix(), prices, quantities, b.prices(), b.quantities())
}

proof fn same_mix(a: Trade, a_overall: Trade, b: Trade, b_overall: Trade) {
  require a.same(b), a.continues(), a_overall.same(b_overall), a_overall.continues()
  claim a.mix_effect(a_overall).same(b.mix_effect(b_overall))

  same_prices(a, b)
  same_prices(a_overall, b_overall)
  (lead, b_lead) = (a.lead(a_overall), b.lead(b_overall))
  same_difference(
    lead,
    a.prices().mean(),
    a_overall.prices().mean(),
    b.prices().mean(),
    b_overall.prices().mean(),
  )

  same_ratio(
    a.before.quantity, a_overall.before.quantity, b.before.quantity, b_overall.before.quantity,
  )
  same_ratio(a.after.quantity, a_overall.after.quantity, b.after.quantity, b_overall.after.quantity)
  shifted = a.quantity_shifted(a_overall)
  same_mean_times_shift(
    shifted,
    a_overall.quantities(),
    a.weights(a_overall),
    b_overall.quantities(),
    b.weights(b_overall),
  )
  same_product(a.mix_effect(a_overall), shifted, lead, b.quantity_shifted(b_overall), b_lead)
}
