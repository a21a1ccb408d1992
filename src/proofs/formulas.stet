// Why the formulas give the same figures, whatever terms their numbers are in, and why
// their effects make the movement.
part of formulas

pub proof fn same_figures(a: Trade, a_overall: Trade, b: Trade, b_overall: Trade) {
  require a.same(b)
  require if a.continues() { a_overall.same(b_overall) and a_overall.continues() }
  claim a.figures(a_overall).same(b.figures(b_overall))

  same_trades_are_sold_alike(a, b)
  if a.continues() {
    same_prices(a, b)
    same_mix(a, a_overall, b, b_overall)
    (both, mix) = (a.volume_and_mix(), a.mix_effect(a_overall))
    same_difference(both.minus(mix), both, mix, b.volume_and_mix(), b.mix_effect(b_overall))
  }
}

pub proof fn same_trades_are_sold_alike(a: Trade, b: Trade) {
  require a.same(b)
  claim is_sold(a.before) == is_sold(b.before) and is_sold(a.after) == is_sold(b.after)
}

proof fn same_ratio(a: Rational, b: Rational, x: Rational, y: Rational) {
  require a.same(x), b.same(y), b.top > 0
  claim a.over(b).same(x.over(y))
}

proof fn same_prices(a: Trade, b: Trade) {
  require a.same(b), a.continues()
  claim a.prices().mean().same(b.prices().mean())
  claim a.price_effect().same(b.price_effect())
  claim a.volume_and_mix().same(b.volume_and_mix())

  same_ratio(a.before.amount, a.before.quantity, b.before.amount, b.before.quantity)
  same_ratio(a.after.amount, a.after.quantity, b.after.amount, b.after.quantity)

  (prices, quantities) = (a.prices(), a.quantities())
  same_mean(a.prices().mean(), prices.before, prices.after, b.prices().before, b.prices().after)
  same_mean_times_shift(a.price_effect(), quantities, prices, b.quantities(), b.prices())
  same_mean_times_shift(a.volume_and_mix(), prices, quantities, b.prices(), b.quantities())
}

proof fn same_mix(a: Trade, a_overall: Trade, b: Trade, b_overall: Trade) {
  require a.same(b), a.continues(), a_overall.same(b_overall), a_overall.continues()
  claim a.mix_effect(a_overall).same(b.mix_effect(b_overall))

  same_prices(a, b)
  same_prices(a_overall, b_overall)
  (lead, b_lead) = (a.lead(a_overall), b.lead(b_overall))
  same_difference(
    lead,
    a.prices().mean(),
    a_overall.prices().mean(),
    b.prices().mean(),
    b_overall.prices().mean(),
  )

  same_ratio(
    a.before.quantity, a_overall.before.quantity, b.before.quantity, b_overall.before.quantity,
  )
  same_ratio(a.after.quantity, a_overall.after.quantity, b.after.quantity, b_overall.after.quantity)
  shifted = a.quantity_shifted(a_overall)
  same_mean_times_shift(
    shifted,
    a_overall.quantities(),
    a.weights(a_overall),
    b_overall.quantities(),
    b.weights(b_overall),
  )
  same_product(a.mix_effect(a_overall), shifted, lead, b.quantity_shifted(b_overall), b_lead)
}

pub proof fn the_formulas_add_up(trade: Trade, overall: Trade) {
  require trade.same(trade), if trade.continues() { overall.same(overall) and overall.continues() }
  claim trade.figures(overall).adds_up()

  if trade.continues() {
    same_prices(trade, trade)
    same_mix(trade, overall, trade, overall)
    (line, both) = (trade.figures(overall), trade.price_effect().plus(trade.volume_and_mix()))
    mix_cancels(trade.volume_and_mix(), line.mix, line.price)
    quantity_and_price_make_the_movement(trade)
    same_is_transitive(line.effects(), both, line.movement())
  }
}

proof fn mix_cancels(volume_and_mix: Rational, mix: Rational, price: Rational) {
  require volume_and_mix.bottom > 0, mix.bottom > 0, price.bottom > 0
  claim volume_and_mix.minus(mix).plus(mix).plus(price).same(price.plus(volume_and_mix))
}

proof fn quantity_and_price_make_the_movement(trade: Trade) {
  spec both = trade.price_effect().plus(trade.volume_and_mix())

  require trade.same(trade), trade.continues()

  claim both.same(trade.after.amount.minus(trade.before.amount))

  (quantities, prices) = (trade.quantities(), trade.prices())
  product_rule(quantities.before, quantities.after, prices.before, prices.after)
  (before, after) = (quantities.before.times(prices.before), quantities.after.times(prices.after))
  same_difference(both, after, before, trade.after.amount, trade.before.amount)
}

// Why swapping the periods turns each effect. Every one is a single shift, times some means.

spec fn Trade.swapped(self) -> Trade { Trade { before: @after, after: @before } }

proof fn what_continues(before: [Row], after: [Row]) {
  claim every name: Text {
    continuing_names(before, after).has(name) == trade_of([name], before, after).continues()
  } by {
    nothing_is_sold_without_rows(before, name)
  }
}

pub proof fn swapping_turns_the_figures(name: Text, before: [Row], after: [Row]) {
  claim figures_for(name, after, before) == figures_for(name, before, after).turned()

  what_continues(before, after)
  what_continues(after, before)
  names_are_a_set(before, continuing_names(before, after), continuing_names(after, before))
  names_are_a_set(after, continuing_names(before, after), continuing_names(after, before))
  swapping_turns_the_effects(trade_of([name], before, after), overall_trade(before, after))
}

proof fn swapping_turns_the_effects(trade: Trade, overall: Trade) {
  claim trade.swapped().figures(overall.swapped()) == trade.figures(overall).turned()

  (back, all_back) = (trade.swapped(), overall.swapped())
  a_shift_turns(trade.quantities(), trade.prices())
  a_shift_turns(trade.prices(), trade.quantities())
  a_shift_turns(overall.quantities(), trade.weights(overall))
  prove back.lead(all_back) == trade.lead(overall)
  prove back.mix_effect(all_back) == trade.mix_effect(overall).negated()
}

proof fn a_shift_turns(held: Pair, shifted: Pair) {
  claim held.after.mean(held.before).times(shifted.before.minus(shifted.after))
    == held.mean().times(shifted.shift()).negated()
}

// Why only the sums of each product's rows matter.
pub proof fn alike_rows_give_the_same_figures(
  name: Text,
  before: [Row],
  after: [Row],
  other_before: [Row],
  other_after: [Row],
) {
  require add_up_alike(before, other_before), add_up_alike(after, other_after)
  claim figures_for(name, before, after).same(figures_for(name, other_before, other_after))

  (names, other_names) =
    (continuing_names(before, after), continuing_names(other_before, other_after))

  // The same products continue in both.
  what_continues(before, after)
  what_continues(other_before, other_after)
  prove every each: Text { names.has(each) == other_names.has(each) } by {
    same_trades_are_sold_alike(
      trade_of([each], before, after),
      trade_of([each], other_before, other_after),
    )
  }

  names_are_a_set(other_before, names, other_names)
  names_are_a_set(other_after, names, other_names)
  alike_for_any_names(before, other_before, names)
  alike_for_any_names(after, other_after, names)

  mine = trade_of([name], before, after)
  if mine.continues() {
    prove names.has(name)
    sold_apart_is_sold_together(before, names)
    sold_apart_is_sold_together(after, names)
  }

  same_figures(
    mine,
    overall_trade(before, after),
    trade_of([name], other_before, other_after),
    overall_trade(other_before, other_after),
  )
}
