// Splits a movement in a total, such as revenue, into volume, mix and price.
part proofs/bridge

import ./amount { Amount }
import ./change { BaseError, check_base }
import ./figures { Figures, add_up, exact_total, same_line_adds_up, same_lines, the_total_adds_up }
import ./formulas {
  Trade, continuing_names, figures_for, overall_trade, same_figures, same_trades_are_sold_alike,
  the_formulas_add_up, trade_of,
}
import ./fraction { Fraction, positive_sum, power_of_ten }
import ./ledger {
  Product, Row, Sales, appears, exact_pool, has_product, list_products, names_are_a_set,
  nothing_is_sold_without_rows, pooling_is_adding_up,
}
import ./means { mean_times_shift, midpoint, pair, same_mean_times_shift }
import ./points { Points }
import ./rational { exact, same_difference, same_mean, same_product, same_quotient }
import ./rounding {
  RoundingError, first_at_fault, first_too_precise, has_whole_amounts, is_rounding, round_each,
}

pub type Bridge {
  // Each product's figures under its name, in the order that the names first appear.
  pub readonly products: Map<Text, Figures>,
  pub readonly total: Figures,
}
  // Each line's effects make its movement, and the products' figures make the total's.
  claim every _, line in @products { line.value().is_sound() }
  claim @total.value().adds_up()
  claim @total.value().same(exact_total(@products.values()))

Bridge is Equal

// Takes a ledger's rows for two periods. No rows are refused, and either list may be empty.
pub fn Bridge.new(before: [Row], after: [Row]) -> Bridge {
  claim every name: Text {
    result.products.has(name) == (appears(name, before) or appears(name, after))
  }

  claim every name, line in result.products { line.value().same(figures_for(name, before, after)) }

  ledger = list_products(before, after)
  continuing = ledger.filter(product => product.continues())
  overall = Overall.of(continuing)
  proof continuing_make_the_overall(before, after, ledger, continuing, overall)

  var products = Map<Text, Figures>()
  for at, product in ledger {
    invariant every name: Text { products.has(name) == has_product(ledger[..at], name) }
    invariant every name, line in products { line.value().same(figures_for(name, before, after)) }
    invariant every _, line in products { line.value().is_sound() }

    line = figures_of(product, overall)
    proof figures_follow_from_the_rows(before, after, product, overall, line)
    products[product.name] = line
  }

  with_total(products)
}

fn with_total(take products: Map<Text, Figures>) -> Bridge {
  proved require every _, line in products { line.value().is_sound() }
  claim identical(result.products, products)

  lines = products.values()
  total = add_up(lines)
  proof the_total_adds_up(lines)
  proof same_line_adds_up(total.value(), exact_total(lines))
  Bridge { products, total }
}

// Returns the points that an amount, such as an effect or a product's movement, gave to the total's
// growth. It's refused whenever that growth is, even for an amount of zero.
pub fn Bridge.contribution(self, amount: any Amount) -> Points fails BaseError {
  spec base = @total.before.value()
  spec hundredfold = amount.to_fraction().value().times(exact(100))

  claim if base.top == 0 {
    fails :zero_base
  } else if base.top < 0 {
    fails :negative_base
  } else {
    succeeds and result.amount.value().same(hundredfold.over(base))
  }

  check_base(@total.before)
  scaled = amount.to_fraction().times(Fraction.from_int(100))
  points = scaled.over(@total.before)
  proof same_quotient(points.value(), scaled.value(), base, hundredfold, base)
  Points(points)
}

// Returns a copy that still adds up, and whose effects have at most `places` decimals. Amounts are
// never rounded, so it's refused if a product has one with more.
pub fn Bridge.rounded(self, places: Size) -> Bridge fails RoundingError {
  spec exact_scale = 10.power(places)

  claim if first_at_fault(@products, exact_scale) is some(first) {
    fails :amount_too_precise(name) and name == first
  } else {
    succeeds and result.products.keys() == @products.keys()
  }

  claim if succeeds {
    every name, line in @products {
      has_whole_amounts(line.value(), exact_scale)
        and is_rounding(result.products[name].value(), line.value(), exact_scale)
    }
  }

  scale = power_of_ten(places)
  if first_too_precise(@products, scale) is some(name) { fail :amount_too_precise(name) }
  with_total(round_each(@products, scale))
}

// What a continuing product is measured against, which is all of them together.
type Overall { before: Sales, after: Sales, mean_price: Fraction }
  claim @before.is_sold() and @after.is_sold()
  claim @mean_price.value().same(trade(@before, @after).prices().mean())

// Returns none if there are no continuing products.
fn Overall.of(continuing: [Product]) -> Overall? {
  proved require continuing.all(product => product.continues())
  claim if result is some(all) {
    all.trade().same(pooled(continuing))
  } else {
    continuing.is_empty()
  }

  before = Sales.pool(continuing.map(product => product.before))
  after = Sales.pool(continuing.map(product => product.after))
  proof pooling_continues(continuing)
  proof same_trades_are_sold_alike(trade(before, after), pooled(continuing))
  if not (before.is_sold() and after.is_sold()) { return none }

  Overall { before, after, mean_price: mean_price(before, after) }
}

fn mean_price(before: Sales, after: Sales) -> Fraction {
  spec prices = trade(before, after).prices()

  proved require before.is_sold(), after.is_sold()
  claim result.value().same(prices.mean())

  (from, to) = (before.price(), after.price())
  middle = midpoint(from, to)
  proof same_mean(middle.value(), from.value(), to.value(), prices.before, prices.after)
  middle
}

fn figures_of(product: Product, overall: Overall?) -> Figures {
  proved require if product.continues() { overall is not none }
  claim result.value().same(trade(product.before, product.after).figures(trade_or_nothing(overall)))
  claim result.value().is_all_or_nothing()

  (before, after) = (product.before.amount, product.after.amount)
  match (product.before.is_sold(), product.after.is_sold()) {
    (true, true) => split(product.before, product.after, overall else panic("this one continues"))
    (false, true) => Figures { before, after, new: after.minus(before) }
    (true, false) => Figures { before, after, lost: after.minus(before) }
    (false, false) => Figures { before, after, other: after.minus(before) }
  }
}

// Returns the figures of a continuing product.
fn split(before: Sales, after: Sales, overall: Overall) -> Figures {
  spec mine = trade(before, after)

  proved require before.is_sold(), after.is_sold()
  claim result.value().same(mine.figures(overall.trade()))

  (old_price, new_price) = (before.price(), after.price())
  price = mean_times_shift(before.quantity, after.quantity, old_price, new_price)
  volume_and_mix = mean_times_shift(old_price, new_price, before.quantity, after.quantity)
  mix = overall.mix(before, after)
  volume = volume_and_mix.minus(mix)

  spec (quantities, prices) = (mine.quantities(), pair(old_price, new_price))
  proof same_mean_times_shift(price.value(), quantities, prices, quantities, mine.prices())
  proof same_mean_times_shift(volume_and_mix.value(), prices, quantities, mine.prices(), quantities)
  proof same_difference(
    volume.value(),
    volume_and_mix.value(),
    mix.value(),
    mine.volume_and_mix(),
    mine.mix_effect(overall.trade()),
  )
  Figures { before: before.amount, after: after.amount, volume, mix, price }
}

fn Overall.mix(self, before: Sales, after: Sales) -> Fraction {
  spec mine = trade(before, after)
  spec all = @trade()

  proved require before.is_sold(), after.is_sold()
  claim result.value().same(mine.mix_effect(all))

  old_weight = before.quantity.over(@before.quantity)
  new_weight = after.quantity.over(@after.quantity)
  shifted = mean_times_shift(@before.quantity, @after.quantity, old_weight, new_weight)
  own_price = mean_price(before, after)
  lead = own_price.minus(@mean_price)
  mix = shifted.times(lead)

  spec (quantities, weights) = (all.quantities(), pair(old_weight, new_weight))
  proof same_mean_times_shift(shifted.value(), quantities, weights, quantities, mine.weights(all))
  proof same_difference(
    lead.value(),
    own_price.value(),
    @mean_price.value(),
    mine.prices().mean(),
    all.prices().mean(),
  )
  proof same_product(
    mix.value(),
    shifted.value(),
    lead.value(),
    mine.quantity_shifted(all),
    mine.lead(all),
  )
  mix
}
