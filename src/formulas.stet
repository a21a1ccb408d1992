// README.md's formulas for a bridge, in which its claims are written. None of this is compiled.
part proofs/formulas

import ./figures { ExactFigures }
import ./ledger {
  ExactSales, Row, add_up_alike, added_up, alike_for_any_names, names_are_a_set,
  nothing_is_sold_without_rows, sold_apart_is_sold_together,
}
import ./means { Pair, product_rule, same_mean_times_shift }
import ./rational { Rational, exact, same_difference, same_is_transitive, same_mean, same_product }

// One product, or several together, in the two periods.
pub spec data Trade { before: ExactSales, after: ExactSales }

pub spec fn trade_of(names: [Text], before: [Row], after: [Row]) -> Trade {
  Trade { before: added_up(before, names), after: added_up(after, names) }
}

pub spec fn Trade.same(self, other: Trade) -> Bool {
  @before.same(other.before) and @after.same(other.after)
}

spec fn is_sold(sales: ExactSales) -> Bool { sales.quantity.top > 0 }
pub spec fn Trade.continues(self) -> Bool { is_sold(@before) and is_sold(@after) }

// Each of these is a number before, and the same one after.

pub spec fn Trade.quantities(self) -> Pair {
  Pair { before: @before.quantity, after: @after.quantity }
}

pub spec fn Trade.prices(self) -> Pair {
  Pair { before: @before.amount.over(@before.quantity), after: @after.amount.over(@after.quantity) }
}

pub spec fn Trade.weights(self, overall: Trade) -> Pair {
  Pair {
    before: @before.quantity.over(overall.before.quantity),
    after: @after.quantity.over(overall.after.quantity),
  }
}

// The effects of a continuing product. `overall` is all such products together.

pub spec fn Trade.price_effect(self) -> Rational { @quantities().mean().times(@prices().shift()) }

pub spec fn Trade.mix_effect(self, overall: Trade) -> Rational {
  @quantity_shifted(overall).times(@lead(overall))
}

pub spec fn Trade.quantity_shifted(self, overall: Trade) -> Rational {
  overall.quantities().mean().times(@weights(overall).shift())
}

pub spec fn Trade.lead(self, overall: Trade) -> Rational {
  @prices().mean().minus(overall.prices().mean())
}

pub spec fn Trade.volume_and_mix(self) -> Rational { @prices().mean().times(@quantities().shift()) }

pub spec fn Trade.figures(self, overall: Trade) -> ExactFigures {
  (movement, zero) = (@after.amount.minus(@before.amount), exact(0))
  ExactFigures {
    before: @before.amount,
    after: @after.amount,
    volume: if @continues() { @volume_and_mix().minus(@mix_effect(overall)) } else { zero },
    mix: if @continues() { @mix_effect(overall) } else { zero },
    price: if @continues() { @price_effect() } else { zero },
    new: if not is_sold(@before) and is_sold(@after) { movement } else { zero },
    lost: if is_sold(@before) and not is_sold(@after) { movement } else { zero },
    other: if not is_sold(@before) and not is_sold(@after) { movement } else { zero },
  }
}

pub spec fn continuing_names(before: [Row], after: [Row]) -> [Text] {
  before.map(row => row.name).filter(name => trade_of([name], before, after).continues())
}

pub spec fn overall_trade(before: [Row], after: [Row]) -> Trade {
  trade_of(continuing_names(before, after), before, after)
}

// A product's figures, worked out from the rows.
pub spec fn figures_for(name: Text, before: [Row], after: [Row]) -> ExactFigures {
  trade_of([name], before, after).figures(overall_trade(before, after))
}
