// Splits a movement in a total, such as revenue, into volume, mix and price.
import ./amount { Amount }
import ./change { BaseError, check_base }
import ./figures { Figures, add_up }
import ./fraction { Fraction }
import ./ledger { Product, Row, Sales, list_products }
import ./means { mean_times_shift, midpoint }
import ./points { Points }

pub type Bridge {
  // Each product's figures under its name, in the order that the names first appear.
  pub readonly products: Map<Text, Figures>,
  pub readonly total: Figures,
}

Bridge is Equal

// Takes a ledger's rows for two periods. No rows are refused, and either list may be empty.
pub fn Bridge.new(before: [Row], after: [Row]) -> Bridge {
  ledger = list_products(before, after)
  overall = Overall.of(ledger.filter(product => product.continues()))
  products = Map.of(ledger, product => (product.name, figures_of(product, overall)))
  Bridge { products, total: add_up(products.values()) }
}

// Returns the points that an amount, such as an effect or a product's movement, gave to the total's
// growth. It's refused whenever that growth is, even for an amount of zero.
pub fn Bridge.contribution(self, amount: any Amount) -> Points fails BaseError {
  check_base(@total.before)
  Points(amount.to_fraction().times(Fraction.from_int(100)).over(@total.before))
}

// What a continuing product is measured against, which is all of them together.
type Overall { before: Sales, after: Sales, mean_price: Fraction }
  claim @before.is_sold() and @after.is_sold()

// Returns none if there are no continuing products.
fn Overall.of(continuing: [Product]) -> Overall? {
  before = Sales.pool(continuing.map(product => product.before))
  after = Sales.pool(continuing.map(product => product.after))
  if not (before.is_sold() and after.is_sold()) { return none }

  mean_price = midpoint(before.price(), after.price())
  Overall { before, after, mean_price }
}

fn figures_of(product: Product, overall: Overall?) -> Figures {
  (before, after) = (product.before.amount, product.after.amount)
  match (product.before.is_sold(), product.after.is_sold()) {
    (true, true) => split(product.before, product.after, overall else panic("this one continues"))
    (false, true) => Figures { before, after, new: after.minus(before) }
    (true, false) => Figures { before, after, lost: after.minus(before) }
    (false, false) => Figures { before, after, other: after.minus(before) }
  }
}

// Returns the figures of a continuing product.
fn split(before: Sales, after: Sales, overall: Overall) -> Figures {
  proved require before.is_sold(), after.is_sold()

  (old_price, new_price) = (before.price(), after.price())
  price = mean_times_shift(before.quantity, after.quantity, old_price, new_price)
  volume_and_mix = mean_times_shift(old_price, new_price, before.quantity, after.quantity)

  lead = midpoint(old_price, new_price).minus(overall.mean_price)
  mix = overall.quantity_shifted(before.quantity, after.quantity).times(lead)
  volume = volume_and_mix.minus(mix)
  Figures { before: before.amount, after: after.amount, volume, mix, price }
}

// Returns how much of the mean overall quantity a product gained by the change in its weight.
fn Overall.quantity_shifted(self, before: Fraction, after: Fraction) -> Fraction {
  (old_weight, new_weight) = (before.over(@before.quantity), after.over(@after.quantity))
  mean_times_shift(@before.quantity, @after.quantity, old_weight, new_weight)
}
