// The rows of a sales ledger, and what they add up to for each product.
part proofs/ledger

import ./amount { Amount }
import ./fraction { Fraction, exact_sum, sum }
import ./rational { Rational, exact }

// A product's name, a quantity, and the amount for that whole quantity. Either number may be zero
// or negative, as with a fee, a return or a loss.
pub data Row { name: Text, quantity: Fraction, amount: Fraction }

// `Row("tea", 3, Usd(10.50))` is three of tea, for $10.50 in all.
pub fn Row.new(name: Str, quantity: any Amount, amount: any Amount) -> Row {
  claim result.name == name
  claim result.quantity.value() == quantity.to_fraction().value()
  claim result.amount.value() == amount.to_fraction().value()

  Row { name, quantity: quantity.to_fraction(), amount: amount.to_fraction() }
}

// Some rows of one period, added together.
pub data Sales { quantity: Fraction, amount: Fraction }

pub fn Sales.is_sold(self) -> Bool { @quantity.sign() > 0 }

pub fn Sales.price(self) -> Fraction {
  proved require @is_sold()

  @amount.over(@quantity)
}

pub fn Sales.pool(all: [Sales]) -> Sales {
  claim result.value().same(exact_pool(all))

  Sales { quantity: sum(all.map(each => each.quantity)), amount: sum(all.map(each => each.amount)) }
}

pub data Product { name: Text, before: Sales, after: Sales }

pub fn Product.continues(self) -> Bool { @before.is_sold() and @after.is_sold() }

// Returns the products in the order that they first appear, reading `before` first.
pub fn list_products(before: [Row], after: [Row]) -> List<Product> {
  claim result.all_distinct(product => product.name)
  claim every name: Text {
    has_product(result, name) == (appears(name, before) or appears(name, after))
  }

  claim every product in result { product.is_from(before, after) }

  (earlier, later) = (before.group_by(row => row.name), after.group_by(row => row.name))
  names = earlier.keys() + later.keys().filter(name => not earlier.has(name))
  proof groups_add_up(before, earlier)
  proof groups_add_up(after, later)

  // Without this step, the proof takes a long search.
  prove names.all_distinct(name => name)

  var products = List<Product>()
  for at, name in names {
    invariant products.map(product => product.name) == names[..at]
    invariant every product in products { product.is_from(before, after) }

    products.push(Product { name, before: sales_of(name, earlier), after: sales_of(name, later) })
  }

  prove every name: Text { names.has(name) == (earlier.has(name) or later.has(name)) }
  products
}

fn sales_of(name: Text, groups: Map<Text, List<Row>>) -> Sales {
  claim result.value().same(row_total(groups.get(name) else []))

  rows = groups.get(name) else []
  Sales { quantity: sum(rows.map(row => row.quantity)), amount: sum(rows.map(row => row.amount)) }
}

// The rest is for claims.

pub spec data ExactSales { quantity: Rational, amount: Rational }

pub spec fn Sales.value(self) -> ExactSales {
  ExactSales { quantity: @quantity.value(), amount: @amount.value() }
}

spec fn Row.sales(self) -> ExactSales {
  ExactSales { quantity: @quantity.value(), amount: @amount.value() }
}

pub spec fn ExactSales.same(self, other: ExactSales) -> Bool {
  @quantity.same(other.quantity) and @amount.same(other.amount)
}

pub spec fn ExactSales.plus(self, other: ExactSales) -> ExactSales {
  ExactSales { quantity: @quantity.plus(other.quantity), amount: @amount.plus(other.amount) }
}

pub spec fn exact_pool(all: [Sales]) -> ExactSales {
  ExactSales {
    quantity: exact_sum(all.map(each => each.quantity)),
    amount: exact_sum(all.map(each => each.amount)),
  }
}

// What the rows that have any of these names add up to.
pub spec fn added_up(rows: [Row], names: [Text]) -> ExactSales {
  claim result.quantity.bottom > 0 and result.amount.bottom > 0

  last = rows.last() else return ExactSales { quantity: exact(0), amount: exact(0) }
  earlier = added_up(rows[..rows.size - 1], names)
  if names.has(last.name) { earlier.plus(last.sales()) } else { earlier }
}

pub spec fn appears(name: Text, rows: [Row]) -> Bool { rows.any(row => row.name == name) }

pub spec fn has_product(products: [Product], name: Text) -> Bool {
  products.map(product => product.name).has(name)
}

pub spec fn Product.is_from(self, before: [Row], after: [Row]) -> Bool {
  @before.value().same(added_up(before, [@name])) and @after.value().same(added_up(after, [@name]))
}

// Whether two lists have the same products, and each one's rows add up to the same.
pub spec fn add_up_alike(a: [Row], b: [Row]) -> Bool {
  every name: Text {
    appears(name, a) == appears(name, b) and added_up(a, [name]).same(added_up(b, [name]))
  }
}
