// The rows of a sales ledger, and what they add up to for each product.
import ./amount { Amount }
import ./fraction { Fraction, sum }

// A product's name, a quantity, and the amount for that whole quantity. Either number may be zero
// or negative, as with a fee, a return or a loss.
pub data Row { name: Text, quantity: Fraction, amount: Fraction }

// `Row("tea", 3, Usd(10.50))` is three of tea, for $10.50 in all.
pub fn Row.new(name: Str, quantity: any Amount, amount: any Amount) -> Row {
  Row { name, quantity: quantity.to_fraction(), amount: amount.to_fraction() }
}

// Some rows of one period, added together.
pub data Sales { quantity: Fraction, amount: Fraction }

pub fn Sales.is_sold(self) -> Bool { @quantity.sign() > 0 }

pub fn Sales.price(self) -> Fraction {
  proved require @is_sold()

  @amount.over(@quantity)
}

pub fn Sales.pool(all: [Sales]) -> Sales {
  Sales { quantity: sum(all.map(each => each.quantity)), amount: sum(all.map(each => each.amount)) }
}

pub data Product { name: Text, before: Sales, after: Sales }

pub fn Product.continues(self) -> Bool { @before.is_sold() and @after.is_sold() }

// Returns the products in the order that they first appear, reading `before` first.
pub fn list_products(before: [Row], after: [Row]) -> List<Product> {
  (earlier, later) = (before.group_by(row => row.name), after.group_by(row => row.name))
  names = earlier.keys() + later.keys().filter(name => not earlier.has(name))
  names.map(name => Product { name, before: sales_of(name, earlier), after: sales_of(name, later) })
}

fn sales_of(name: Text, groups: Map<Text, List<Row>>) -> Sales {
  rows = groups.get(name) else []
  Sales { quantity: sum(rows.map(row => row.quantity)), amount: sum(rows.map(row => row.amount)) }
}
