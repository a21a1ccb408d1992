type Usd = Decimal(2)
type Kilos = Decimal(3)

fn Sales.describe(self) -> Text { "{@quantity} for {@amount}" }

fn listed(before: [Row], after: [Row]) -> List<Text> {
  list_products(before, after)
    .map(product => "{product.name}: {product.before.describe()}, then {product.after.describe()}")
}

expect listed([], []) == []

test "rows with one name are added together, whatever their kinds of number" {
  before = [Row("tea", 2, Usd(10.25)), Row("tea", Kilos(0.5), Fraction(1, 3)), Row("tea", -1, -4)]
  expect listed(before, [Row("tea", 3, 10)]) == ["tea: 3/2 for 79/12, then 3 for 10"]
}

test "products come as they first appear, with zeros where they have no rows" {
  before = [Row("m", 1, 10), Row("z", 2, 20), Row("m", 3, 30)]
  after = [Row("y", 4, 40), Row("z", 5, 50), Row("a", 6, 60), Row("y", 7, 70)]
  expect listed(before, after) == [
    "m: 4 for 40, then 0 for 0",
    "z: 2 for 20, then 5 for 50",
    "y: 0 for 0, then 11 for 110",
    "a: 0 for 0, then 6 for 60",
  ]
}

test "names have to match exactly" {
  names: List<Text> = ["tea", "Tea", "tea ", "", "caf\u{e9}", "cafe\u{301}"]
  rows = names.map(name => Row(name, 1, 1))
  expect list_products(rows, rows.reversed()).map(product => product.name) == names
}

test "a product whose rows cancel out is still listed" {
  expect listed([Row("tea", 2, 9), Row("tea", -2, -9)], []) == ["tea: 0 for 0, then 0 for 0"]
}

test "rows may add up to more than an Int holds" {
  row = Row("tea", Int.max_value(), Int.min_value())
  expect listed([], [row, row])
    == ["tea: 0 for 0, then 18446744073709551614 for -18446744073709551616"]
}
