type Usd = Decimal(2)

// A line's amounts and the effects that aren't zero, all exactly.
fn Figures.describe(self) -> Text {
  effects = [
    ("volume", @volume),
    ("mix", @mix),
    ("price", @price),
    ("new", @new),
    ("lost", @lost),
    ("other", @other),
  ]

  var text = "{@before} to {@after}"
  for (name, effect) in effects {
    if effect.sign() != 0 { text += ", {name} {effect}" }
  }

  text
}

fn Bridge.describe(self) -> List<Text> {
  @products.map((name, line) => "{name}: {line.describe()}") + ["total: {@total.describe()}"]
}

fn last_year() -> List<Row> { [Row("basic", 500, 5_000), Row("premium", 500, 15_000)] }
fn this_year() -> List<Row> { [Row("basic", 900, 9_900), Row("premium", 300, 9_300)] }

// The same, with a product that's lost, one that's new, and a fee.
fn all_last_year() -> List<Row> {
  last_year() + [Row("classic", 100, 4_000), Row("delivery", 0, 1_000)]
}

fn all_this_year() -> List<Row> {
  [Row("deluxe", 50, 6_000)] + this_year() + [Row("classic", -5, -200), Row("delivery", 0, 1_500)]
}

fn margins() -> Bridge {
  Bridge([Row("a", 10, -50), Row("b", 10, 30)], [Row("a", 10, 20), Row("b", 30, 90)])
}

test "more can be sold, at higher prices, while the total falls" {
  bridge = Bridge(last_year(), this_year())
  expect bridge.total.movement() == Fraction(-800, 1)
  expect bridge.describe() == [
    "basic: 5000 to 9900, volume 12525/2, mix -4125/2, price 700",
    "premium: 15000 to 9300, volume -5325/2, mix -6875/2, price 400",
    "total: 20000 to 19200, volume 3600, mix -5500, price 1100",
  ]
}

test "products that don't continue leave the others' effects alone" {
  expect Bridge(all_last_year(), all_this_year()).describe() == [
    "basic: 5000 to 9900, volume 12525/2, mix -4125/2, price 700",
    "premium: 15000 to 9300, volume -5325/2, mix -6875/2, price 400",
    "classic: 4000 to -200, lost -4200",
    "delivery: 1000 to 1500, other 500",
    "deluxe: 0 to 6000, new 6000",
    "total: 25000 to 26500, volume 3600, mix -5500, price 1100, new 6000, lost -4200, other 500",
  ]
}

test "going back in time, what was lost is new" {
  expect Bridge(all_this_year(), all_last_year()).total.describe()
    == "26500 to 25000, volume -3600, mix 5500, price -1100, new 4200, lost -6000, other -500"
}

test "a product may come in several rows, with a return among them" {
  rows = [
    Row("basic", 600, Usd(6_000.25)),
    Row("premium", 300, 9_300),
    Row("basic", 320, Usd(4_099.75)),
    Row("basic", -20, -200),
  ]

  expect Bridge(last_year(), rows).describe() == Bridge(last_year(), this_year()).describe()
}

test "selling more of everything alike is only volume" {
  expect Bridge(last_year(), [Row("basic", 550, 5_500), Row("premium", 550, 16_500)]).describe()
    == [
      "basic: 5000 to 5500, volume 500",
      "premium: 15000 to 16500, volume 1500",
      "total: 20000 to 22000, volume 2000",
    ]
}

test "trading up is only mix, in the total" {
  expect Bridge(last_year(), [Row("basic", 400, 4_000), Row("premium", 600, 18_000)]).describe()
    == [
      "basic: 5000 to 4000, volume -2100, mix 1100",
      "premium: 15000 to 18000, volume 2100, mix 900",
      "total: 20000 to 22000, mix 2000",
    ]
}

test "effects are exact, and can cancel" {
  bridge = Bridge([Row("tea", Fraction(5, 2), Usd(10))], [Row("tea", 3, Usd(10))])
  expect bridge.total.movement().sign() == 0
  expect bridge.describe()
    == ["tea: 10 to 10, volume 11/6, price -11/6", "total: 10 to 10, volume 11/6, price -11/6"]
}

expect margins().total.describe() == "-20 to 110, volume 105/4, mix 135/4, price 70"

test "either list may be empty" {
  rows = [Row("a", 4, 10)]
  expect Bridge([], rows).describe() == ["a: 0 to 10, new 10", "total: 0 to 10, new 10"]
  expect Bridge(rows, []).describe() == ["a: 10 to 0, lost -10", "total: 10 to 0, lost -10"]
  expect Bridge([], []).describe() == ["total: 0 to 0"]
}

test "only the added-up quantity says whether a product is sold" {
  before = [Row("gift", 2, 0), Row("returned", 3, 30), Row("returned", -3, -25)]
  after = [Row("gift", 4, 0), Row("returned", -1, -10)]
  expect Bridge(before + [Row("pen", 2, 8)], after + [Row("pen", 2, 8)]).describe() == [
    "gift: 0 to 0, volume 25/18, mix -25/18",
    "returned: 5 to -10, other -15",
    "pen: 8 to 8, volume 35/18, mix -35/18",
    "total: 13 to -2, volume 10/3, mix -10/3, other -15",
  ]
}
