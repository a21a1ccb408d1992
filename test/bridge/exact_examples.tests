// Examples of exact bridges.
import percentages { Bridge, Change, Fraction, IndexSeries, Points, Row }
import ./helpers { describe, effects }

type Usd = Decimal(2)

fn last_year() -> List<Row> { [Row("basic", 500, 5_000), Row("premium", 500, 15_000)] }
fn this_year() -> List<Row> { [Row("basic", 900, 9_900), Row("premium", 300, 9_300)] }

// The same, with a product that's lost, one that's new, and a fee.
fn all_last_year() -> List<Row> {
  last_year() + [Row("classic", 100, 4_000), Row("delivery", 0, 1_000)]
}

fn all_this_year() -> List<Row> {
  [Row("deluxe", 50, 6_000)] + this_year() + [Row("classic", -5, -200), Row("delivery", 0, 1_500)]
}

fn margins() -> Bridge {
  Bridge([Row("a", 10, -50), Row("b", 10, 30)], [Row("a", 10, 20), Row("b", 30, 90)])
}

test "more can be sold, at higher prices, while the total falls" {
  bridge = Bridge(last_year(), this_year())
  expect bridge.total.movement() == Fraction(-800, 1)
  expect describe(bridge) == [
    "basic: 5000 to 9900, volume 6262.5, mix -2062.5, price 700",
    "premium: 15000 to 9300, volume -2662.5, mix -3437.5, price 400",
    "total: 20000 to 19200, volume 3600, mix -5500, price 1100",
  ]
}

test "products that don't continue leave the others' effects alone" {
  expect describe(Bridge(all_last_year(), all_this_year())) == [
    "basic: 5000 to 9900, volume 6262.5, mix -2062.5, price 700",
    "premium: 15000 to 9300, volume -2662.5, mix -3437.5, price 400",
    "classic: 4000 to -200, lost -4200",
    "delivery: 1000 to 1500, other 500",
    "deluxe: 0 to 6000, new 6000",
    "total: 25000 to 26500, volume 3600, mix -5500, price 1100, new 6000, lost -4200, other 500",
  ]
}

test "going back in time, what was lost is new" {
  expect describe(Bridge(all_this_year(), all_last_year())).last()
    == "total: 26500 to 25000, volume -3600, mix 5500, price -1100, new 4200, lost -6000, other -500"
}

test "a product may come in several rows, with a return among them" {
  rows = [
    Row("basic", 600, Usd(6_000.25)),
    Row("premium", 300, 9_300),
    Row("basic", 320, Usd(4_099.75)),
    Row("basic", -20, -200),
  ]

  expect describe(Bridge(last_year(), rows)) == describe(Bridge(last_year(), this_year()))
}

test "selling more of everything alike is only volume" {
  expect describe(Bridge(last_year(), [Row("basic", 550, 5_500), Row("premium", 550, 16_500)])) == [
    "basic: 5000 to 5500, volume 500",
    "premium: 15000 to 16500, volume 1500",
    "total: 20000 to 22000, volume 2000",
  ]
}

test "trading up is only mix, in the total" {
  expect describe(Bridge(last_year(), [Row("basic", 400, 4_000), Row("premium", 600, 18_000)])) == [
    "basic: 5000 to 4000, volume -2100, mix 1100",
    "premium: 15000 to 18000, volume 2100, mix 900",
    "total: 20000 to 22000, mix 2000",
  ]
}

test "effects are exact, and can cancel" {
  bridge = Bridge([Row("tea", Fraction(5, 2), Usd(10))], [Row("tea", 3, Usd(10))])
  expect bridge.total.movement().sign() == 0
  expect describe(bridge)
    == ["tea: 10 to 10, volume 11/6, price -11/6", "total: 10 to 10, volume 11/6, price -11/6"]
}

expect describe(margins()).last() == "total: -20 to 110, volume 26.25, mix 33.75, price 70"

test "either list may be empty" {
  rows = [Row("a", 4, 10)]
  expect describe(Bridge([], rows)) == ["a: 0 to 10, new 10", "total: 0 to 10, new 10"]
  expect describe(Bridge(rows, [])) == ["a: 10 to 0, lost -10", "total: 10 to 0, lost -10"]
  expect describe(Bridge([], [])) == ["total: 0 to 0"]
}

test "only the added-up quantity says whether a product is sold" {
  before = [Row("gift", 2, 0), Row("returned", 3, 30), Row("returned", -3, -25)]
  after = [Row("gift", 4, 0), Row("returned", -1, -10)]
  expect describe(Bridge(before + [Row("pen", 2, 8)], after + [Row("pen", 2, 8)])) == [
    "gift: 0 to 0, volume 25/18, mix -25/18",
    "returned: 5 to -10, other -15",
    "pen: 8 to 8, volume 35/18, mix -35/18",
    "total: 13 to -2, volume 10/3, mix -10/3, other -15",
  ]
}

test "growth is relative to a line's own amount, and a contribution to the total's" {
  bridge = Bridge(last_year(), this_year())
  (basic, premium) = (bridge.products["basic"], bridge.products["premium"])
  expect bridge.total.growth() == Change.from_percent(-4)
  expect basic.growth() == Change.from_percent(98)

  expect effects(bridge.total).map(effect => bridge.contribution(effect).amount)
    == [180, -275, 55, 0, 0, 0].map(tenths => Fraction(tenths, 10))
  expect bridge.contribution(basic.movement()) == Points(Fraction(245, 10))
  expect bridge.contribution(basic.price) == Points(Fraction(35, 10))
  expect bridge.contribution(premium.movement()) == Points(Fraction(-285, 10))
}

test "a new product contributes to growth, but has none of its own" {
  bridge = Bridge(all_last_year(), all_this_year())
  expect bridge.total.growth() == Change.from_percent(6)
  expect effects(bridge.total).map(effect => bridge.contribution(effect).amount)
    == [144, -220, 44, 240, -168, 20].map(tenths => Fraction(tenths, 10))

  expect bridge.contribution(bridge.products["deluxe"].movement()) == Points(24)
  expect bridge.products["deluxe"].growth() fails :zero_base
  expect bridge.products["classic"].growth() == Change.from_percent(-105)
}

test "growth chains, reverses and extends an index like any other change" {
  growth = Bridge(all_last_year(), all_this_year()).total.growth()
  back = Bridge(all_this_year(), all_last_year()).total.growth()
  expect growth.then(back) == Change.unchanged() and growth.reversed() == back

  var index = IndexSeries([(2025, 100)])
  index.add_change(2026, growth)
  expect index.level(2026) == Fraction(106, 1)
}

test "a product that starts below zero contributes too" {
  bridge = Bridge(all_this_year(), all_last_year())
  expect bridge.products["classic"].growth() fails :negative_base
  expect bridge.contribution(bridge.products["classic"].movement()) == Points(Fraction(840, 53))
}

test "a total that starts below zero has no growth, and nothing contributes to it" {
  bridge = margins()
  (a, b) = (bridge.products["a"], bridge.products["b"])
  expect b.growth() == Change.from_percent(200)
  expect bridge.total.growth() fails :negative_base

  line = each(a, b, bridge.total)
  expect bridge.contribution(each(effects(line) + [line.movement()])) fails :negative_base
}

test "nor has one that starts at zero" {
  rows = [Row("a", 4, 10)]
  bridge = each(Bridge([], rows), Bridge([], []), Bridge(rows + [Row("b", 1, -10)], rows))
  expect bridge.total.growth() fails :zero_base

  line = each(bridge.products.values() + [bridge.total])
  expect bridge.contribution(each(effects(line) + [line.movement()])) fails :zero_base
}
