// Examples of rounded bridges.
import percentages { Bridge, Change, Fraction, Points, RoundingError, Row }
import ./helpers { describe, effects, number }

fn row(name: Str, quantity: Str, amount: Str) -> Row { Row(name, number(quantity), number(amount)) }

fn cafe() -> Bridge {
  before = [
    row("tea", "30", "100.00"),
    row("coffee", "20", "150.00"),
    row("cocoa", "5", "22.50"),
    row("delivery", "0", "7.50"),
  ]

  after = [
    row("tea", "35", "126.00"),
    row("coffee", "18", "141.00"),
    row("chai", "4", "18.25"),
    row("delivery", "0", "8.75"),
  ]

  Bridge(before, after)
}

test "a copy has any number of places, and the original stays exact" {
  exact = Bridge([row("tea", "2.5", "10.00")], [row("tea", "3", "10.00")])
  (places, volume) = each((2, "1.83"), (0, "2"), (3, "1.833"))
  figures = "10 to 10, volume {volume}, price -{volume}"
  expect describe(exact.rounded(places)) == ["tea: {figures}", "total: {figures}"]
  expect describe(exact)
    == ["tea: 10 to 10, volume 11/6, price -11/6", "total: 10 to 10, volume 11/6, price -11/6"]
}

test "a cent may be far smaller than an Int can count" {
  rounded = Bridge([row("tea", "2.5", "10")], [Row("tea", 3, 10)]).rounded(1_000)
  expect rounded.total.volume == number("1.8" + "3".repeat(999))
}

test "a rounded effect's contribution is exact" {
  rounded = Bridge([row("tea", "2.5", "10.00")], [row("tea", "3", "10.00")]).rounded(2)
  expect rounded.contribution(rounded.total.volume) == Points(number("18.3"))

  cents = cafe().rounded(2)
  expect cents.contribution(cents.total.volume) == Points(Fraction(1_506, 280))
}

test "a copy has the same products in the same order, and a total" {
  rounded = cafe().rounded(2)
  expect rounded.total.growth() == Change.from_percent(5)
  expect describe(each(rounded, rounded.rounded(2), rounded.rounded(4))) == [
    "tea: 100 to 126, volume 22.16, mix -4.83, price 8.67",
    "coffee: 150 to 141, volume -7.1, mix -8.23, price 6.33",
    "cocoa: 22.5 to 0, lost -22.5",
    "delivery: 7.5 to 8.75, other 1.25",
    "chai: 0 to 18.25, new 18.25",
    "total: 280 to 294, volume 15.06, mix -13.06, price 15, new 18.25, lost -22.5, other 1.25",
  ]

  expect rounded.rounded(2) == rounded and rounded.rounded(4) == rounded
}

test "a refusal names the first product that has an amount with more places" {
  expect cafe().rounded(0) fails :amount_too_precise("cocoa")
  expect cafe().rounded(1) fails :amount_too_precise("delivery")
  expect "{RoundingError.amount_too_precise("cocoa")}"
    == `an amount of "cocoa" needs more decimal places, and amounts are never rounded`
}

test "it's refused even if the movement or the total is whole" {
  half = row("tea", "1", "0.5")
  expect Bridge([half], [half]).rounded(0) fails :amount_too_precise("tea")
  expect Bridge([], [half, row("coffee", "1", "-0.5")]).rounded(0) fails :amount_too_precise("tea")
}

test "only a product's added-up amount has to be whole" {
  (before, after) = ([row("tea", "1", "0.125"), row("tea", "1", "0.875")], [Row("tea", 3, 2)])
  expect describe(Bridge(before, after).rounded(2))
    == ["tea: 1 to 2, volume 0.58, price 0.42", "total: 1 to 2, volume 0.58, price 0.42"]
  expect Bridge(before[..1], after).rounded(2) fails :amount_too_precise("tea")
}

test "a bridge that's already in whole cents stays as it is" {
  exact = Bridge(
    [Row("basic", 500, 5_000), Row("premium", 500, 15_000)],
    [Row("basic", 900, 9_900), Row("premium", 300, 9_300)],
  )

  expect exact.rounded(2) == exact
}

test "a half goes away from zero" {
  exact = Bridge([Row("tea", 1, 1)], [Row("tea", 2, 1)])
  expect describe(exact)[0] == "tea: 1 to 1, volume 0.75, price -0.75"
  expect describe(exact.rounded(1))[0] == "tea: 1 to 1, volume 0.8, price -0.8"
}

test "two halves of one sign can't both go away from zero" {
  (before, after) = ([Row("tea", 1, 1)], [Row("tea", 2, 4)])
  expect describe(Bridge(before, after))[0] == "tea: 1 to 4, volume 1.5, price 1.5"
  expect describe(Bridge(before, after).rounded(0))[0] == "tea: 1 to 4, volume 2, price 1"
  expect describe(Bridge(after, before).rounded(0))[0] == "tea: 4 to 1, volume -2, price -1"
}

test "rounding in two steps may differ from rounding in one" {
  exact = Bridge([Row("tea", 3, 2)], [Row("tea", 4, 1)])
  expect describe(exact)[0] == "tea: 2 to 1, volume 11/24, price -35/24"
  expect describe(exact.rounded(0))[0] == "tea: 2 to 1, price -1"
  expect describe(exact.rounded(1))[0] == "tea: 2 to 1, volume 0.5, price -1.5"
  expect describe(exact.rounded(1).rounded(0))[0] == "tea: 2 to 1, volume 1, price -2"
}

test "the total is the sum of the rounded products, even if it was whole" {
  names = ["a", "b", "c", "d"]
  exact = Bridge(names.map(name => Row(name, 1, 1)), names.map(name => Row(name, 2, 1)))
  expect describe(exact).last() == "total: 4 to 4, volume 3, price -3"
  expect describe(exact.rounded(0)).last() == "total: 4 to 4, volume 4, price -4"
}

test "a copy that starts below zero has no growth, and nothing contributes to it" {
  rounded = Bridge([Row("tea", 3, -10)], [Row("tea", 7, 5)]).rounded(2)
  expect describe(rounded)
    == ["tea: -10 to 5, volume -5.24, price 20.24", "total: -10 to 5, volume -5.24, price 20.24"]

  line = each(rounded.total, rounded.products["tea"])
  expect line.growth() fails :negative_base
  expect rounded.contribution(each(effects(line) + [line.movement()])) fails :negative_base
}

expect describe(Bridge([], []).rounded(2)) == ["total: 0 to 0"]
