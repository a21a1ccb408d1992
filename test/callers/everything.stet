// Uses every part of the package, for test/release.sh. A release proves a generic function for the
// types that its caller picks, so this has each kind of amount and of period.
import percentages {
  Amount, Breakdown, Bridge, Change, Fraction, Group, IndexSeries, Points, Row, Share,
}
import time

type Usd = Decimal(2)
type Yen = Decimal(0)
type Micros = Decimal(6)
type Price = Usd where it >= 0
type Dozens { count: i32 }

Dozens is Amount {
  fn to_fraction(self) -> Fraction { Fraction.from_int(12 * Int(@count)) }
}

fn takes_amount<A: Amount + Copy>(twelve: A) -> Bool {
  var series = IndexSeries([(1, twelve)])
  series.add(2, twelve)
  bridge = Bridge([Row("tea", twelve, twelve)], [])
  Points(twelve) == Points(12)
    and Fraction.sum([twelve, twelve]) == Fraction(24, 1)
    and Change.between(twelve, twelve) == series.change(1, 2)
    and Change.from_percent(twelve).apply(twelve) == Fraction(1344, 100)
    and bridge.contribution(twelve) == Points(100)
}

fn takes_periods<Period: Ordered + Shown + Copy + Owned>(first: Period, next: Period) -> Bool {
  var series = IndexSeries<Period>([(first, 80)])
  series.add_change(next, Change.from_percent(25))
  joined = series.spliced(series.rebased(first), next)
  joined.level(next) == Fraction(125, 1)
    and joined.change(first, next) == Change.from_percent(25)
    and joined.changes_to(next)[0].change() == Change.from_percent(25)
}

// A release also proves the package's claims that a caller's own rely on.
fn tea_sales() -> Bridge {
  claim result.products.has("tea") and result.total.value().adds_up()

  Bridge([Row("tea", 1, 1)], [Row("tea", 3, 2)])
}

fn date(text: Str) -> time.Date { time.Date.read(text) else panic("that's a date") }

fn main() {
  amounts = [
    takes_amount(12),
    takes_amount(Usd(12)),
    takes_amount(Yen(12)),
    takes_amount(Price(12)),
    takes_amount(Micros(12)),
    takes_amount(Fraction(12, 1)),
    takes_amount(Dozens { count: 1 }),
  ]

  periods = [
    takes_periods(2025, 2026),
    takes_periods<Text>("2026-Q1", "2026-Q2"),
    takes_periods((2025, 4), (2026, 1)),
    takes_periods(2025.5, 2026.0),
    takes_periods(date("2026-02-10"), date("2026-02-11")),
  ]

  Console.print("{amounts.all(is_taken => is_taken)}")  // true
  Console.print("{periods.all(is_taken => is_taken)}")  // true

  (before, after) = (Share.pool([Share(1, 2), Share(9, 98)]), Share(170, 200).complement())
  Console.print("{after}, {after.percent()}, {before.compare(after)}")  // 15.0% (30 of 200), 15, -1

  gap = before.points_to(after)
  Console.print("{gap.plus(gap).minus(gap.negated())}, {gap.compare(gap)}")  // +15.0 pp, 0

  rise = Change.chain([before.change_to(after), Change.unchanged()])
  Console.print("{rise.then(rise).reversed()}, {rise.compare(rise)}")  // -55.6%, 0

  why = Breakdown([Group { name: "all", before, after }])
  Console.print("{why.movement()}, {why.within}, {why.mix}")  // +5.0 pp, +5.0 pp, 0.0 pp

  total = tea_sales().rounded(2).total
  Console.print("{total.price}, {total.movement()}, {total.growth()}")  // -67/100, 1, +100.0%

  half = Fraction.from_float(0.5) else panic("that's finite")
  Console.print("{half.to_float() == 0.5}, {half.terms()}")  // true, (1, 2)
}
