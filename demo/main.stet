// A shop's yearly report, which uses each of the package's types but the bridge.
import percentages { Breakdown, Change, Group, IndexSeries, Share }

type Usd = Decimal(2)

fn report_changes() {
  sale = Change.from_percent(-20)
  Console.print("A sale of {sale} takes $49.90 to ${sale.apply(Usd(49.90)).to_fixed(2)}.")
  Console.print("Adding 20% back leaves it at {sale.then(Change.from_percent(20))}.")
  Console.print("It takes {sale.reversed()} to undo.")

  growth = "{Change.between(-4_000, 9_000)}" catch reason { "not shown: {reason}" }
  Console.print("Profit growth is {growth}.")
}

fn report_prices() {
  older = IndexSeries([(2022, 100), (2023, 108), (2024, 125)])
  newer = IndexSeries([(2024, Usd(100)), (2025, Usd(103.5)), (2026, Usd(106.2))])
  prices = older.spliced(newer, 2024).rebased(2023)

  Console.print("Prices, with 2023 as 100:")
  for reading in prices.readings {
    Console.print("  {reading.period}: {reading.level.to_fixed(1)}")
  }

  Console.print("From 2022 to 2026 that's {prices.change(2022, 2026)}.")
}

fn report_conversion() {
  breakdown = Breakdown([
    Group { name: "desktop", before: Share(80, 800), after: Share(44, 400) },
    Group { name: "mobile", before: Share(4, 200), after: Share(18, 600) },
  ])

  (before, after) = (breakdown.before, breakdown.after)
  Console.print("Conversion went from {before} to {after}.")
  Console.print("That's {breakdown.movement()}, or {before.change_to(after)} in relative terms.")
  Console.print("  overall: {breakdown.within} within, {breakdown.mix} from the mix")
  for driver in breakdown.drivers {
    Console.print("  {driver.name}: {driver.within} within, {driver.mix} from the mix")
  }
}

fn main() {
  report_changes()
  Console.print("")
  report_prices()
  Console.print("")
  report_conversion()
}
