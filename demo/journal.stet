// README.md's example of a rounded bridge.
import percentages { Bridge, Row }

type Usd = Decimal(2)

fn main() {
  may = [Row("tea", 30, Usd(100.00)), Row("coffee", 20, Usd(150.00)), Row("cocoa", 5, Usd(22.50))]
  june = [Row("tea", 35, Usd(122.00)), Row("coffee", 18, Usd(141.00))]
  exact = Bridge(may, june)
  cents = exact.rounded(2)

  for (bridge, places) in [(exact, 4), (cents, 2)] {
    tea = bridge.products["tea"]
    effects = [tea.volume, tea.mix, tea.price].map(effect => effect.to_fixed(places))
    Console.print("Tea's volume, mix and price: {effects.join(", ")}")
  }

  _ = exact.rounded(0) catch :amount_too_precise(name) {
    Console.print("No whole dollars, because of {name}.")
  }
}
