// README.md's example of a bridge.
import percentages { Bridge, Row }

type Usd = Decimal(2)

fn main() {
  march = [
    Row("basic", 500, Usd(4_995.00)),
    Row("premium", 500, Usd(14_995.00)),
    Row("delivery", 0, Usd(1_010.50)),
  ]

  april = [
    Row("basic", 920, Usd(10_110.80)),
    Row("basic", -20, Usd(-219.80)),  // These were returned.
    Row("premium", 300, Usd(9_297.00)),
    Row("deluxe", 15, Usd(1_799.85)),
    Row("delivery", 0, Usd(1_272.75)),
  ]

  bridge = Bridge(march, april)
  total = bridge.total
  Console.print("Revenue went from ${total.before.to_fixed(2)} to ${total.after.to_fixed(2)}.")
  Console.print("It grew {total.growth()}, and price gave {bridge.contribution(total.price)}.")
  Console.print("Volume was {total.volume.to_fixed(2)}, and mix {total.mix.to_fixed(2)}.")

  for name, product in bridge.products {
    moved = product.movement()
    growth = "{product.growth()}" catch _ { "n/a" }
    Console.print("{name}: {moved.to_fixed(2)}, {bridge.contribution(moved)}, own growth {growth}")
  }
}
