// The smallest program with a bridge, which test/release.sh releases.
import percentages { Bridge, Row }

fn main() {
  Console.print("{Bridge([Row("tea", 1, 1)], [Row("tea", 2, 1)]).total.price}")  // -3/4
}
