// A job that the gate times at a small size, and slow/bridge.stet at full size.
import percentages { Bridge, Fraction, Row }
import ./checks { check_answer, keeps_pace, time_of }

// Adding up the products' price effects should take less time than their bridge, and give its total
// of them. Returns that subtotal.
pub fn check_subtotal(products: Size, most_times: Int) -> Fraction {
  job = "a subtotal of {products} effects"
  huge = 10.pow(12)
  before = List.filled_by(products, i => Row("{i}", 1 + i * 618_033_988_749 % huge, 1_000 + i))
  after = List.filled_by(products, i => Row("{i}", 1 + i * 414_213_562_373 % huge, 2_000 + i))

  var bridge = Bridge([], []), subtotal = Fraction(0, 1)
  bridging = time_of(() => { bridge = Bridge(before, after) })
  effects = bridge.products.map((_, product) => product.price)
  keeps_pace(job, bridging, () => { subtotal = Fraction.sum(effects) }, most_times)
  check_answer(job, subtotal.terms() == bridge.total.price.terms())
  subtotal
}
