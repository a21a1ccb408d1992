// One line of a bridge, which is a product's or the total's.
import ./change { BaseError, Change }
import ./fraction { Fraction, sum }

const zero = Fraction.from_int(0)

// The amount in each period, and the six effects that lead from one to the other. All of them are
// plain amounts.
pub data Figures {
  before: Fraction,
  after: Fraction,
  // A product that's sold in both periods has only these.
  volume: Fraction = zero,
  mix: Fraction = zero,
  price: Fraction = zero,
  // Any other has only one of these, as it's sold only after, only before or in neither period.
  new: Fraction = zero,
  lost: Fraction = zero,
  other: Fraction = zero,
}

// Returns the amount after, less the amount before.
pub fn Figures.movement(self) -> Fraction { @after.minus(@before) }

// Returns the relative change from the amount before to the amount after.
pub fn Figures.growth(self) -> Change fails BaseError { Change.between(@before, @after) }

pub fn add_up(lines: [Figures]) -> Figures {
  Figures {
    before: sum(lines.map(line => line.before)),
    after: sum(lines.map(line => line.after)),
    volume: sum(lines.map(line => line.volume)),
    mix: sum(lines.map(line => line.mix)),
    price: sum(lines.map(line => line.price)),
    new: sum(lines.map(line => line.new)),
    lost: sum(lines.map(line => line.lost)),
    other: sum(lines.map(line => line.other)),
  }
}
