// One line of a bridge, which is a product's or the total's.
part proofs/figures

import ./change { BaseError, Change }
import ./fraction { Fraction, exact_sum, sum }
import ./rational { Rational, same_difference, same_is_transitive, same_sum }

const zero = Fraction.from_int(0)

// The amount in each period, and the six effects that lead from one to the other. All of them are
// plain amounts.
pub data Figures {
  before: Fraction,
  after: Fraction,
  // A product that's sold in both periods has only these.
  volume: Fraction = zero,
  mix: Fraction = zero,
  price: Fraction = zero,
  // Any other has only one of these, as it's sold only after, only before or in neither period.
  new: Fraction = zero,
  lost: Fraction = zero,
  other: Fraction = zero,
}

// Returns the amount after, less the amount before.
pub fn Figures.movement(self) -> Fraction {
  claim result.value().same(@value().movement())

  @after.minus(@before)
}

// Returns the relative change from the amount before to the amount after.
pub fn Figures.growth(self) -> Change fails BaseError {
  claim if @before.value().top == 0 {
    fails :zero_base
  } else if @before.value().top < 0 {
    fails :negative_base
  } else {
    succeeds and result.factor.value().same(@after.value().over(@before.value()))
  }

  Change.between(@before, @after)
}

pub fn add_up(lines: [Figures]) -> Figures {
  claim result.value().same(exact_total(lines))

  Figures {
    before: sum(lines.map(line => line.before)),
    after: sum(lines.map(line => line.after)),
    volume: sum(lines.map(line => line.volume)),
    mix: sum(lines.map(line => line.mix)),
    price: sum(lines.map(line => line.price)),
    new: sum(lines.map(line => line.new)),
    lost: sum(lines.map(line => line.lost)),
    other: sum(lines.map(line => line.other)),
  }
}

// The rest is for claims.

pub spec data ExactFigures {
  before: Rational,
  after: Rational,
  volume: Rational,
  mix: Rational,
  price: Rational,
  new: Rational,
  lost: Rational,
  other: Rational,
}

pub spec fn Figures.value(self) -> ExactFigures {
  ExactFigures {
    before: @before.value(),
    after: @after.value(),
    volume: @volume.value(),
    mix: @mix.value(),
    price: @price.value(),
    new: @new.value(),
    lost: @lost.value(),
    other: @other.value(),
  }
}

pub spec fn ExactFigures.same(self, line: ExactFigures) -> Bool {
  @before.same(line.before)
    and @after.same(line.after)
    and @volume.same(line.volume)
    and @mix.same(line.mix)
    and @price.same(line.price)
    and @new.same(line.new)
    and @lost.same(line.lost)
    and @other.same(line.other)
}

pub spec fn ExactFigures.movement(self) -> Rational { @after.minus(@before) }

pub spec fn ExactFigures.effects(self) -> Rational {
  @volume.plus(@mix).plus(@price).plus(@new).plus(@lost).plus(@other)
}

pub spec fn ExactFigures.adds_up(self) -> Bool { @effects().same(@movement()) }

// New, lost and other are each nothing or the whole movement.
pub spec fn ExactFigures.is_all_or_nothing(self) -> Bool {
  (@new.top == 0 or @new.same(@movement()))
    and (@lost.top == 0 or @lost.same(@movement()))
    and (@other.top == 0 or @other.same(@movement()))
}

// What holds of every product's line, rounded or not. Rounding relies on the second part to leave
// new, lost and other alone.
pub spec fn ExactFigures.is_sound(self) -> Bool { @adds_up() and @is_all_or_nothing() }

// What a line should become when its periods are swapped.
pub spec fn ExactFigures.turned(self) -> ExactFigures {
  ExactFigures {
    before: @after,
    after: @before,
    volume: @volume.negated(),
    mix: @mix.negated(),
    price: @price.negated(),
    new: @lost.negated(),
    lost: @new.negated(),
    other: @other.negated(),
  }
}

pub spec fn exact_total(lines: [Figures]) -> ExactFigures {
  ExactFigures {
    before: exact_sum(lines.map(line => line.before)),
    after: exact_sum(lines.map(line => line.after)),
    volume: exact_sum(lines.map(line => line.volume)),
    mix: exact_sum(lines.map(line => line.mix)),
    price: exact_sum(lines.map(line => line.price)),
    new: exact_sum(lines.map(line => line.new)),
    lost: exact_sum(lines.map(line => line.lost)),
    other: exact_sum(lines.map(line => line.other)),
  }
}
