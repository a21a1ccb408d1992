// The kinds of number that the package accepts. A float isn't one, since it may be NaN, so it goes
// through `Fraction.from_float` first.
import ./fraction { Fraction }
import ./rational { Rational, exact }

pub trait Amount { to_fraction(self) -> Fraction uses nothing }

Int is Amount {
  fn to_fraction(self) -> Fraction {
    claim result.value() == exact(self)

    Fraction.from_int(self)
  }
}

every Decimal is Amount {
  fn to_fraction(self) -> Fraction {
    claim result.value().same(Rational { top: @units, bottom: 10.power(Self.places) })

    Fraction(@units, 10.pow(Self.places))
  }
}

Fraction is Amount {
  fn to_fraction(self) -> Fraction {
    claim result.value() == @value()

    self
  }
}
