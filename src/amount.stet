// The kinds of number that the package accepts. A float isn't one, since it may be NaN, so it goes
// through `Fraction.from_float` first.
import ./fraction { Fraction }

pub trait Amount { to_fraction(self) -> Fraction uses nothing }

Int is Amount {
  fn to_fraction(self) -> Fraction { Fraction.from_int(self) }
}

every Decimal is Amount {
  fn to_fraction(self) -> Fraction { Fraction(@units, 10.pow(Self.places)) }
}

Fraction is Amount {
  fn to_fraction(self) -> Fraction { self }
}
