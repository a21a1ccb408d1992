// Rounds one product's figures. A cent is one unit of the last place, and `scale` of them make 1.
import big { Integer }
import ./division { divide_together }
import ./figures { Figures }
import ./fraction { Fraction, reduced }

// Why a bridge can't be rounded. The text is the name of the first product at fault.
pub type RoundingError = amount_too_precise(Text)

RoundingError is Shown {
  fn text(self) -> Text {
    :amount_too_precise(name) = self
    "an amount of \"{name}\" needs more decimal places, and amounts are never rounded"
  }
}

pub fn is_whole_cents(amount: Fraction, scale: Integer) -> Bool {
  (top, bottom) = amount.terms()
  division = top.mul(scale).div_rem_truncated(bottom) else panic("a denominator isn't zero")
  division.remainder.is_zero()
}

// Both amounts have to be whole cents. Then so are new, lost and other, since each is zero or the
// whole movement.
pub fn round_effects(line: Figures, scale: Integer) -> Figures {
  (tops, bottom) = in_cents(line.volume, line.mix, line.price, scale)
  cents = divide_together(tops, bottom)
  Figures {
    ..line,
    volume: reduced(cents[0], scale),
    mix: reduced(cents[1], scale),
    price: reduced(cents[2], scale),
  }
}

// Returns each amount's cents as a numerator, and the denominator that they share.
fn in_cents(a: Fraction, b: Fraction, c: Fraction, scale: Integer) -> ([Integer; 3], Integer) {
  ((a_top, a_bottom), (b_top, b_bottom), (c_top, c_bottom)) = (a.terms(), b.terms(), c.terms())
  tops = [
    a_top.mul(scale).mul(b_bottom.mul(c_bottom)),
    b_top.mul(scale).mul(a_bottom.mul(c_bottom)),
    c_top.mul(scale).mul(a_bottom.mul(b_bottom)),
  ]

  (tops, a_bottom.mul(b_bottom).mul(c_bottom))
}
