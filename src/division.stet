// Rounds three numbers to whole ones without altering their sum.
import big { Integer }

const zero = Integer.from_int(0)

// Divides three numbers by `bottom`, where the exact quotients add up to a whole number. Returns
// the closest whole numbers with that sum. Turning the signs of `tops` only turns theirs.
pub fn divide_together(tops: [Integer; 3], bottom: Integer) -> [Integer; 3] {
  proved require bottom.value() > 0, total_of(tops) % bottom.value() == 0
  claim total_of(result) * bottom.value() == total_of(tops)
  claim every i in 0..3 {
    (result[i].value() * bottom.value() - tops[i].value()).abs() < bottom.value()
  }

  claim is_settled(tops, result, 0, 1, bottom.value())
  claim is_settled(tops, result, 0, 2, bottom.value())
  claim is_settled(tops, result, 1, 2, bottom.value())

  (a, b, c) = (Part.of(tops[0], bottom), Part.of(tops[1], bottom), Part.of(tops[2], bottom))

  // Each was rounded by at most a half, so together they miss their sum by at most one.
  missed = a.rest.add(b.rest).add(c.rest)
  step = missed.compare(zero)

  spec wholes = a.whole.value() + b.whole.value() + c.whole.value()
  proof misses_by_one(missed.value(), total_of(tops), wholes, bottom.value())
  if step == 0 {
    [a.whole, b.whole, c.whole]
  } else if c.compare_to_earlier(a) == step and c.compare_to_earlier(b) == step {
    [a.whole, b.whole, c.whole.add_int(step)]
  } else if b.compare_to_earlier(a) == step {
    [a.whole, b.whole.add_int(step), c.whole]
  } else {
    [a.whole.add_int(step), b.whole, c.whole]
  }
}

// A number that's been divided and rounded by itself, and what that left over.
type Part { top: Integer, whole: Integer, rest: Integer }

fn Part.of(top: Integer, bottom: Integer) -> Part {
  whole = top.div_rounded(bottom, :half_up) else panic("a denominator isn't zero")
  Part { top, whole, rest: top.sub(whole.mul(bottom)) }
}

// Returns 1 if this part is the better one to round up, and -1 if the earlier one is. Where their
// rests tie, the larger in size ends up away from zero, or else the earlier. If ties went by
// position alone, a bridge would round differently once its periods were swapped.
fn Part.compare_to_earlier(self, earlier: Part) -> Int {
  by_rest = @rest.compare(earlier.rest)
  if by_rest != 0 { return by_rest }

  by_value = @top.compare(earlier.top)
  if by_value != 0 { by_value } else { zero.compare(@top) }
}

// The rest is for claims.

pub spec fn total_of(three: [Integer; 3]) -> Int {
  three[0].value() + three[1].value() + three[2].value()
}

// Whether passing one between the wholes at `i` and a later `j` would bring them no closer. If it
// would leave them as close, the right one has to be the higher.
pub spec fn is_settled(
  tops: [Integer; 3],
  wholes: [Integer; 3],
  i: Place,
  j: Place,
  bottom: Int,
) -> Bool {
  (a, b) = (tops[i].value(), tops[j].value())
  gap = (wholes[i].value() * bottom - a) - (wholes[j].value() * bottom - b)
  lead = if a == b { a } else { a - b }
  -bottom < gap < bottom or (gap == bottom and lead > 0) or (gap == -bottom and lead < 0)
}

pub type Place = Int where 0 <= it < 3

proof fn misses_by_one(missed: Int, top: Int, whole: Int, bottom: Int) {
  require bottom > 0, top % bottom == 0, missed == top - whole * bottom
  require -3 * bottom <= 2 * missed <= 3 * bottom
  claim missed == -bottom or missed == 0 or missed == bottom

  prove missed == (top / bottom - whole) * bottom
}
