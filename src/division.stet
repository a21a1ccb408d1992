// Rounds three numbers to whole ones without altering their sum.
import big { Integer }

// Divides three numbers by `bottom`, where the exact quotients add up to a whole number. Returns
// the closest whole numbers with that sum. Turning the signs of `tops` only turns theirs.
pub fn divide_together(tops: [Integer; 3], bottom: Integer) -> [Integer; 3] {
  parts = [Part.of(tops[0], bottom), Part.of(tops[1], bottom), Part.of(tops[2], bottom)]
  var wholes = [parts[0].whole, parts[1].whole, parts[2].whole]

  // Each was rounded by at most a half, so together they miss their sum by at most one.
  step = parts[0].rest.add(parts[1].rest).add(parts[2].rest).sign()
  if step == 0 { return wholes }

  var at = 0
  if parts[1].compare_to_earlier(parts[at]) == step { at = 1 }
  if parts[2].compare_to_earlier(parts[at]) == step { at = 2 }
  wholes[at] = wholes[at].add_int(step)
  wholes
}

// A number that's been divided and rounded by itself, and what that left over.
type Part { top: Integer, whole: Integer, rest: Integer }

fn Part.of(top: Integer, bottom: Integer) -> Part {
  whole = top.div_rounded(bottom, :half_up) else panic("a denominator isn't zero")
  Part { top, whole, rest: top.sub(whole.mul(bottom)) }
}

// Returns 1 if this part is the better one to round up, and -1 if the earlier one is. Where their
// rests tie, the larger in size ends up away from zero, or else the earlier. If ties went by
// position alone, a bridge would round differently once its periods were swapped.
fn Part.compare_to_earlier(self, earlier: Part) -> Int {
  by_rest = @rest.compare(earlier.rest)
  if by_rest != 0 { return by_rest }

  by_value = @top.compare(earlier.top)
  if by_value != 0 { by_value } else { -@top.sign() }
}
