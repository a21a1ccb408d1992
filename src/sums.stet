// Adds up many fractions. Unrelated denominators make a total very long, and the gcd of two long
// numbers takes quadratic time. So only short batches are added in lowest terms. Their totals are
// added without canceling, and what cancels is found at the end, one short factor at a time.
// Terms that are long already go through runs.stet first.
part of fraction

type BatchSize = Int where it >= 1

// Any size gives the same sum. This one is a round number from the range, about 16 to 1,000, in
// which sums take much the same time. Smaller batches leave too much uncanceled, and larger ones
// have slow gcds of their own.
const usual_batch_size = 64

// Adds up plain amounts exactly, and gives zero for none. On a long list it's far quicker than
// `plus`.
pub fn Fraction.sum<A: Amount>(amounts: [A]) -> Fraction {
  sum(amounts.map(amount => amount.to_fraction()))
}

// Only tests set `batch_size`, so that a short list is split into several batches too.
pub fn sum(terms: [Fraction], batch_size: BatchSize = usual_batch_size) -> Fraction {
  claim result.value().same(exact_sum(terms))

  if terms.all(term => words(term.denominator) <= short_words) {
    return sum_in_batches(terms, batch_size)
  }

  fewer = with_runs_added(terms)
  total = sum_in_batches(fewer, batch_size)

  // A caller's release proves this again, so it isn't left to a search.
  proof same_is_transitive(total.value(), exact_sum(fewer), exact_sum(terms))
  total
}

fn sum_in_batches(terms: [Fraction], batch_size: BatchSize) -> Fraction {
  claim result.value().same(exact_sum(terms))

  if terms.size <= batch_size { return sum_by_halves(terms) }

  (top, bottom) = sum_without_canceling(terms, batch_size)
  common = bottom.gcd(top)
  Fraction {
    numerator: divide_exactly(top, common),
    denominator: divide_exactly(bottom.whole, common),
  }
}

pub spec fn exact_sum(terms: [Fraction]) -> Rational {
  claim result.bottom > 0

  last = terms.last() else return exact(0)
  exact_sum(terms[..terms.size - 1]).plus(last.value())
}

// Adds in lowest terms all the way, as `sum` does within a batch. A running total would grow long,
// and be gone through again for every term. If the denominators share most of their factors, as a
// breakdown's do, then canceling keeps each half short, and this takes up to a third less time than
// `sum`. If they don't, it can take many times longer.
pub fn sum_by_halves(terms: [Fraction]) -> Fraction {
  claim result.value().same(exact_sum(terms))
  decreases terms.size

  if terms.is_empty() { return Fraction.from_int(0) }
  if terms.size == 1 { return terms[0] }

  half = terms.size / 2
  (early, late) = (sum_by_halves(terms[..half]), sum_by_halves(terms[half..]))
  both = early.plus(late)
  proof halves_make_the_sum(terms, half, early.value(), late.value(), both.value())
  both
}

// Returns a numerator and its denominator.
fn sum_without_canceling(terms: [Fraction], batch_size: BatchSize) -> (Integer, Factored) {
  claim ratio(result.0, result.1).same(exact_sum(terms))
  decreases terms.size

  if terms.size <= batch_size {
    total = sum_by_halves(terms)
    return (total.numerator, Factored { whole: total.denominator, factors: [] })
  }

  half = terms.size / 2
  (early_top, early) = sum_without_canceling(terms[..half], batch_size)
  (late_top, late) = sum_without_canceling(terms[half..], batch_size)
  top = early_top.mul(late.whole).add(late_top.mul(early.whole))
  spec halves = (ratio(early_top, early), ratio(late_top, late))
  bottom = Factored { whole: early.whole.mul(late.whole), factors: [early, late] }
  proof halves_make_the_sum(terms, half, halves.0, halves.1, ratio(top, bottom))
  (top, bottom)
}

// A positive number, and those that were multiplied to make it. A batch's denominator has none.
type Factored { whole: Integer, factors: List<Factored> }

// Each factor takes what it shares with `n`, out of what the factors before it have left.
fn Factored.gcd(self, n: Integer) -> Integer {
  claim result.value() >= 0

  division = n.div_rem_truncated(@whole) else panic("a denominator isn't zero")
  var rest = division.remainder
  if @factors.is_empty() { return rest.magnitude.gcd(@whole.magnitude).to_integer() }

  var common = Integer.from_int(1)
  for factor in @factors {
    found = factor.gcd(rest)
    rest = divide_exactly(rest, found)
    common = common.mul(found)
  }

  common
}

spec fn ratio(top: Integer, bottom: Factored) -> Rational {
  Rational { top: top.value(), bottom: bottom.whole.value() }
}

proof fn halves_make_the_sum(
  terms: [Fraction],
  at: Int,
  early: Rational,
  late: Rational,
  both: Rational,
) {
  require 0 <= at <= terms.size, both.same(early.plus(late))
  require early.same(exact_sum(terms[..at])), late.same(exact_sum(terms[at..]))
  claim both.same(exact_sum(terms))

  sum_splits(terms, at)
  same_sum(both, early, late, exact_sum(terms[..at]), exact_sum(terms[at..]))
}

proof fn sum_splits(terms: [Fraction], at: Int) {
  require 0 <= at <= terms.size
  claim exact_sum(terms) == exact_sum(terms[..at]).plus(exact_sum(terms[at..]))

  if at < terms.size { sum_splits(terms[..terms.size - 1], at) }
}

pub proof fn same_sums(a: [Fraction], b: [Fraction]) {
  require a.size == b.size, every i, term in a { term.value().same(b[i].value()) }
  claim exact_sum(a).same(exact_sum(b))

  if a.size > 0 {
    last = a.size - 1
    same_sums(a[..last], b[..last])
  }
}

pub proof fn positive_sum(terms: [Fraction]) {
  require terms.size > 0, every term in terms { term.value().top > 0 }
  claim exact_sum(terms).top > 0

  if terms.size > 1 { positive_sum(terms[..terms.size - 1]) }
}
