// Amounts that were all moved by one long change have nearly the same long denominator. Canceling
// each of their subtotals would take a slow gcd, and seldom shorten it. So a run of such neighbors
// is added over its common denominator, and canceled once.
part of fraction

// A gcd is quick if either of its numbers has no more than this many words.
const short_words = 8

fn words(n: Integer) -> Int { n.magnitude.limbs.size }

// Returns a list with the same sum, in which each run is one term.
fn with_runs_added(terms: [Fraction]) -> List<Fraction> {
  claim exact_sum(result).same(exact_sum(terms))

  // This brings together the terms that one change moved. Short ones keep their order, in which
  // neighbors may cancel.
  sorted = terms.sorted_by(term => max(words(term.denominator), short_words))
  runs = runs_of(sorted)
  totals = runs.map(run => run.canceled())

  // Neither sorting, joining nor canceling alters the sum.
  proof a_sum_has_no_order(sorted, terms)
  proof same_sums(totals, totals_of(runs))
  proof same_is_transitive(exact_sum(totals), exact_sum(totals_of(runs)), exact_sum(terms))
  totals
}

// What some neighboring terms add up to.
type Run { total: Fraction, is_canceled: Bool }

fn Run.canceled(self) -> Fraction {
  claim result.value().same(@total.value())

  if @is_canceled { @total } else { reduced(@total.numerator, @total.denominator) }
}

// Returns none if the denominators are long and have little in common.
fn Run.joined(self, next: Run) -> Run? {
  claim if result is some(both) {
    both.total.value().same(@total.value().plus(next.total.value()))
  }

  (a, b) = (@total, next.total)
  (mine, theirs, common) = cancel(a.denominator, b.denominator)
  if min(words(mine), words(theirs)) > max(words(common), short_words) { return none }

  // `plus` only has to cancel what they share, so it's the quicker way if that's a small part.
  if words(common) <= max((words(mine) + words(theirs)) / 3, short_words) {
    return Run { total: a.plus(b), is_canceled: @is_canceled and next.is_canceled }
  }

  numerator = a.numerator.mul(theirs).add(b.numerator.mul(mine))
  Run { total: Fraction { numerator, denominator: a.denominator.mul(theirs) }, is_canceled: false }
}

fn runs_of(terms: [Fraction]) -> List<Run> {
  claim exact_sum(totals_of(result)).same(exact_sum(terms))
  decreases terms.size

  if terms.size <= 1 {
    return terms.map(term => Run { total: term, is_canceled: true })
  }

  half = terms.size / 2
  (early, late) = (runs_of(terms[..half]), runs_of(terms[half..]))
  spec halves = (exact_sum(totals_of(early)), exact_sum(totals_of(late)))
  if early is [first] and late is [second] and first.joined(second) is some(both) {
    proof halves_make_the_sum(terms, half, halves.0, halves.1, both.total.value())
    return [both]
  }

  proof sum_splits(totals_of(early) + totals_of(late), early.size)
  proof halves_make_the_sum(terms, half, halves.0, halves.1, exact_sum(totals_of(early + late)))
  early + late
}

spec fn totals_of(runs: [Run]) -> [Fraction] { runs.map(run => run.total) }

proof fn a_sum_has_no_order(a: [Fraction], b: [Fraction]) {
  require is_permutation(a, b)
  claim exact_sum(a) == exact_sum(b)
  decreases a.size

  if a.last() is some(last) and b.find_where(term => identical(term, last)) is some(at) {
    (early, late) = (b[..at], b[at + 1..])
    a_sum_has_no_order(a[..a.size - 1], early + late)
    sum_splits(early + late, at)
    sum_splits(b, at + 1)
    prove exact_sum(b[..at + 1]) == exact_sum(early).plus(last.value())
  }
}
