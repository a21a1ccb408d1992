// Amounts that were all moved by one long change have nearly the same long denominator. Canceling
// each of their subtotals would take a slow gcd, and seldom shorten it. So a run of such neighbors
// is added over its common denominator, and canceled once.
part of fraction

// A gcd is quick if either of its numbers has no more than this many words.
const short_words = 8

// Returns a list with the same sum, in which each run is one term.
fn with_runs_added(terms: [Fraction]) -> List<Fraction> {
  claim exact_sum(result).same(exact_sum(terms))

  // This brings together the terms that one change moved. Short ones keep their order, in which
  // neighbors may cancel.
  sorted = terms.sorted_by(term => max(words(term.denominator), short_words))
  runs = runs_of(sorted)

  // The prover can't follow this as a `map`.
  var totals = List<Fraction>()
  for run in runs { totals.push(run.canceled()) }

  // Neither sorting, joining nor canceling alters the sum.
  proof a_sum_has_no_order(sorted, terms)
  proof canceling_keeps_the_sum(totals, runs)
  proof same_is_transitive(exact_sum(totals), sum_of(runs), exact_sum(terms))
  totals
}

// What some neighboring terms add up to. It isn't a Fraction, since it needn't be in lowest terms.
type Run { top: Integer, bottom: Integer, is_canceled: Bool }
  claim @bottom.value() > 0

fn Run.of(term: Fraction) -> Run {
  Run { top: term.numerator, bottom: term.denominator, is_canceled: true }
}

fn Run.canceled(self) -> Fraction {
  claim result.value().same(@value())

  if not @is_canceled { return reduced(@top, @bottom) }
  Fraction { numerator: @top, denominator: @bottom }
}

// Returns none if the denominators are long and have little in common.
fn Run.joined(self, next: Run) -> Run? {
  claim if result is some(both) { both.value().same(@value().plus(next.value())) }

  (mine, theirs, common) = cancel(@bottom, next.bottom)
  if min(words(mine), words(theirs)) > max(words(common), short_words) { return none }

  top = @top.mul(theirs).add(next.top.mul(mine))
  if not is_worth_canceling_now(words(common), words(mine) + words(theirs)) {
    return Run { top, bottom: @bottom.mul(theirs), is_canceled: false }
  }

  // As in `plus`, this leaves the total in lowest terms if both runs were.
  (smaller_top, rest, _) = cancel(top, common)
  is_canceled = @is_canceled and next.is_canceled
  Run { top: smaller_top, bottom: mine.mul(theirs).mul(rest), is_canceled }
}

// Canceling now takes a gcd with just the words that two denominators share, and canceling later
// takes one with all of them. Shared words that are a third of the others are a quarter of the
// whole, so their gcd costs about a sixteenth as much, which is little enough to pay at each join.
fn is_worth_canceling_now(shared_words: Int, other_words: Int) -> Bool {
  shared_words <= max(other_words / 3, short_words)
}

fn runs_of(terms: [Fraction]) -> List<Run> {
  claim sum_of(result).same(exact_sum(terms))
  decreases terms.size

  if terms.size <= 1 { return terms.map(term => Run.of(term)) }

  half = terms.size / 2
  (early, late) = (runs_of(terms[..half]), runs_of(terms[half..]))
  spec halves = (sum_of(early), sum_of(late))
  if early is [first] and late is [second] and first.joined(second) is some(both) {
    proof halves_make_the_sum(terms, half, halves.0, halves.1, both.value())
    return [both]
  }

  proof runs_split(early + late, early.size)
  proof halves_make_the_sum(terms, half, halves.0, halves.1, sum_of(early + late))
  early + late
}

spec fn Run.value(self) -> Rational { Rational { top: @top.value(), bottom: @bottom.value() } }

spec fn sum_of(runs: [Run]) -> Rational {
  claim result.bottom > 0

  last = runs.last() else return exact(0)
  sum_of(runs[..runs.size - 1]).plus(last.value())
}

proof fn runs_split(runs: [Run], at: Int) {
  require 0 <= at <= runs.size
  claim sum_of(runs) == sum_of(runs[..at]).plus(sum_of(runs[at..]))

  if at < runs.size { runs_split(runs[..runs.size - 1], at) }
}

proof fn canceling_keeps_the_sum(totals: [Fraction], runs: [Run]) {
  require totals.size == runs.size, every i, total in totals { total.value().same(runs[i].value()) }
  claim exact_sum(totals).same(sum_of(runs))

  if runs.size > 0 {
    canceling_keeps_the_sum(totals[..runs.size - 1], runs[..runs.size - 1])
  }
}

proof fn a_sum_has_no_order(a: [Fraction], b: [Fraction]) {
  require is_permutation(a, b)
  claim exact_sum(a) == exact_sum(b)
  decreases a.size

  if a.last() is some(last) and b.find_where(term => identical(term, last)) is some(at) {
    (early, late) = (b[..at], b[at + 1..])
    a_sum_has_no_order(a[..a.size - 1], early + late)
    sum_splits(early + late, at)
    sum_splits(b, at + 1)
    prove exact_sum(b[..at + 1]) == exact_sum(early).plus(last.value())
  }
}
