// Shares, which keep their counts so that they can be pooled.
import ./change { BaseError, Change }
import ./fraction { Fraction }
import ./points { Points }
import ./rational { Rational, same_difference, same_quotient }

// Why some counts aren't a share.
pub type CountError = negative_count | part_exceeds_whole | empty_whole | too_many

CountError is Shown {
  fn text(self) -> Text {
    match self {
      :negative_count => "a share's counts can't be negative"
      :part_exceeds_whole => "a share's part can't be larger than its whole"
      :empty_whole => "there's no share of nothing, so the whole has to be at least 1"
      :too_many => "the pooled whole would be more than {Int.max_value()}"
    }
  }
}

// A part of a whole, such as 30 orders from 200 visits.
pub type Share { pub readonly part: Int, pub readonly whole: Int }
  claim 0 <= @part <= @whole and @whole > 0

// `==` compares the counts, since 1 of 2 and 50 of 100 pool differently.
Share is Equal

pub Share is Shown {
  fn text(self) -> Text { "{@format(1)} ({@part} of {@whole})" }
}

pub fn Share.new(part: Int, whole: Int) -> Share fails CountError {
  claim succeeds == (0 <= part <= whole and whole > 0)
  claim if succeeds { result.part == part and result.whole == whole }
  claim if fails reason {
    match reason {
      :negative_count => part < 0 or whole < 0
      :part_exceeds_whole => part > whole
      :empty_whole => whole == 0
      :too_many => false
    }
  }

  if part < 0 or whole < 0 { fail :negative_count }
  if part > whole { fail :part_exceeds_whole }
  if whole == 0 { fail :empty_whole }
  Share { part, whole }
}

// Returns the share of everyone counted together. The groups shouldn't overlap, or those in both
// are counted twice.
pub fn Share.pool(shares: [Share]) -> Share fails CountError {
  spec everyone = shares.sum(share => share.whole)

  claim if shares.is_empty() {
    fails :empty_whole
  } else if everyone > Int.max_value() {
    fails :too_many
  } else {
    succeeds and result.part == shares.sum(share => share.part) and result.whole == everyone
  }

  var part = 0, whole = 0
  for share in shares {
    whole = whole.checked_add(share.whole) else fail :too_many
    part += share.part
  }

  Share(part, whole)
}

// Returns the rest of the whole, so 30 of 200 gives 170 of 200.
pub fn Share.complement(self) -> Share {
  claim result.whole == @whole and result.part + @part == @whole

  Share { part: @whole - @part, whole: @whole }
}

// Returns the movement in percentage points, so from 10% to 15% is +5 pp.
pub fn Share.points_to(self, after: Share) -> Points {
  claim result.amount.value().same(after.exact_percent().minus(@exact_percent()))

  (from, to) = (@percent(), after.percent())
  movement = to.minus(from)
  proof same_difference(
    movement.value(),
    to.value(),
    from.value(),
    after.exact_percent(),
    @exact_percent(),
  )
  Points(movement)
}

// Returns the relative change in the percentage, so from 10% to 15% is +50%.
pub fn Share.change_to(self, after: Share) -> Change fails BaseError {
  claim if @part == 0 {
    fails :zero_base
  } else {
    succeeds and result.factor.value().same(after.exact_percent().over(@exact_percent()))
  }

  (from, to) = (@percent(), after.percent())
  change = Change.between(from, to)
  proof same_quotient(
    change.factor.value(),
    to.value(),
    from.value(),
    after.exact_percent(),
    @exact_percent(),
  )
  change
}

// Returns the exact percentage, from 0 to 100.
pub fn Share.percent(self) -> Fraction {
  claim result.value().same(@exact_percent())

  Fraction(@part, @whole).times(Fraction.from_int(100))
}

pub spec fn Share.exact_percent(self) -> Rational { Rational { top: 100 * @part, bottom: @whole } }

// Returns -1, 0 or 1, as this share's percentage is below, equal to or above the other's.
pub fn Share.compare(self, other: Share) -> Int {
  claim result == @exact_percent().order(other.exact_percent())

  @percent().compare(other.percent())
}

// Writes the percentage with `places` decimals, as in "15.0%".
pub fn Share.format(self, places: Size, rounding: Round = :half_up) -> Text {
  "{@percent().to_fixed(places, rounding)}%"
}
