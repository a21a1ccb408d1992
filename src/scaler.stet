// Multiplies a run of numbers by one factor, in whichever of two ways is proving quicker. They're a
// series' levels when it's rebased or spliced, and their reciprocals for `changes_to`.
//
// A product is slow to cancel if the number and the factor are both long. In a series that's built
// from changes, the step from one number to the next is short, so it's far quicker to take the same
// step from the last answer. But a deposit makes a step as long as its numbers, and that only shows
// once it's been worked out. So steps are taken for as long as they've saved work overall.
import ./fraction { Fraction }
import ./rational { same_is_transitive, same_product }

// While steps have lost work, this much is spent on trying them again, for each unit of other work.
const retry_share = 0.125

// It last took the number `from` to `to`.
pub type Scaler { pub readonly factor: Fraction, from: Fraction, to: Fraction, work_saved: F64 }
  claim @from.value().top > 0 and is_scaled(@to, @from, @factor)

pub fn Scaler.new(factor: Fraction) -> Scaler {
  claim identical(result.factor, factor)

  Scaler { factor, from: Fraction.from_int(1), to: factor, work_saved: 0.0 }
}

pub fn Scaler.scale(edit self, number: Fraction) -> Fraction {
  claim is_scaled(result, number, @factor) and identical(@factor, old @factor)

  moved = if @work_saved >= 0.0 {
    step = number.over(@from)
    stepped = @to.times(step)
    proof a_step_keeps_the_scale(stepped, number, step, @to, @from, @factor)
    @work_saved += work(number, @factor, stepped)
      - work(number, @from, step)
      - work(@to, step, stepped)
    stepped
  } else {
    product = number.times(@factor)
    @work_saved += retry_share * work(number, @factor, product)
    product
  }

  // A step has to start above zero.
  if number.sign() > 0 { (@from, @to) = (number, moved) }
  if number.sign() < 0 { (@from, @to) = (number.negated(), moved.negated()) }
  moved
}

// Estimates what it cost to multiply or divide two fractions. It's cheap if either one is short, or
// if so much cancels that the answer is.
fn work(a: Fraction, b: Fraction, answer: Fraction) -> F64 {
  (x, y, z) = (a.length(), b.length(), answer.length())
  F64(min(x, min(y, z))) * F64(max(x, max(y, z)))
}

pub spec fn is_scaled(moved: Fraction, number: Fraction, factor: Fraction) -> Bool {
  moved.value().same(number.value().times(factor.value()))
}

proof fn a_step_keeps_the_scale(
  moved: Fraction,
  number: Fraction,
  step: Fraction,
  to: Fraction,
  from: Fraction,
  factor: Fraction,
) {
  spec exact_to = from.value().times(factor.value())
  spec exact_step = number.value().over(from.value())

  require is_scaled(to, from, factor), step.value().same(exact_step)
  require moved.value().same(to.value().times(step.value()))

  claim is_scaled(moved, number, factor)

  same_product(moved.value(), to.value(), step.value(), exact_to, exact_step)
  same_is_transitive(
    moved.value(),
    exact_to.times(exact_step),
    number.value().times(factor.value()),
  )
}
