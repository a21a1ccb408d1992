// Times long chains of changes.
import percentages { Change }
import random
import ./timing/checks { finishes, keeps_pace, time_of }
import ./timing/inputs { random_float_changes, random_two_decimal_changes }

// Two long changes have to be multiplied in the end, and the rest of a chain should add little.
fn check_chain(kind: Str, changes: [Change]) {
  half = changes.size / 2
  (early, late) = (Change.chain(changes[..half]), Change.chain(changes[half..]))
  joining = time_of(() => early.then(late))
  keeps_pace("a chain of {kind} changes", joining, () => Change.chain(changes))
}

fn check_reversing(changes: [Change]) {
  finishes("{changes.size} changes and their reverse", () => {
    total = Change.chain(changes)
    total.then(total.reversed()) == Change.unchanged()
  })
}

fn main() {
  var rng = random.new(1)
  check_chain("two-decimal", random_two_decimal_changes(edit rng, 30_000))
  check_chain("float", random_float_changes(edit rng, 5_000))
  check_reversing(random_two_decimal_changes(edit rng, 10_000))
}
