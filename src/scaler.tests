// A fraction of several words, whose terms share no factor with those of most others.
fn long(seed: Int, length: Int) -> Fraction {
  var product = Fraction(1, 1)
  for i in 0..length {
    product = product.times(Fraction(1_000_003 + seed + i, 999_983))
  }

  product.plus(Fraction(1, 1))
}

type Move = grow(i8) | deposit(i8) | jump(u8) | turn | empty

fn Move.after(self, level: Fraction) -> Fraction {
  match self {
    :grow(permille) => level.times(Fraction(1_000 + permille, 1_000))
    :deposit(amount) => level.plus(Fraction.from_int(amount))
    :jump(seed) => long(seed, 20)
    :turn => level.negated()
    :empty => Fraction(0, 1)
  }
}

test "each answer is the level times the factor, in lowest terms" (moves: [Move]) {
  factor = each(Fraction(1, 10), Fraction(0, 1), long(0, 20), long(1, 60).negated())
  var scaler = Scaler(factor), level = long(0, 20)
  for move in moves {
    level = move.after(level)
    expect scaler.scale(level).terms() == level.times(factor).terms()
  }
}

// How many of 300 levels are found by a step, when the factor is as long as they are.
fn steps_taken(deposit_gap: Int) -> Int {
  var scaler = Scaler(long(1, 100)), level = long(200, 100), steps = 0
  for day in 1..=300 {
    level = level.times(Fraction(101, 100))
    if day % deposit_gap == 0 { level = level.plus(Fraction(10, 1)) }
    if scaler.work_saved >= 0.0 { steps += 1 }
    _ = scaler.scale(level)
  }

  steps
}

// A wasted step only doubles such a level's time, which is too little for a timing program to see.
test "steps are taken if most are short, and seldom if all are long" {
  expect steps_taken(deposit_gap: 10) >= 290
  expect steps_taken(deposit_gap: 1) <= 45
}
