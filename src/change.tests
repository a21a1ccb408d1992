type Usd = Decimal(2)

expect Change.between(80, 100) == Change.from_percent(25)
expect Change.between(Usd(19.99), Usd(19.99)) == Change.unchanged()
expect Change.between(3, 4).percent() == Fraction(100, 3)
expect Change.from_percent(Usd(12.5)).apply(80) == Fraction(90, 1)
expect Change.from_percent(-20).compare(Change.from_percent(5)) == -1

expect "{Change.between(3, 4)} {Change.between(4, 3)} {Change.unchanged()}" == "+33.3% -25.0% 0.0%"
expect Change.between(3, 5).format(2, :down) == "+66.66%"

test "a change prints to the nearest digit, with ties away from zero" {
  (percent, digits) = each((Usd(0.24), "0.2%"), (Usd(0.25), "0.3%"), (Usd(0.35), "0.4%"))
  (rise, fall) = (Change.from_percent(percent), Change.from_percent(-percent))
  expect rise.format(1) == "+{digits}" and "{rise}" == "+{digits}"
  expect fall.format(1) == "-{digits}" and "{fall}" == "-{digits}"
}

test "a change prints with the places and rounding asked for" (
  hundredths: Int,
  places: u8,
  rounding: Round,
) {
  percent = Fraction(hundredths, 100)
  digits = percent.to_signed_fixed(places % 4, rounding)
  expect Change.from_percent(percent).format(places % 4, rounding) == "{digits}%"
}

test "changes compare as their percentages do" {
  (a, b) = (each(-150, -100, -20, 0, 5), each(-150, -100, -20, 0, 5))
  expect Change.from_percent(a).compare(Change.from_percent(b)) == (a - b).sign()
  expect (Change.from_percent(a) == Change.from_percent(b)) == (a == b)
}

test "a change may end at or below zero" {
  expect Change.between(100, 0) == Change.from_percent(-100)
  expect Change.between(100, -50) == Change.from_percent(-150)
}

test "a zero or negative base is refused with its reason" {
  after = each(-10, 0, 10)
  expect Change.between(0, after) fails :zero_base
  expect Change.between(Usd(-0.01), after) fails :negative_base
  expect Change.from_percent(after).apply(0) fails :zero_base
  expect Change.from_percent(after).apply(-10) fails :negative_base
}

expect "{BaseError.zero_base}".contains("from zero")
expect "{BaseError.negative_base}".contains("from a negative amount")

test "the change between two amounts takes one to the other" (before: Int, after: Int) {
  if before <= 0 {
    expect Change.between(before, after) fails
  } else {
    change = Change.between(before, after)
    expect change.apply(before) == Fraction.from_int(after)
    expect Change.from_percent(change.percent()) == change
  }
}

expect Change.from_percent(10).then(Change.from_percent(10)) == Change.from_percent(21)
expect Change.from_percent(50).then(Change.from_percent(-50)) == Change.from_percent(-25)
expect Change.from_percent(25).reversed() == Change.from_percent(-20)
expect Change.chain([]) == Change.unchanged()

test "nothing follows a change that ends at or below zero" {
  (fall, reason) = each((-100, BaseError.zero_base), (-150, BaseError.negative_base))
  change = Change.from_percent(fall)
  expect change.reversed() fails e and e == reason
  expect change.then(change) fails e and e == reason
  expect Change.chain([Change.from_percent(5), change, Change.unchanged()]) fails e and e == reason
  expect Change.chain([Change.unchanged(), change]) == change
}

test "a chain is refused for the first change that leaves no base" {
  (to_zero, below_zero) = (Change.from_percent(-100), Change.from_percent(-150))
  expect Change.chain([to_zero, below_zero, Change.unchanged()]) fails :zero_base
  expect Change.chain([below_zero, to_zero, Change.unchanged()]) fails :negative_base

  // Two negative factors would multiply to a positive one.
  expect Change.chain([below_zero, below_zero, Change.unchanged()]) fails :negative_base
}

type Positive = Int where it > 0

test "a chain is the change from first to last" (first: Positive, middle: [Positive], last: Int) {
  var steps = List<Change>(), previous: Int = first
  for amount in middle {
    steps.push(Change.between(previous, amount))
    previous = amount
  }

  steps.push(Change.between(previous, last))
  expect Change.chain(steps) == Change.between(first, last)
}

test "a long chain is undone exactly" {
  growth = Change.chain(List.filled(500, Change.from_percent(Usd(0.37))))
  expect growth.format(4) == "+533.8144%"
  expect growth.then(growth.reversed()) == Change.unchanged()
}
