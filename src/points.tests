expect Points(5).plus(Points(-7)) == Points(-2)
expect Points(5).minus(Points(-7)) == Points(12)
expect Points(Fraction(1, 3)).negated().amount == Fraction(-1, 3)
expect Points(-7).compare(Points(5)) == -1

expect "{Points(5)}, {Points(0)}, {Points(Fraction(-1, 4))}" == "+5.0 pp, 0.0 pp, -0.3 pp"
expect Points(Fraction(2, 3)).format(2, :floor) == "+0.66 pp"

test "points print to the nearest digit, with ties away from zero" {
  (hundredths, digits) = each((24, "0.2 pp"), (25, "0.3 pp"), (35, "0.4 pp"))
  (rise, fall) = (Points(Fraction(hundredths, 100)), Points(Fraction(-hundredths, 100)))
  expect rise.format(1) == "+{digits}" and "{rise}" == "+{digits}"
  expect fall.format(1) == "-{digits}" and "{fall}" == "-{digits}"
}

test "points print with the places and rounding asked for" (
  hundredths: Int,
  places: u8,
  rounding: Round,
) {
  amount = Fraction(hundredths, 100)
  digits = amount.to_signed_fixed(places % 4, rounding)
  expect Points(amount).format(places % 4, rounding) == "{digits} pp"
}

test "points compare as their amounts do" {
  (a, b) = (each(-7, 0, 5), each(-7, 0, 5))
  expect Points(a).compare(Points(b)) == (a - b).sign()
  expect (Points(a) == Points(b)) == (a == b)
}
