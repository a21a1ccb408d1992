expect Points(5).plus(Points(-7)) == Points(-2)
expect Points(5).minus(Points(-7)) == Points(12)
expect Points(Fraction(1, 3)).negated().amount == Fraction(-1, 3)
expect Points(-7).compare(Points(5)) == -1

expect "{Points(5)}, {Points(0)}, {Points(Fraction(-1, 4))}" == "+5.0 pp, 0.0 pp, -0.3 pp"
expect Points(Fraction(2, 3)).format(2, :floor) == "+0.66 pp"

test "points compare as their amounts do" {
  (a, b) = (each(-7, 0, 5), each(-7, 0, 5))
  expect Points(a).compare(Points(b)) == (a - b).sign()
  expect (Points(a) == Points(b)) == (a == b)
}
