fn divided(tops: [Int; 3], bottom: Int) -> List<Int> {
  (a, b, c) = (Integer.from_int(tops[0]), Integer.from_int(tops[1]), Integer.from_int(tops[2]))
  wholes = divide_together([a, b, c], Integer.from_int(bottom))
  wholes.map(whole => whole.to_int() else panic("that's small"))
}

test "numbers that add up when they're rounded one by one are left at that" {
  expect divided([20, -30, 0], 10) == [2, -3, 0]
  expect divided([18, -41, 63], 10) == [2, -4, 6]
  expect divided([75, 0, -75], 10) == [8, 0, -8]
}

test "otherwise the one that was nearest to halfway goes the other way" {
  expect divided([130, 245, 325], 100) == [1, 3, 3]
  expect divided([170, 275, 355], 100) == [2, 3, 3]
  expect divided([-155, 230, 325], 100) == [-1, 2, 3]
}

test "a tie goes away from zero, for both numbers if it can" {
  expect divided([-16, 4, 2], 10) == [-2, 1, 0]
  expect divided([-2, -2, 1], 3) == [-1, -1, 1]
}

test "if only one can go away from zero, it's the larger, or else the first" {
  expect divided([5, 0, 15], 10) == [0, 0, 2]
  expect divided([15, 0, 15], 10) == [2, 0, 1]
  expect divided([1, 1, 1], 3) == [1, 0, 0]
  expect divided([-2, -2, -2], 3) == [-1, -1, 0]
}

test "turning the signs only turns the answer's" {
  bottom = each(1..=6)
  for a in -9..=9 {
    for b in -9..=9 {
      for sum in -2..=2 {
        c = sum * bottom - a - b
        wholes = divided([a, b, c], bottom)
        expect wholes.sum() == sum
        expect divided([-a, -b, -c], bottom) == wholes.map(whole => -whole)
      }
    }
  }
}
