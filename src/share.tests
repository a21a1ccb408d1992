expect "{Share(30, 200)}" == "15.0% (30 of 200)"
expect Share(2, 3).format(0, :down) == "66%"
expect Share(1, 3).percent() == Fraction(100, 3)
expect Share(30, 200).complement() == Share(170, 200)
expect Share(1, 2) != Share(50, 100) and Share(1, 2).compare(Share(50, 100)) == 0
expect Share(1, 3).compare(Share(1, 2)) == -1

test "a share prints to the nearest digit, with ties away from zero" {
  (part, text) = each((24, "0.2%"), (25, "0.3%"), (35, "0.4%"), (9_995, "100.0%"))
  share = Share(part, 10_000)
  expect share.format(1) == text and "{share}" == "{text} ({part} of 10000)"
}

test "a share just short of the whole prints as 100%, unless it's rounded down" {
  uptime = Share(99_999, 100_000)
  expect uptime.format(1) == "100.0%"
  expect uptime.format(1, :down) == "99.9%"
}

test "a share prints with the places and rounding asked for" (
  share: Share,
  places: u8,
  rounding: Round,
) {
  expect share.format(places % 4, rounding) == "{share.percent().to_fixed(places % 4, rounding)}%"
}

test "shares compare by percentage, and are equal by their counts" {
  (a, b) = (Share(each(0..=2), each(2, 4)), Share(each(0..=2), each(2, 4)))
  expect a.compare(b) == (a.part * b.whole - b.part * a.whole).sign()
  expect (a == b) == (a.part == b.part and a.whole == b.whole)
}

test "impossible counts are refused with their reason" {
  expect Share(-1, 5) fails :negative_count
  expect Share(0, -5) fails :negative_count
  expect Share(6, 5) fails :part_exceeds_whole
  expect Share(1, 0) fails :part_exceeds_whole
  expect Share(0, 0) fails :empty_whole
  expect Share.pool([]) fails :empty_whole
}

expect "{CountError.negative_count}" == "a share's counts can't be negative"
expect "{CountError.part_exceeds_whole}" == "a share's part can't be larger than its whole"
expect "{CountError.empty_whole}".contains("no share of nothing")
expect "{CountError.too_many}".contains("more than 9223372036854775807")

test "pooling adds the counts, and doesn't average the percentages" {
  expect "{Share.pool([Share(1, 2), Share(9, 98)])}" == "10.0% (10 of 100)"
}

test "pooling works up to the largest Int" {
  most = Int.max_value()
  expect Share.pool([Share(most - 1, most - 1), Share(1, 1)]) == Share(most, most)
  expect Share.pool([Share(0, most), Share(0, 1)]) fails :too_many
}

test "a pooled share lies between its groups" (a: Share, b: Share) {
  if a.whole > Int.max_value() - b.whole {
    expect Share.pool([a, b]) fails :too_many
  } else {
    pooled = Share.pool([a, b])
    expect a.compare(pooled) == a.compare(b) and pooled.compare(b) == a.compare(b)
  }
}

test "from 10% to 15% is five points, and a relative rise of half" {
  expect Share(10, 100).points_to(Share(30, 200)) == Points(5)
  expect Share(10, 100).change_to(Share(30, 200)) == Change.from_percent(50)
}

test "a share of 0% moves by points, but has no relative change" {
  expect Share(0, 10).points_to(Share(1, 10)) == Points(10)
  expect Share(0, 10).change_to(Share(each(0, 1), 10)) fails :zero_base
}

test "movements in points add up" (a: Share, b: Share, c: Share) {
  expect a.points_to(b).plus(b.points_to(c)) == a.points_to(c)
  expect a.complement().points_to(b.complement()) == a.points_to(b).negated()
}
