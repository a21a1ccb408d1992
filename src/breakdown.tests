fn effects(breakdown: Breakdown) -> List<Text> {
  breakdown.drivers.map(driver => "{driver.name}: {driver.within}, {driver.mix}")
}

test "every group can improve while the overall share falls" {
  breakdown = Breakdown([
    Group { name: "desktop", before: Share(80, 800), after: Share(44, 400) },
    Group { name: "mobile", before: Share(4, 200), after: Share(18, 600) },
  ])

  expect breakdown.before == Share(84, 1000) and breakdown.after == Share(62, 1000)
  expect breakdown.movement() == Points(Fraction(-22, 10))
  expect breakdown.within == Points(1) and breakdown.mix == Points(Fraction(-32, 10))
  expect effects(breakdown) == ["desktop: +0.6 pp, -1.3 pp", "mobile: +0.4 pp, -1.9 pp"]
}

test "a group that arrives or leaves only changes the mix" {
  breakdown = Breakdown([
    Group { name: "closed", before: Share(10, 100), after: none },
    Group { name: "steady", before: Share(30, 100), after: Share(30, 100) },
    Group { name: "opened", before: none, after: Share(90, 100) },
    Group { name: "planned", before: none, after: none },
  ])

  expect breakdown.within == Points(0) and breakdown.mix == Points(40)
  expect breakdown.drivers.map(driver => driver.mix)
    == [Points(15), Points(0), Points(25), Points(0)]
}

test "each period needs members, and a count that fits" {
  half = Share(1, 2)
  expect Breakdown([]) fails :empty_whole
  expect Breakdown([Group { name: "new", before: none, after: half }]) fails :empty_whole
  expect Breakdown([Group { name: "gone", before: half, after: none }]) fails :empty_whole

  huge = Group { name: "huge", before: half, after: Share(1, Int.max_value()) }
  expect Breakdown([huge]).mix == Points(0)
  expect Breakdown([huge, huge]) fails :too_many
}

test "the totals of many groups are exact, and in lowest terms" {
  breakdown = Breakdown(List.filled_by(200, i => {
    Group { name: "", before: Share(1, i + 1), after: Share(2, i + 3) }
  }))

  expect breakdown.before == Share(200, 20_100) and breakdown.after == Share(400, 20_500)
  expect breakdown.within.format(6) == "+0.912983 pp" and breakdown.mix.format(6) == "+0.043212 pp"
  expect "{breakdown.within.plus(breakdown.mix).amount}" == "7880/8241"

  (top, bottom) = each(breakdown.within, breakdown.mix).amount.terms()
  expect "{top.magnitude.gcd(bottom.magnitude)}" == "1"
}

// How many of a group's members are in its part, and how many aren't. Both may be zero.
data Counts { yes: u32, no: u32 }

fn Counts.size(self) -> Int { Int(@yes) + @no }

fn Counts.share(self) -> Share? {
  if @size() == 0 { none } else { Share(@yes, @size()) }
}

fn break_down(rows: [(Counts, Counts)]) -> Breakdown {
  Breakdown(rows.map(((a, b)) => Group { name: "", before: a.share(), after: b.share() }))
}

fn has_members(rows: [(Counts, Counts)]) -> Bool {
  rows.any(row => row.0.size() > 0) and rows.any(row => row.1.size() > 0)
}

// A model in floats: the overall percentage that one period's rates would give in another's mix.
fn standardized(rates_and_mix: [(Counts, Counts)]) -> F64 {
  var expected = 0.0, everyone = 0.0
  for (rates, mix) in rates_and_mix {
    if mix.size() == 0 { continue }
    known = if rates.size() > 0 { rates } else { mix }
    expected += F64(mix.size()) * F64(known.yes) / F64(known.size())
    everyone += F64(mix.size())
  }

  100.0 * expected / everyone
}

fn is_near(points: Points, expected: F64) -> Bool {
  points.amount.to_float() is some(actual) and (actual - expected).abs() < 1e-9
}

test "each effect is the mean of changing it first and changing it last" (
  rows: [(Counts, Counts)],
) {
  if not has_members(rows) {
    expect break_down(rows) fails :empty_whole
    return
  }

  start = standardized(rows.map(((a, _)) => (a, a)))
  only_rates_moved = standardized(rows.map(((a, b)) => (b, a)))
  only_mix_moved = standardized(rows)
  end = standardized(rows.map(((_, b)) => (b, b)))

  breakdown = break_down(rows)
  expect is_near(breakdown.within, (only_rates_moved - start + end - only_mix_moved) / 2.0)
  expect is_near(breakdown.mix, (only_mix_moved - start + end - only_rates_moved) / 2.0)
  expect breakdown.within.plus(breakdown.mix) == breakdown.movement()
}

test "the drivers add up, and swapping the periods flips them" (rows: [(Counts, Counts)]) {
  if not has_members(rows) { return }
  forward = break_down(rows)
  backward = break_down(rows.map(((a, b)) => (b, a)))

  var within = Points(0), mix = Points(0)
  for i, driver in forward.drivers {
    expect backward.drivers[i].within == driver.within.negated()
    expect backward.drivers[i].mix == driver.mix.negated()
    within = within.plus(driver.within)
    mix = mix.plus(driver.mix)
  }

  expect forward.drivers.size == rows.size and within == forward.within and mix == forward.mix
}

test "groups with the same name stay separate" {
  breakdown = Breakdown([
    Group { name: "shop", before: Share(10, 100), after: Share(20, 100) },
    Group { name: "shop", before: Share(50, 100), after: Share(44, 100) },
  ])

  expect effects(breakdown) == ["shop: +5.0 pp, 0.0 pp", "shop: -3.0 pp, 0.0 pp"]
}

test "growing earns the worst group no credit" {
  breakdown = Breakdown([
    Group { name: "worst", before: Share(10, 100), after: Share(30, 300) },
    Group { name: "best", before: Share(50, 100), after: Share(50, 100) },
  ])

  expect effects(breakdown) == ["worst: 0.0 pp, -3.8 pp", "best: 0.0 pp, -6.3 pp"]
}

test "when every group grows alike, nothing is put down to the mix" (rows: [(Share, Share)]) {
  // Each group doubles in size, and its part goes anywhere in the new whole.
  groups = rows.map(((a, b)) => {
    whole = 1 + a.whole % 1_000
    Group {
      name: "",
      before: Share(a.part % (whole + 1), whole),
      after: Share(b.part % (2 * whole + 1), 2 * whole),
    }
  })

  if groups.is_empty() { return }
  breakdown = Breakdown(groups)
  expect breakdown.drivers.all(driver => driver.mix == Points(0))
  expect breakdown.within == breakdown.movement()
}

test "the order of the groups alters no effect" (rows: [(Counts, Counts)]) {
  if not has_members(rows) { return }
  expect break_down(rows.reversed()).drivers == break_down(rows).drivers.reversed()
}
