// Times breakdowns of many groups.
import percentages { Breakdown, Group, Share }
import random
import ./timing/checks { finishes, keeps_pace, time_of }
import ./timing/inputs { Limits, random_int }

fn random_share(edit rng: random.Rng, members: Limits) -> Share {
  whole = random_int(edit rng, members)
  Share(rng.below(whole + 1), whole)
}

fn random_groups(edit rng: random.Rng, count: Size, members: Limits) -> List<Group> {
  List.filled_by(count, i => Group {
    name: "{i}",
    before: random_share(edit rng, members),
    after: random_share(edit rng, members),
  })
}

// Groups of one size have short totals. Unequal ones have long totals, but shouldn't cost much
// more.
fn check_unequal_groups(edit rng: random.Rng) {
  equal = random_groups(edit rng, 25_000, (1_000_000, 1_000_000))
  yardstick = time_of(() => Breakdown(equal))
  for largest in [1_000, 100_000, 1_000_000] {
    groups = random_groups(edit rng, 25_000, (1, largest))
    keeps_pace("a breakdown of groups of up to {largest}", yardstick, () => Breakdown(groups))
  }
}

fn check_adding_up(groups: [Group]) {
  finishes("a breakdown of {groups.size} groups", () => {
    breakdown = Breakdown(groups)
    breakdown.within.plus(breakdown.mix) == breakdown.movement()
  })
}

fn main() {
  var rng = random.new(1)
  check_unequal_groups(edit rng)
  check_adding_up(random_groups(edit rng, 10_000, (1, 1_000_000)))
}
