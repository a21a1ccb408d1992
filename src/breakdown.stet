// Splits a movement in an overall share into change within its groups and change in their mix, by
// Kitagawa's method (1955).
part proofs/breakdown

import ./fraction { Fraction, exact_sum, sum_by_halves }
import ./means { mean, mean_times_shift, midpoint, product_rule }
import ./points { Points }
import ./rational {
  Rational, exact, same_difference, same_is_transitive, same_mean, same_product, same_sum,
}
import ./share { CountError, Share }

// A group's share in two periods. It's none for a period in which the group had no members.
pub data Group { name: Text, before: Share?, after: Share? }

// What one group added to the overall movement. `within` comes from its own percentage moving.
// `mix` is positive if it gained weight while above the overall share, or lost weight while below.
pub data Driver { name: Text, within: Points, mix: Points }

pub type Breakdown {
  // The overall shares, with all of the groups pooled.
  pub readonly before: Share,
  pub readonly after: Share,
  // The totals of the drivers' effects.
  pub readonly within: Points,
  pub readonly mix: Points,
  // One for each group, in the order that they were given.
  pub readonly drivers: List<Driver>,
}
  // The two effects add up exactly to the overall movement.
  claim total(@within, @mix).same(@after.exact_percent().minus(@before.exact_percent()))
  // And each is exactly the total of the drivers' effects.
  claim @within.amount.value().same(total_within(@drivers))
  claim @mix.amount.value().same(total_mix(@drivers))

pub spec fn total(within: Points, mix: Points) -> Rational {
  within.amount.value().plus(mix.amount.value())
}

pub spec fn total_within(drivers: [Driver]) -> Rational {
  exact_sum(drivers.map(driver => driver.within.amount))
}

pub spec fn total_mix(drivers: [Driver]) -> Rational {
  exact_sum(drivers.map(driver => driver.mix.amount))
}

Breakdown is Equal

// Fails if either period has no members at all, or too many to count.
pub fn Breakdown.new(groups: [Group]) -> Breakdown fails CountError {
  spec all = tally(groups)

  claim succeeds
    == (0 < all.whole_before <= Int.max_value() and 0 < all.whole_after <= Int.max_value())
  claim if fails reason {
    match reason {
      :empty_whole => all.whole_before == 0 or all.whole_after == 0
      :too_many => max(all.whole_before, all.whole_after) > Int.max_value()
      :negative_count | :part_exceeds_whole => false
    }
  }

  claim if succeeds {
    result.before.part == all.part_before and result.before.whole == all.whole_before
  }

  claim if succeeds {
    result.after.part == all.part_after and result.after.whole == all.whole_after
  }

  claim if succeeds {
    result.drivers.size == groups.size and every i, group in groups {
      result.drivers[i].describes(group, result.before, result.after)
    }
  }

  proof pooling_is_tallying(groups)
  before = Share.pool(groups.filter_map(group => group.before))
  after = Share.pool(groups.filter_map(group => group.after))
  overall = Overall(before, after)

  var drivers = List<Driver>()
  for at, group in groups {
    invariant all_effects(drivers).same(overall.change_in_pull(tally(groups[..at])))
    invariant drivers.size == at
    invariant every i in 0..at { drivers[i].describes(groups[i], before, after) }

    driver = overall.driver(group)
    proof changes_in_pull_add(overall, groups, at, drivers, driver)
    drivers.push(driver)
  }

  // Groups' sizes tend to share their factors, which keeps these totals short enough for halves.
  within = Points(sum_by_halves(drivers.map(driver => driver.within.amount)))
  mix = Points(sum_by_halves(drivers.map(driver => driver.mix.amount)))
  proof all_effects_make_the_movement(overall, all, drivers, within, mix)
  Breakdown { before, after, within, mix, drivers }
}

// Returns how far the overall share moved.
pub fn Breakdown.movement(self) -> Points { @before.points_to(@after) }

// What each group is measured against. Taking `baseline` from a group's percentage leaves the total
// mix effect as it is, since the shifts in weight add up to zero. Without it, even the worst group
// would get credit for growing.
type Overall { before: Share, after: Share, baseline: Fraction }
  claim @baseline.value().same(@before.exact_percent().mean(@after.exact_percent()))

fn Overall.new(before: Share, after: Share) -> Overall {
  (from, to) = (before.percent(), after.percent())
  baseline = midpoint(from, to)
  proof same_mean(
    baseline.value(),
    from.value(),
    to.value(),
    before.exact_percent(),
    after.exact_percent(),
  )
  Overall { before, after, baseline }
}

fn Overall.driver(self, group: Group) -> Driver {
  claim total(result.within, result.mix).same(@change_in_pull(group.tally()))
  claim result.describes(group, @before, @after)

  // A group that's in only one period has no movement of its own, so all of its effect is mix.
  first = group.before
    else group.after
    else return Driver { name: group.name, within: Points(0), mix: Points(0) }
  last = group.after else first

  before = standing(first, group.before?.whole else 0, @before.whole, @baseline)
  after = standing(last, group.after?.whole else 0, @after.whole, @baseline)
  within = Points(mean_times_shift(before.weight, after.weight, before.lead, after.lead))
  mix = Points(mean_times_shift(before.lead, after.lead, before.weight, after.weight))

  proof effects_make_the_change_in_pull(self, group.tally(), before, after, within, mix)
  proof effects_follow_the_formulas(self, group, first, last, before, after, within, mix)
  Driver { name: group.name, within, mix }
}

// A group in one period: its proportion of all members, and its points above the baseline.
type Standing { weight: Fraction, lead: Fraction }

fn standing(share: Share, members: Int, everyone: Int, baseline: Fraction) -> Standing {
  proved require everyone > 0 and (members == 0 or members == share.whole)
  claim result.pull()
    .same(pull_of(if members == 0 { 0 } else { share.part }, members, everyone, baseline))
  claim result.stands_for(share, members, everyone, baseline)

  percent = share.percent()
  found = Standing { weight: Fraction(members, everyone), lead: percent.minus(baseline) }
  proof pull_is_linear(found, percent.value(), share, members, everyone, baseline)
  proof same_difference(
    found.lead.value(),
    percent.value(),
    baseline.value(),
    share.exact_percent(),
    baseline.value(),
  )
  found
}

// README.md's formulas for a group's two effects, given the overall shares.
pub spec fn Driver.describes(self, group: Group, before: Share, after: Share) -> Bool {
  old_weight = Rational { top: group.before?.whole else 0, bottom: before.whole }
  new_weight = Rational { top: group.after?.whole else 0, bottom: after.whole }
  old_percent = (group.before else group.after)?.exact_percent() else exact(0)
  new_percent = (group.after else group.before)?.exact_percent() else exact(0)
  overall = before.exact_percent().mean(after.exact_percent())

  within = old_weight.mean(new_weight).times(new_percent.minus(old_percent))
  mix = old_percent.mean(new_percent).minus(overall).times(new_weight.minus(old_weight))
  @name == group.name and @within.amount.value().same(within) and @mix.amount.value().same(mix)
}

// The counts of some groups, added up for the claims above.
pub spec data Tally { part_before: Int, whole_before: Int, part_after: Int, whole_after: Int }

pub spec fn tally(groups: [Group]) -> Tally {
  Tally {
    part_before: groups.sum(group => group.before?.part else 0),
    whole_before: groups.sum(group => group.before?.whole else 0),
    part_after: groups.sum(group => group.after?.part else 0),
    whole_after: groups.sum(group => group.after?.whole else 0),
  }
}
