// Why the effects add up. A group's pull on the overall share is its weight times its lead. Its two
// effects add up to the change in that pull, and the pull is linear in the group's counts. So the
// effects of all the groups add up to the change in the pull of everyone, which is the movement.
part of breakdown

spec fn Group.tally(self) -> Tally {
  Tally {
    part_before: @before?.part else 0,
    whole_before: @before?.whole else 0,
    part_after: @after?.part else 0,
    whole_after: @after?.whole else 0,
  }
}

spec fn Standing.pull(self) -> Rational { @weight.value().times(@lead.value()) }

spec fn pull_of(part: Int, whole: Int, everyone: Int, baseline: Fraction) -> Rational {
  level = baseline.value()
  Rational { top: 100 * part * level.bottom - whole * level.top, bottom: everyone * level.bottom }
}

spec fn Overall.change_in_pull(self, counts: Tally) -> Rational {
  pull_of(counts.part_after, counts.whole_after, @after.whole, @baseline)
    .minus(pull_of(counts.part_before, counts.whole_before, @before.whole, @baseline))
}

proof fn pooling_is_tallying(groups: [Group]) {
  spec all = tally(groups)

  claim groups.filter_map(group => group.before).sum(share => share.part) == all.part_before
  claim groups.filter_map(group => group.before).sum(share => share.whole) == all.whole_before
  claim groups.filter_map(group => group.after).sum(share => share.part) == all.part_after
  claim groups.filter_map(group => group.after).sum(share => share.whole) == all.whole_after
}

proof fn pull_is_linear(
  found: Standing,
  percent: Rational,
  share: Share,
  members: Int,
  everyone: Int,
  baseline: Fraction,
) {
  spec weight = Rational { top: members, bottom: everyone }
  spec pull = pull_of(if members == 0 { 0 } else { share.part }, members, everyone, baseline)

  require members == 0 or members == share.whole
  require found.weight.value().same(weight), percent.same(share.exact_percent())
  require found.lead.value().same(percent.minus(baseline.value()))

  claim found.pull().same(pull)

  lead = share.exact_percent().minus(baseline.value())
  same_difference(
    found.lead.value(),
    percent,
    baseline.value(),
    share.exact_percent(),
    baseline.value(),
  )
  same_product(found.pull(), found.weight.value(), found.lead.value(), weight, lead)
  same_is_transitive(found.pull(), weight.times(lead), pull)
}

proof fn effects_make_the_change_in_pull(
  overall: Overall,
  counts: Tally,
  before: Standing,
  after: Standing,
  within: Points,
  mix: Points,
) {
  spec exact_within =
    mean(before.weight, after.weight).times(after.lead.value().minus(before.lead.value()))
  spec exact_mix =
    mean(before.lead, after.lead).times(after.weight.value().minus(before.weight.value()))
  spec old_pull =
    pull_of(counts.part_before, counts.whole_before, overall.before.whole, overall.baseline)
  spec new_pull =
    pull_of(counts.part_after, counts.whole_after, overall.after.whole, overall.baseline)

  require within.amount.value().same(exact_within), mix.amount.value().same(exact_mix)
  require before.pull().same(old_pull), after.pull().same(new_pull)

  claim total(within, mix).same(overall.change_in_pull(counts))

  both = total(within, mix)
  same_sum(both, within.amount.value(), mix.amount.value(), exact_within, exact_mix)
  product_rule(before.weight.value(), after.weight.value(), before.lead.value(), after.lead.value())
  same_is_transitive(both, exact_within.plus(exact_mix), after.pull().minus(before.pull()))
  same_difference(both, after.pull(), before.pull(), new_pull, old_pull)
}

spec fn all_effects(drivers: [Driver]) -> Rational {
  total_within(drivers).plus(total_mix(drivers))
}

proof fn one_more_driver(drivers: [Driver], driver: Driver) {
  claim total_within(drivers + [driver]) == total_within(drivers).plus(driver.within.amount.value())
  claim total_mix(drivers + [driver]) == total_mix(drivers).plus(driver.mix.amount.value())
}

proof fn changes_in_pull_add(
  overall: Overall,
  groups: [Group],
  at: Int,
  drivers: [Driver],
  driver: Driver,
) {
  require 0 <= at < groups.size
  require all_effects(drivers).same(overall.change_in_pull(tally(groups[..at])))
  require total(driver.within, driver.mix).same(overall.change_in_pull(groups[at].tally()))
  claim all_effects(drivers + [driver]).same(overall.change_in_pull(tally(groups[..at + 1])))

  both = all_effects(drivers + [driver])
  (earlier, latest) = (all_effects(drivers), total(driver.within, driver.mix))
  (so_far, mine) =
    (overall.change_in_pull(tally(groups[..at])), overall.change_in_pull(groups[at].tally()))
  one_more_driver(drivers, driver)
  prove both == earlier.plus(latest)
  same_sum(both, earlier, latest, so_far, mine)
  change_in_pull_is_linear(
    overall,
    tally(groups[..at]),
    groups[at].tally(),
    tally(groups[..at + 1]),
  )
}

proof fn change_in_pull_is_linear(overall: Overall, a: Tally, b: Tally, sum: Tally) {
  require sum.part_before == a.part_before + b.part_before
  require sum.whole_before == a.whole_before + b.whole_before
  require sum.part_after == a.part_after + b.part_after
  require sum.whole_after == a.whole_after + b.whole_after
  claim overall.change_in_pull(a).plus(overall.change_in_pull(b)).same(overall.change_in_pull(sum))

  // All three have the same denominator. Without this step, the search takes many seconds.
  numerators_add(overall.change_in_pull(a), overall.change_in_pull(b), overall.change_in_pull(sum))
}

proof fn numerators_add(a: Rational, b: Rational, sum: Rational) {
  require sum.bottom > 0, a.bottom == sum.bottom, b.bottom == sum.bottom, a.top + b.top == sum.top
  claim a.plus(b).same(sum)
}

proof fn all_effects_make_the_movement(
  overall: Overall,
  all: Tally,
  drivers: [Driver],
  within: Points,
  mix: Points,
) {
  spec before = Rational { top: 100 * all.part_before, bottom: all.whole_before }
  spec after = Rational { top: 100 * all.part_after, bottom: all.whole_after }

  require all.whole_before == overall.before.whole, all.whole_after == overall.after.whole
  require all_effects(drivers).same(overall.change_in_pull(all))
  require within.amount.value().same(total_within(drivers))
  require mix.amount.value().same(total_mix(drivers))

  claim total(within, mix).same(after.minus(before))

  both = total(within, mix)
  same_sum(
    both,
    within.amount.value(),
    mix.amount.value(),
    total_within(drivers),
    total_mix(drivers),
  )
  same_is_transitive(both, all_effects(drivers), overall.change_in_pull(all))
  prove overall.change_in_pull(all).same(after.minus(before))
}

// Why each group's effects are those of the formulas. A lead is a percentage less the baseline, so
// the baseline drops out of a shift in the lead, and stays in its mean.

spec fn Standing.stands_for(
  self,
  share: Share,
  members: Int,
  everyone: Int,
  baseline: Fraction,
) -> Bool {
  @weight.value().same(Rational { top: members, bottom: everyone })
    and @lead.value().same(share.exact_percent().minus(baseline.value()))
}

proof fn effects_follow_the_formulas(
  overall: Overall,
  group: Group,
  first: Share,
  last: Share,
  before: Standing,
  after: Standing,
  within: Points,
  mix: Points,
) {
  spec (old_members, new_members) = (group.before?.whole else 0, group.after?.whole else 0)
  spec mean_weight = mean(before.weight, after.weight)
  spec mean_lead = mean(before.lead, after.lead)
  spec weight_shift = after.weight.value().minus(before.weight.value())
  spec lead_shift = after.lead.value().minus(before.lead.value())

  require first == (group.before else group.after), last == (group.after else group.before)
  require before.stands_for(first, old_members, overall.before.whole, overall.baseline)
  require after.stands_for(last, new_members, overall.after.whole, overall.baseline)
  require within.amount.value().same(mean_weight.times(lead_shift))
  require mix.amount.value().same(mean_lead.times(weight_shift))

  claim Driver { name: group.name, within, mix }.describes(group, overall.before, overall.after)

  old_weight = Rational { top: old_members, bottom: overall.before.whole }
  new_weight = Rational { top: new_members, bottom: overall.after.whole }
  same_mean(mean_weight, before.weight.value(), after.weight.value(), old_weight, new_weight)
  same_difference(weight_shift, after.weight.value(), before.weight.value(), new_weight, old_weight)

  (from, to, baseline) = (first.exact_percent(), last.exact_percent(), overall.baseline.value())
  middle = overall.before.exact_percent().mean(overall.after.exact_percent())
  baseline_drops_out(before.lead.value(), after.lead.value(), from, to, baseline)
  same_difference(mean_lead, from.mean(to), baseline, from.mean(to), middle)

  same_product(
    within.amount.value(),
    mean_weight,
    lead_shift,
    old_weight.mean(new_weight),
    to.minus(from),
  )

  // The mix effect is the same kind of product, with the weight's and the lead's roles swapped.
  same_product(
    mix.amount.value(),
    mean_lead,
    weight_shift,
    from.mean(to).minus(middle),
    new_weight.minus(old_weight),
  )
}

proof fn baseline_drops_out(
  a: Rational,
  b: Rational,
  from: Rational,
  to: Rational,
  baseline: Rational,
) {
  spec (x, y) = (from.minus(baseline), to.minus(baseline))

  require a.same(x), b.same(y), baseline.bottom > 0

  claim b.minus(a).same(to.minus(from))
  claim a.mean(b).same(from.mean(to).minus(baseline))

  same_difference(b.minus(a), b, a, y, x)
  same_is_transitive(b.minus(a), y.minus(x), to.minus(from))
}
