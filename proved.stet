// Laws that span several calls. Each function makes the calls, and claims that none is refused and
// that the law holds. This file is only here for its proofs, and users can't import it.
part src/proofs/laws

import ./percentages {
  Amount, BaseError, Breakdown, Bridge, Change, Driver, ExactFigures, Figures, Fraction, Group,
  IndexSeries, Points, Rational, Row, Share,
}
import ./src/change { combined_factor }
import ./src/figures { exact_total, movements_add, same_lines }
import ./src/formulas { alike_rows_give_the_same_figures, figures_for, swapping_turns_the_figures }
import ./src/fraction { exact_sum, same_sums }
import ./src/ledger { add_up_alike, added_up, order_is_ignored, splitting_is_ignored }
import ./src/rational {
  exact, ratios_cancel, same_difference, same_is_transitive, same_product, same_quotient, same_sum,
}
import ./src/rounding {
  a_rounding_is_whole, a_rounding_turns, has_whole_amounts, is_all_whole, is_rounded_total,
  is_rounded_up_or_down, is_rounding, is_whole, is_off_by_at_most, keeps_what_is_whole, same_whole,
  same_error, a_sum_is_off_by_a_cent_per_term, there_is_one_rounding, whole_at_more_places,
  whole_effects_stay, whole_sum,
}
import ./src/series { in_proportion }

pub fn a_change_and_its_reverse_cancel(change: Change) -> Bool {
  require change.factor.sign() > 0
  claim succeeds and result

  back = change.reversed()
  change.then(back) == Change.unchanged() and back.then(change) == Change.unchanged()
}

// The same rule as its user would feel it: no amount drifts when a change is made and then undone.
pub fn undoing_a_change_restores_the_amount(change: Change, amount: Fraction) -> Bool {
  require change.factor.sign() > 0, amount.sign() > 0
  claim succeeds and result

  changed = change.apply(amount)
  back = change.reversed()
  restored = back.apply(changed)

  spec (a, factor) = (amount.value(), change.factor.value())
  spec (there, inverse) = (a.times(factor), exact(1).over(factor))
  proof same_product(restored.value(), changed.value(), back.factor.value(), there, inverse)
  proof same_is_transitive(restored.value(), there.times(inverse), a)
  restored == amount
}

pub fn a_change_leads_to_where_it_was_measured(before: Fraction, after: Fraction) -> Bool {
  require before.sign() > 0
  claim succeeds and result

  change = Change.between(before, after)
  reached = change.apply(before)

  spec (a, b) = (before.value(), after.value())
  proof same_product(reached.value(), a, change.factor.value(), a, b.over(a))
  proof same_is_transitive(reached.value(), a.times(b.over(a)), b)
  reached == after
}

pub fn chaining_skips_the_middle(first: Fraction, middle: Fraction, last: Fraction) -> Bool {
  require first.sign() > 0, middle.sign() > 0
  claim succeeds and result

  early = Change.between(first, middle)
  late = Change.between(middle, last)
  chained = early.then(late)
  direct = Change.between(first, last)

  spec (a, b, c) = (first.value(), middle.value(), last.value())
  proof ratios_cancel(chained.factor.value(), early.factor.value(), late.factor.value(), a, b, c)
  chained == direct
}

// The same for any number of amounts. Only the last may be zero or negative.
pub fn a_chain_goes_from_first_to_last(amounts: [Fraction]) -> Bool {
  require amounts.size >= 2, amounts[..amounts.size - 1].all(amount => amount.sign() > 0)
  claim succeeds and result

  var steps = List<Change>()
  for at in 0..amounts.size - 1 {
    invariant steps.size == at
    invariant every i in 0..at {
      if i < amounts.size - 2 { steps[i].factor.value().top > 0 }
    }

    // The steps so far lead from the first amount to this one.
    invariant combined_factor(steps).same(amounts[at].value().over(amounts[0].value()))

    spec earlier = combined_factor(steps)
    steps.push(Change.between(amounts[at], amounts[at + 1]))
    proof ratios_cancel(
      combined_factor(steps),
      earlier,
      steps[at].factor.value(),
      amounts[0].value(),
      amounts[at].value(),
      amounts[at + 1].value(),
    )
  }

  chained = Change.chain(steps)
  direct = Change.between(amounts[0], amounts[amounts.size - 1])

  spec overall = amounts[amounts.size - 1].value().over(amounts[0].value())
  proof same_is_transitive(chained.factor.value(), combined_factor(steps), overall)
  chained == direct
}

pub fn a_sum_is_its_amounts_added_one_at_a_time(amounts: [Fraction]) -> Bool {
  claim result

  var total = Fraction.from_int(0)
  for at, amount in amounts {
    invariant total.value().same(exact_sum(amounts[..at]))

    spec earlier = total.value()
    total = total.plus(amount)
    proof same_sum(total.value(), earlier, amount.value(), exact_sum(amounts[..at]), amount.value())
  }

  at_once = Fraction.sum(amounts)

  spec fractions = amounts.map(amount => amount.to_fraction())
  proof same_sums(fractions, amounts)
  proof same_is_transitive(at_once.value(), exact_sum(amounts), total.value())
  at_once == total
}

// Breakdown's own claim, as a user would test it.
pub fn the_effects_add_up_to_the_movement(breakdown: Breakdown) -> Bool {
  claim result

  both = breakdown.within.plus(breakdown.mix)
  movement = breakdown.movement()

  spec effects = breakdown.within.amount.value().plus(breakdown.mix.amount.value())
  spec moved = breakdown.after.exact_percent().minus(breakdown.before.exact_percent())
  proof same_is_transitive(both.amount.value(), effects, moved)
  both == movement
}

// The harm that a wrong split would do: a group that improved is never reported to have dragged the
// share down from within, nor one that worsened to have lifted it, and a steady one did neither.
pub fn a_within_effect_goes_the_way_its_group_did(groups: [Group], at: Size) -> Bool {
  require at < groups.size
  claim if succeeds { result }

  breakdown = Breakdown(groups)
  effect = breakdown.drivers[at].within.amount
  before = groups[at].before else return effect.sign() == 0
  after = groups[at].after else return effect.sign() == 0

  proof a_within_effect_has_its_groups_sign(
    breakdown.drivers[at],
    groups[at],
    before,
    after,
    breakdown.before,
    breakdown.after,
  )
  effect.sign() == after.compare(before)
}

pub fn the_effects_contribute_the_growth(bridge: Bridge) -> Bool {
  require bridge.total.before.sign() > 0
  claim succeeds and result

  total = bridge.total
  effects: List<Fraction> = [
    total.volume,
    total.mix,
    total.price,
    total.new,
    total.lost,
    total.other,
  ]
  contribute_the_growth(bridge, effects)
}

pub fn the_products_contribute_the_growth(bridge: Bridge) -> Bool {
  require bridge.total.before.sign() > 0
  claim succeeds and result

  lines = bridge.products.values()
  movements = lines.map(line => line.movement())

  spec (total, exactly) = (bridge.total.value(), exact_total(lines))
  proof movements_add(lines, movements)
  proof same_difference(
    exact_sum(movements),
    exactly.after,
    exactly.before,
    total.after,
    total.before,
  )
  contribute_the_growth(bridge, movements)
}

// The contributions of any amounts that make the total's movement add up to its growth.
fn contribute_the_growth(bridge: Bridge, amounts: [Fraction]) -> Bool {
  spec base = bridge.total.before.value()

  proved require base.top > 0, exact_sum(amounts).same(bridge.total.value().movement())
  claim succeeds and result

  var points = Points(0)
  for at, amount in amounts {
    invariant points.amount.value().same(percent_of(exact_sum(amounts[..at]), base))

    spec earlier = points.amount.value()
    own = bridge.contribution(amount)
    points = points.plus(own)
    proof percentages_add(
      points.amount.value(),
      earlier,
      own.amount.value(),
      exact_sum(amounts[..at]),
      amount.value(),
      base,
    )
  }

  growth = bridge.total.growth()
  percent = growth.percent()
  proof growth_is_the_movement(
    points.amount.value(),
    exact_sum(amounts),
    percent.value(),
    growth,
    bridge.total.value(),
  )
  points.amount == percent
}

pub fn swapping_the_periods_turns_each_effect(before: [Row], after: [Row], name: Text) -> Bool {
  claim result

  (forward, backward) = (Bridge(before, after), Bridge(after, before))
  there = forward.products.get(name) else return not backward.products.has(name)
  back = backward.products.get(name) else return false
  turned = Figures {
    before: there.after,
    after: there.before,
    volume: there.volume.negated(),
    mix: there.mix.negated(),
    price: there.price.negated(),
    new: there.lost.negated(),
    lost: there.new.negated(),
    other: there.other.negated(),
  }

  proof swapping_turns_the_figures(name, before, after)
  proof same_lines_turned(there.value(), figures_for(name, before, after))
  proof same_lines(back.value(), figures_for(name, after, before), turned.value())
  back == turned
}

// With the two lemmas below it, this says that splitting or reordering rows alters no figure.
pub fn only_each_products_sums_matter(
  before: [Row],
  after: [Row],
  other_before: [Row],
  other_after: [Row],
  name: Text,
) -> Bool {
  proved require add_up_alike(before, other_before), add_up_alike(after, other_after)
  claim result

  (one, other) = (Bridge(before, after), Bridge(other_before, other_after))
  a = one.products.get(name) else return not other.products.has(name)
  b = other.products.get(name) else return false

  spec expected = figures_for(name, other_before, other_after)
  proof alike_rows_give_the_same_figures(name, before, after, other_before, other_after)
  proof same_lines(a.value(), figures_for(name, before, after), expected)
  proof same_lines(a.value(), expected, b.value())
  a == b
}

pub proof fn reordered_rows_add_up_alike(a: [Row], b: [Row]) {
  require is_permutation(a, b)
  claim add_up_alike(a, b)

  prove every name: Text { added_up(a, [name]).same(added_up(b, [name])) } by {
    order_is_ignored(a, b, [name])
  }
}

pub proof fn split_rows_add_up_alike(early: [Row], row: Row, pieces: [Row], late: [Row]) {
  spec split = early + pieces + late
  spec whole = early + [row] + late

  require pieces.size > 0, every piece in pieces { piece.name == row.name }
  require added_up(pieces, [row.name]).same(added_up([row], [row.name]))

  claim add_up_alike(split, whole)

  prove every name: Text { added_up(split, [name]).same(added_up(whole, [name])) } by {
    splitting_is_ignored(early, row, pieces, late, name)
  }
}

// Rounding loses no product, and alters neither its amounts nor an effect that's whole already.
pub fn rounding_leaves_whole_figures_alone(bridge: Bridge, places: Size, name: Text) -> Figures {
  spec scale = 10.power(places)
  spec line = bridge.products[name].value()

  require bridge.products.has(name)
  claim if succeeds { keeps_what_is_whole(result.value(), line, scale) }

  rounded = bridge.rounded(places)
  proof whole_effects_stay(rounded.products[name].value(), line, scale)
  rounded.products[name]
}

// The total keeps its amounts. Its effects are whole cents, and off by at most one for each
// product.
pub fn a_rounded_total_stays_close(bridge: Bridge, places: Size) -> Figures {
  spec scale = 10.power(places)

  claim if succeeds {
    is_rounded_total(result.value(), bridge.total.value(), bridge.products.size, scale)
  }

  rounded = bridge.rounded(places)
  proof the_total_is_rounded(rounded, bridge, scale)
  rounded.total
}

pub fn rounding_again_changes_nothing(
  bridge: Bridge,
  places: Size,
  more_places: Size,
) -> ProofOnly<Bool> {
  require places <= more_places
  claim result

  once = bridge.rounded(places) catch _ { return proof_only(true) }
  spec (coarse, fine) = (10.power(places), 10.power(more_places))
  proof power_of_sum(10, places, more_places - places)
  prove every name, line in once.products { is_all_whole(line.value(), fine) } by {
    a_rounding_is_whole(line.value(), bridge.products[name].value(), coarse)
    whole_at_more_places(line.value(), coarse, 10.power(more_places - places))
  }

  twice = once.rounded(more_places) catch _ { return proof_only(false) }
  proof nothing_is_left_to_round(twice, once, fine)
  proof_only(is_unchanged(twice, once))
}

// A product's rounded figures depend on its exact ones alone. So the next two laws extend those
// above, on rows that are split or reordered and on periods that are swapped, to rounded bridges.

pub fn equal_figures_round_alike(
  one: Bridge,
  other: Bridge,
  places: Size,
  name: Text,
) -> ProofOnly<Bool> {
  spec line = one.products[name].value()
  spec other_line = other.products[name].value()

  require one.products.has(name), other.products.has(name)
  proved require other_line.same(line)
  claim if succeeds { result }

  (a, b) = (one.rounded(places), other.rounded(places))

  spec (mine, theirs) = (a.products[name].value(), b.products[name].value())
  proof there_is_one_rounding(theirs, other_line, mine, line, 10.power(places))
  proof_only(theirs.same(mine))
}

pub fn turned_figures_round_alike(
  one: Bridge,
  other: Bridge,
  places: Size,
  name: Text,
) -> ProofOnly<Bool> {
  spec line = one.products[name].value()
  spec other_line = other.products[name].value()

  require one.products.has(name), other.products.has(name)
  proved require other_line.same(line.turned())
  claim if succeeds { result }

  (a, b) = (one.rounded(places), other.rounded(places))

  spec (mine, theirs) = (a.products[name].value(), b.products[name].value())
  proof a_rounding_turns(mine, line, 10.power(places))
  proof there_is_one_rounding(theirs, other_line, mine.turned(), line.turned(), 10.power(places))
  proof_only(theirs.same(mine.turned()))
}

// The laws below pick each period by its position in the series' readings.

pub fn rebasing_alters_no_change(
  series: IndexSeries<Int>,
  base: Size,
  from: Size,
  to: Size,
) -> Bool {
  require is_base(series, base), is_base(series, from), to < series.readings.size
  claim succeeds and result

  (anchor, start, end) = (series.readings[base], series.readings[from], series.readings[to])
  rebased = series.rebased(anchor.period)

  spec moved = rebased.readings
  proof level_is_found(series, from)
  proof level_is_found(rebased, from)
  proof proportions_keep_changes(moved[base].level, moved[from].level, anchor.level, start.level)
  proof proportions_keep_changes(moved[from].level, moved[to].level, start.level, end.level)

  before = series.change(start.period, end.period)
  after = rebased.change(start.period, end.period)

  spec ratio = end.level.value().over(start.level.value())
  proof same_is_transitive(
    after.factor.value(),
    moved[to].level.value().over(moved[from].level.value()),
    ratio,
  )
  after == before
}

// Asking for every period's change gives what asking for one does, and refuses no more or less.
pub fn changes_to_agrees_with_change(series: IndexSeries<Int>, from: Size, to: Size) -> Bool {
  require from < series.readings.size, to < series.readings.size
  claim succeeds and result

  (start, end) = (series.readings[from], series.readings[to])
  listed = series.changes_to(end.period)[from]
  asked = series.change(start.period, end.period) catch BaseError(reason) {
    _ = listed.change() catch same_reason { return same_reason == reason }
    return false
  }

  found = listed.change()
  found == asked
}

// Across the link, a splice moves by the older series' change up to it, and then the newer one's.
pub fn a_splice_adds_no_jump(
  older: IndexSeries<Int>,
  newer: IndexSeries<Int>,
  from: Size,
  old_link: Size,
  new_link: Size,
  to: Size,
) -> Bool {
  require from <= old_link, new_link <= to < newer.readings.size
  require is_base(older, from), is_base(older, old_link), is_base(newer, new_link)
  require older.readings[old_link].period == newer.readings[new_link].period
  proved require newer.reaches_end_of(older)
  claim succeeds and result

  (start, link, end) = (older.readings[from], older.readings[old_link], newer.readings[to])
  spliced = older.spliced(newer, link.period)

  spec last = old_link + to - new_link
  spec (a, b, c) =
    (spliced.readings[from].level, spliced.readings[old_link].level, spliced.readings[last].level)
  spec new_level = newer.readings[new_link].level.value()
  prove spliced.readings[last].period == end.period and c.value().same(end.level.value())
  proof level_is_found(older, from)
  proof level_is_found(newer, new_link)
  proof level_is_found(newer, to)
  proof level_is_found(spliced, from)
  proof proportions_keep_changes(b, a, link.level, start.level)
  proof proportions_keep_changes(a, b, start.level, link.level)

  early = older.change(start.period, link.period)
  proof positive_ratio(early.factor.value(), link.level.value(), start.level.value())
  late = newer.change(link.period, end.period)
  chained = early.then(late)
  across = spliced.change(start.period, end.period)

  proof same_is_transitive(
    early.factor.value(),
    link.level.value().over(start.level.value()),
    b.value().over(a.value()),
  )
  proof same_quotient(late.factor.value(), end.level.value(), new_level, c.value(), b.value())
  proof ratios_cancel(
    chained.factor.value(),
    early.factor.value(),
    late.factor.value(),
    a.value(),
    b.value(),
    c.value(),
  )
  proof same_is_transitive(across.factor.value(), c.value().over(a.value()), chained.factor.value())
  across == chained
}

fn is_base(series: IndexSeries<Int>, at: Size) -> Bool {
  at < series.readings.size and series.readings[at].level.sign() > 0
}

// A generic function is proved only for the types that it's called with. These calls have their
// claims proved for every kind of amount, and for periods that are labels.

type Cents = Decimal(2)

pub fn use_every_kind_of_amount(n: Int, cents: Cents, fraction: Fraction) {
  use_amount(n)
  use_amount(cents)
  use_amount(fraction)
}

fn use_amount<A: Amount + Copy>(amount: A) {
  _ = Points(amount)
  _ = Bridge([Row("", amount, amount)], []).contribution(amount)
  _ = Change.between(amount, amount)
  _ = Change.from_percent(amount).apply(amount)

  var series = IndexSeries([(0, amount)])
  series.add_change(1, Change.unchanged())
}

pub fn use_labels_as_periods(label: Text, change: Change) {
  var series = IndexSeries<Text>([("", 100)])
  series.add_change(label, change)
  _ = series.changes_to(label)
  _ = series.rebased(label).spliced(series, label).change(label, label)
}
