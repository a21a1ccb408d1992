// Splits a movement in an overall share into change within its groups and change in their mix, by
// Kitagawa's method (1955).
import ./fraction { Fraction }
import ./points { Points }
import ./share { CountError, Share }

// A group's share in two periods. It's none for a period in which the group had no members.
pub data Group { name: Text, before: Share?, after: Share? }

// What one group added to the overall movement. `within` comes from its own percentage moving.
// `mix` is positive if it gained weight while above the overall share, or lost weight while below.
pub data Driver { name: Text, within: Points, mix: Points }

pub type Breakdown {
  // The overall shares, with all of the groups pooled.
  pub readonly before: Share,
  pub readonly after: Share,
  // The totals of the drivers' effects.
  pub readonly within: Points,
  pub readonly mix: Points,
  // One for each group, in the order that they were given.
  pub readonly drivers: List<Driver>,
}

Breakdown is Equal

// Fails if either period has no members at all, or too many to count.
pub fn Breakdown.new(groups: [Group]) -> Breakdown fails CountError {
  before = Share.pool(groups.filter_map(group => group.before))
  after = Share.pool(groups.filter_map(group => group.after))
  baseline = midpoint(before.percent(), after.percent())

  var within = Points(0), mix = Points(0), drivers = List<Driver>()
  for group in groups {
    driver = group.driver(before.whole, after.whole, baseline)
    within = within.plus(driver.within)
    mix = mix.plus(driver.mix)
    drivers.push(driver)
  }

  Breakdown { before, after, within, mix, drivers }
}

// Returns how far the overall share moved.
pub fn Breakdown.movement(self) -> Points { @before.points_to(@after) }

// Taking `baseline` from each group's percentage leaves the total mix effect as it is, since the
// shifts in weight add up to zero. Without it, even the worst group would get credit for growing.
fn Group.driver(self, whole_before: Int, whole_after: Int, baseline: Fraction) -> Driver {
  // A group that's in only one period has no movement of its own, so all of its effect is mix.
  first = @before else @after else return Driver { name: @name, within: Points(0), mix: Points(0) }
  last = @after else first
  (from, to) = (first.percent(), last.percent())
  old_weight = Fraction(@before?.whole else 0, whole_before)
  new_weight = Fraction(@after?.whole else 0, whole_after)

  within = midpoint(old_weight, new_weight).times(to.minus(from))
  mix = new_weight.minus(old_weight).times(midpoint(from, to).minus(baseline))
  Driver { name: @name, within: Points(within), mix: Points(mix) }
}

fn midpoint(a: Fraction, b: Fraction) -> Fraction { a.plus(b).times(Fraction(1, 2)) }
