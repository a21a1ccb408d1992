# percentages
Dashboards often add percentages that should have been multiplied. This Stet package gives shares,
percentage points and relative changes their own types, with only the operations that make sense.
It computes with exact fractions, and rounds only when you ask for text or a float.

Add it with `stet add DIR local/percentages`, where DIR is this folder. Then:

```stet
import local/percentages { Breakdown, Change, Group, IndexSeries, Share }

fn main() {
  // Shares keep their counts, so pooling never averages percentages.
  before = Share.pool([Share(1, 2), Share(9, 98)])
  after = Share(30, 200)
  Console.print("{before}")                   // 10.0% (10 of 100)
  Console.print("{before.points_to(after)}")  // +5.0 pp
  Console.print("{before.change_to(after)}")  // +50.0%

  // Changes chain and reverse, and never add.
  rise = Change.between(80, 100)
  Console.print("{rise.then(rise).format(2)}")  // +56.25%
  Console.print("{rise.reversed()}")            // -20.0%

  growth = "{Change.between(-40, 90)}" catch reason { "n/a: {reason}" }
  Console.print(growth)  // n/a: a relative change can't start from a negative amount, …

  // Two editions of an index become one.
  older = IndexSeries([(2023, 100), (2024, 125)])
  newer = IndexSeries([(2024, 100), (2025, 104)])
  prices = older.spliced(newer, 2024).rebased(2023)
  Console.print(prices.level(2025).to_fixed(1))  // 130.0

  // Both groups improved, yet the overall share fell.
  why = Breakdown([
    Group { name: "desktop", before: Share(80, 800), after: Share(44, 400) },
    Group { name: "mobile", before: Share(4, 200), after: Share(18, 600) },
  ])

  Console.print("{why.movement()}: {why.within} within, {why.mix} mix")
  // -2.2 pp: +1.0 pp within, -3.2 pp mix
}
```

demo/main.stet is a longer program that uses it.

## The types
| Type | Make one | Use it |
|-|-|-|
| `Share` | `Share(part, whole)`, `Share.pool(shares)` | `part`, `whole`, `percent()`, `complement()`, `points_to(after)`, `change_to(after)` |
| `Points` | `Points(amount)` | `amount`, `plus(other)`, `minus(other)`, `negated()` |
| `Change` | `Change.between(before, after)`, `Change.from_percent(amount)`, `Change.chain(changes)`, `Change.unchanged()` | `factor`, `percent()`, `then(next)`, `reversed()`, `apply(base)` |
| `IndexSeries<Period>` | `IndexSeries(levels)` | `readings`, `level(period)`, `change(from, to)`, `rebased(base)`, `spliced(newer, link)`, `add(period, level)`, `add_change(period, change)` |
| `Breakdown` | `Breakdown(groups)` | `before`, `after`, `movement()`, `within`, `mix`, and `drivers`, which has each group's two effects |
| `Fraction` | `Fraction(1, 3)`, `Fraction.parse("12.5")`, `Fraction.from_float(x)` | `to_fixed(places)`, `to_float()`, `terms()`, and arithmetic |

- An amount is an Int, a Decimal or a Fraction. Convert other integers with `Int(n)`.
- Shares, points and changes have `compare(other)` and `format(places, rounding)`. They print with
  one decimal, and ties round away from zero. Each is rounded by itself, so printed effects may not
  add up in the last digit, though the exact ones do.
- A period is anything that sorts by time, such as a year or a date, and they're given oldest first.
  For labels like "2026-Q1", write `IndexSeries<Text>(…)`.
- A splice uses the newer series from the link on, and before it the older one, scaled to meet it.
- There's no share of nothing, so give a `Group` `none` for a period in which it had no members.

A refusal is a failure that you can match on or print:

| Failure | Cases |
|-|-|
| `BaseError` | `zero_base`, `negative_base` |
| `CountError` | `negative_count`, `part_exceeds_whole`, `empty_whole`, and `too_many` if a pooled count outgrows an Int |
| `SeriesError` | `out_of_order(period)`, `missing_period(period)`, `empty` |

Exact numbers grow with their input. Still, a breakdown of 10,000 groups of up to a million members
takes about a second, and a chain of 10,000 changes takes less.

## How a movement is split
A group's weight is its proportion of all members. Each mean is over the two periods.

    within = mean weight × change in its percentage
    mix    = change in its weight × (its mean percentage − the mean overall percentage)

A group that's in only one period has no within effect.

## What's proved
- A change that ends above zero has a reverse. One followed by the other is exactly no change, and
  restores any positive amount.
- Measuring, applying, reversing or following a change (`then`) is refused exactly when its base is
  zero or negative, and with the right reason. Otherwise the answer is exact.
- Two chained changes equal the change from the first amount to the last.
- A breakdown's within and mix effects add up exactly to the movement in the pooled share.
- A pooled share has the sums of the counts, and the points between two shares are exact.
- Rebasing makes the base period 100, and keeps the ratio between any two periods. A splice keeps
  those ratios up to the link, and has the newer levels from there on. Both are refused exactly when
  that period's level is missing, zero or negative.

The proofs are checked for Fraction amounts and Int periods. They cover the calls that return. The
greatest common divisors that keep fractions small come from a library, and are checked on every
call, with a panic if one doesn't divide its numbers.

The compiler rejects a program that adds shares or changes, or passes one type for another.

## What's only tested
- How a movement is divided between the two effects, against a model in floats, and among the groups.
- The result of a longer `Change.chain`, the size of `Share.change_to`, `Share.complement`, and
  converting a change to or from a percentage.
- Building a series, and reading its levels and changes.
- Converting Decimals, text and floats, printing, and that fractions are in lowest terms.
