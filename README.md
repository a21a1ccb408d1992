# percentages
Dashboards often add percentages that should have been multiplied. This Stet package gives shares,
percentage points and relative changes their own types, with only the operations that make sense.
It computes with exact fractions, and rounds only when you ask for text or a float.

Add it with `stet add DIR local/percentages`, where DIR is this folder. Then:

```stet
import local/percentages { Breakdown, Change, Group, IndexSeries, Share }

fn main() {
  // Shares keep their counts, so pooling never averages percentages.
  before = Share.pool([Share(1, 2), Share(9, 98)])
  after = Share(30, 200)
  Console.print("{before}")                   // 10.0% (10 of 100)
  Console.print("{before.points_to(after)}")  // +5.0 pp
  Console.print("{before.change_to(after)}")  // +50.0%

  // Changes chain and reverse, and never add.
  rise = Change.between(80, 100)
  Console.print("{rise.then(rise).format(2)}")  // +56.25%
  Console.print("{rise.reversed()}")            // -20.0%

  growth = "{Change.between(-40, 90)}" catch reason { "n/a: {reason}" }
  Console.print(growth)  // n/a: a relative change can't start from a negative amount, …

  // Two editions of an index become one.
  older = IndexSeries([(2023, 100), (2024, 125)])
  newer = IndexSeries([(2024, 100), (2025, 104)])
  prices = older.spliced(newer, 2024).rebased(2023)
  Console.print(prices.level(2025).to_fixed(1))  // 130.0

  // Both groups improved, yet the overall share fell.
  why = Breakdown([
    Group { name: "desktop", before: Share(80, 800), after: Share(44, 400) },
    Group { name: "mobile", before: Share(4, 200), after: Share(18, 600) },
  ])

  Console.print("{why.movement()}: {why.within} within, {why.mix} mix")
  // -2.2 pp: +1.0 pp within, -3.2 pp mix
}
```

demo/main.stet is a longer program that uses it.

## The types
| Type | Make one | Use it |
|-|-|-|
| `Share` | `Share(part, whole)`, `Share.pool(shares)` | `part`, `whole`, `percent()`, `complement()`, `points_to(after)`, `change_to(after)` |
| `Points` | `Points(amount)` | `amount`, `plus(other)`, `minus(other)`, `negated()` |
| `Change` | `Change.between(before, after)`, `Change.from_percent(amount)`, `Change.chain(changes)`, `Change.unchanged()` | `factor`, `percent()`, `then(next)`, `reversed()`, `apply(base)` |
| `IndexSeries<Period>` | `IndexSeries(levels)` | `readings`, `level(period)`, `change(from, to)`, `rebased(base)`, `spliced(newer, link)`, `add(period, level)`, `add_change(period, change)` |
| `Breakdown` | `Breakdown(groups)` | `before`, `after`, `movement()`, `within`, `mix`, and `drivers`, which has each group's two effects |
| `Fraction` | `Fraction(1, 3)`, `Fraction.parse("12.5")`, `Fraction.from_float(x)` | `to_fixed(places)`, `to_float()`, `terms()`, and arithmetic |

- An amount is an Int, a Decimal or a Fraction. Convert other integers with `Int(n)`.
- Shares, points and changes have `compare(other)` and `format(places, rounding)`. They print with
  one decimal, and ties round away from zero. Each is rounded by itself, so printed effects may not
  add up in the last digit, though the exact ones do.
- Rounding is plain, so 99,999 of 100,000 prints as "100.0%". For a figure such as uptime, round
  down: `Share(99_999, 100_000).format(1, :down)` is "99.9%".
- You may take the plain number out of a percentage, as a chart needs to. It then has no kind, so
  `Change.from_percent(points.amount)` compiles.
- A change may end at or below zero, as when a profit of 100 becomes a loss of 50. Nothing may then
  follow it or reverse it.
- A period is anything that sorts by time, such as a year or a date, and they're given oldest first.
  For labels like "2026-Q1", write `IndexSeries<Text>(…)`.
- A splice uses the newer series from the link on, and before it the older one, scaled to meet it.
  Their other readings are left out, so call it on the older series.
- A splice is refused as `ends_too_soon`, with the older series' last period, if the newer one ends
  before that. This catches two editions that were swapped, but a swap goes unnoticed when both end
  at the same period. If you do want an edition that ends sooner, first leave the later readings out
  of the older one:

  ```stet
  kept = older.readings.filter(reading => reading.period <= 2024)  // newer ends in 2024
  prices = IndexSeries(kept.map(reading => (reading.period, reading.level))).spliced(newer, 2023)
  ```
- There's no share of nothing, so give a `Group` `none` for a period in which it had no members.

A refusal is a failure that you can match on or print:

| Failure | Cases |
|-|-|
| `BaseError` | `zero_base`, `negative_base` |
| `CountError` | `negative_count`, `part_exceeds_whole`, `empty_whole`, and `too_many` if a pooled count outgrows an Int |
| `SeriesError` | `out_of_order(period)`, `missing_period(period)`, `empty`, `ends_too_soon(period)` |

Exact numbers grow with their input. Still, a breakdown of 100,000 groups of up to a million members
takes a few seconds, and so does a chain of 100,000 two-decimal changes. A series that's built by
`add_change` is the costliest, since it stays exact however long it is, and each level has the digits
of all the changes before it. With 10,000 two-decimal changes it needs about 130 MB, and under a
second to build or rebase. With all of a float's digits it needs five times as much of both, and
twice the changes need four times as much.

## How a movement is split
A breakdown is of an overall share, and not of a sum of money. It uses Kitagawa's method, which
leaves no third "interaction" term.

A group's weight is its proportion of all members. Each mean is over the two periods.

    within = mean weight × change in its percentage
    mix    = change in its weight × (its mean percentage − the mean overall percentage)

A group that's in only one period counts as mix, and has no within effect.

## What's proved
Changes:
- A change that ends above zero has a reverse. One followed by the other is exactly no change, and
  restores any positive amount.
- Measuring, applying, reversing or chaining a change is refused exactly when a base is zero or
  negative, and with the right reason. Otherwise the answer is exact. The same goes for the change
  between two shares, and between two periods that a series has.
- A chain of any length equals the change from the first amount to the last.

Shares and breakdowns:
- A share is refused exactly when its counts are impossible, with a reason that's true of them. A
  pooled share has the sums of the counts.
- A breakdown is refused exactly when a period has no members, or too many to count, with a reason
  that's true of it. Otherwise its within and mix effects add up exactly to the movement in the
  pooled share.
- Each group gets one driver, in order and under its name, with exactly the effects in the formulas
  above. The drivers add up to the totals, and a group's within effect goes the way that its own
  percentage did.

Index series:
- A series is built exactly when its periods rise, and gives back the levels that it was given.
- `add_change` moves the last level by exactly that change, and is refused with its reason if that
  level is zero or negative. A refused `add` or `add_change` leaves the series as it was.
- Rebasing makes the base period 100, and alters no change between two periods. A splice keeps the
  older ratios up to the link, and has the newer levels from there on. A change across the link is
  the older series' change up to it, followed by the newer one's.
- A spliced series reaches the latest period that either of its two series has.
- Rebasing is refused exactly when the base's level is missing, zero or negative. A splice is refused
  exactly when the link's level is, in either series, or else when the newer series ends before the
  older one. Each gets a reason that's true of it.

Numbers:
- Ints and Decimals convert exactly, and so do a share or a change to a percentage, and a percentage
  to a change.
- Arithmetic on fractions and points, the points between two shares, a share's complement and every
  `compare` are exact.

### Where the proofs stop
- They cover the calls that return, and take the claims of Stet's `big` and std as given.
- Each function's claims are checked for Int, Fraction and two-place Decimal amounts, and for Int
  and Text periods, though not in every combination. The laws that span several calls (proved.stet)
  are checked for Fraction amounts and Int periods. Other Decimals, and dates, are only tested.
- They end at the exact number. Its text and its float are only tested.

## What's checked at run time
- The greatest common divisors that keep fractions small come from a library. They're checked on
  every call, with a panic if one doesn't divide its numbers.
- `Fraction(n, d)` and `Fraction.over` panic if the divisor isn't positive.

## What's only tested
- That a program doesn't compile if it adds shares or changes, or passes one kind of percentage for
  another. The types keep that rule. test/kinds.tests checks that each place takes just its own kind,
  and fails if `Share`, `Points` or `Change` gains a method, a trait or a writable field. It doesn't
  compile a misuse, so it takes Stet's rules for records as given.
- Printing and rounding, reading text, converting floats, and that fractions are in lowest terms.
- The wording of each refusal, and the period that it names.
- That the formulas are the right split, against a model in floats.
- That a period with a NaN in it is refused.
- That large inputs finish (test/large.stet), and that rebasing, splicing, chains and breakdowns keep
  pace with plainer jobs of their size (test/pace.stet). No test holds them to the figures above.
