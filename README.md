# percentages
Dashboards often add percentages that should have been multiplied. This Stet package gives shares,
percentage points and relative changes their own types, with only the operations that make sense. It
also rebases and splices index series, and explains why a share or a total moved. It computes with
exact fractions, and rounds only when you ask for text, a float or a rounded bridge.

Add it to your project with `stet add DIR local/percentages`, where DIR is this folder. Each example
below is a whole program, and demo/main.stet is a longer one.

| To | Read |
|-|-|
| Pool shares, compare them, or chain and reverse changes | [Shares, points and changes](#shares-points-and-changes) |
| Rebase or splice an index, or find returns to date | [Index series](#index-series) |
| See why an overall share moved | [Breakdowns](#breakdowns) |
| See why revenue or a margin moved | [Bridges](#bridges) |
| Pass in numbers, add them up or print them | [Numbers](#numbers) and [Printing](#printing) |
| Handle a call that's refused | [Refusals](#refusals) |
| Know how long a large job takes | [What it costs](#what-it-costs) |
| Know how far you can rely on it | [What's proved](#whats-proved) and [What's only tested](#whats-only-tested) |

## Shares, points and changes
A `Share` is a part of a whole, such as 30 orders from 200 visits. When a share goes from 10% to 15%,
it has moved by 5 percentage `Points`, which is a relative `Change` of +50%. A program that adds shares
or changes, or uses one of the three in place of another, doesn't compile.

```stet
import local/percentages { Change, Share }

fn main() {
  // Shares keep their counts, so pooling never averages percentages.
  before = Share.pool([Share(1, 2), Share(9, 98)])
  after = Share(30, 200)
  Console.print("{before}")                   // 10.0% (10 of 100)
  Console.print("{before.points_to(after)}")  // +5.0 pp
  Console.print("{before.change_to(after)}")  // +50.0%

  // Changes chain and reverse, and never add.
  rise = Change.between(80, 100)
  Console.print("{rise.then(rise).format(2)}")  // +56.25%
  Console.print("{rise.reversed()}")            // -20.0%

  growth = "{Change.between(-40, 90)}" catch reason { "n/a: {reason}" }
  Console.print(growth)
  // n/a: a relative change can't start from a negative amount, since a rise would read as a fall
}
```

| Type | Make one | Use it |
|-|-|-|
| `Share` | `Share(part, whole)`, `Share.pool(shares)` | `part`, `whole`, `percent()`, `complement()`, `points_to(after)`, `change_to(after)`, `compare(other)` |
| `Points` | `Points(amount)` | `amount`, `plus(other)`, `minus(other)`, `negated()`, `compare(other)` |
| `Change` | `Change.between(before, after)`, `Change.from_percent(amount)`, `Change.chain(changes)`, `Change.unchanged()` | `factor`, `percent()`, `then(next)`, `reversed()`, `apply(base)`, `compare(other)` |

A relative change can't start from zero or from a negative amount. It may end there, as when a profit
of 100 becomes a loss of 50, but then nothing may follow it or reverse it.

You may take the plain number out of a percentage, as a chart needs to. It then has no kind, so
`Change.from_percent(points.amount)` compiles.

## Index series
An `IndexSeries` has a level for each period, such as a price index for each year. A period is anything
that sorts by time, such as a year or a date, and you give them oldest first. For labels like "2026-Q1",
write `IndexSeries<Text>(…)`. A level may be zero or negative, but then you can't measure a change from
it, rebase on it or splice at it.

```stet
import local/percentages { Change, IndexSeries }

fn main() {
  // Two editions of an index become one, in which 2023 is 100.
  older = IndexSeries([(2023, 100), (2024, 125)])
  newer = IndexSeries([(2024, 100), (2025, 104)])
  var prices = older.spliced(newer, 2024).rebased(2023)
  Console.print(prices.level(2025).to_fixed(1))  // 130.0

  prices.add_change(2026, Change.from_percent(10))
  Console.print("{prices.change(2023, 2026)}")  // +43.0%

  // To splice on an edition that ends sooner, first leave out the later readings.
  revised = IndexSeries([(2024, 100), (2025, 108)])
  kept = prices.readings.filter(reading => reading.period <= 2025)
  shorter = IndexSeries(kept.map(reading => (reading.period, reading.level)))
  Console.print("{shorter.spliced(revised, 2024).change(2023, 2025)}")  // +35.0%
}
```

| To | Use |
|-|-|
| Make a series, or extend it | `IndexSeries(levels)`, `add(period, level)`, `add_change(period, change)` |
| Read its levels | `readings`, `level(period)` |
| Measure how it moved | `change(from, to)`, `changes_to(period)` |
| Scale it so that one period is 100 | `rebased(base)` |
| Join it to a newer edition | `spliced(newer, link)` |

### Splicing
A splice joins two editions at a link, which is a period that both have. It uses the newer series from
the link on, and before it the older one, scaled to meet it. Their other readings are left out, so call
it on the older series.

A splice is refused as `ends_too_soon`, with the older series' last period, if the newer one ends before
that. This catches two editions that were swapped, but **a swap goes unnoticed when both end at the same
period.** If you do want an edition that ends sooner, shorten the older one as the example does.

### Each period's return to date
`series.changes_to(period)` gives every period's change to that one, oldest first. Each is a
`ChangeFrom`, which has a `period` and a `change()`. A period whose level is zero or negative is refused
by itself, when you ask for its `change()`. The whole call is only refused if the series doesn't have
the period that you give it.

```stet
import local/percentages { IndexSeries }

fn main() {
  profit = IndexSeries([(2021, 80), (2022, 0), (2023, 125), (2024, 100)])
  for from in profit.changes_to(2024) {
    change = "{from.change()}" catch reason { "n/a: {reason}" }
    Console.print("Since {from.period}: {change}")
  }
}
```

```text
Since 2021: +25.0%
Since 2022: n/a: a relative change can't start from zero, since every percentage of zero is zero
Since 2023: -20.0%
Since 2024: 0.0%
```

**Don't call `series.change(day, last)` for each day of a long series.** The answers are the same, but
for an index of 10,000 changes from floats that takes minutes, where `changes_to` takes seconds.

## Breakdowns
A `Breakdown` says why an overall share moved. It splits the movement into what happened within the
groups, and what came from a change in their mix.

```stet
import local/percentages { Breakdown, Group, Share }

fn main() {
  // Both groups improved, yet the overall share fell.
  why = Breakdown([
    Group { name: "desktop", before: Share(80, 800), after: Share(44, 400) },
    Group { name: "mobile", before: Share(4, 200), after: Share(18, 600) },
  ])

  Console.print("{why.movement()}: {why.within} within, {why.mix} mix")
  // -2.2 pp: +1.0 pp within, -3.2 pp mix
}
```

A breakdown has the overall shares `before` and `after`, their `movement()`, and the two effects `within`
and `mix`, which are `Points`. Its `drivers` have each group's name and its own two effects.

It uses Kitagawa's method, which leaves no third "interaction" term. A group's weight is its proportion
of all members, and each mean is over the two periods.

    within = mean weight × change in its percentage
    mix    = change in its weight × (its mean percentage − the mean overall percentage)

There's no share of nothing, so give a `Group` `none` for a period in which it had no members. A group
that's in only one period counts as mix, and has no within effect.

## Bridges
A `Bridge` says why a total, such as revenue or a margin, moved. It takes a ledger's rows for two
periods. A row has a product's name, a quantity, and the amount for that whole quantity. Either number
may be zero or negative, no rows are refused, and either list may be empty.

```stet
import local/percentages { Bridge, Row }

type Usd = Decimal(2)

fn main() {
  march = [
    Row("basic", 500, Usd(4_995.00)),
    Row("premium", 500, Usd(14_995.00)),
    Row("delivery", 0, Usd(1_010.50)),
  ]

  april = [
    Row("basic", 920, Usd(10_110.80)),
    Row("basic", -20, Usd(-219.80)),  // These were returned.
    Row("premium", 300, Usd(9_297.00)),
    Row("deluxe", 15, Usd(1_799.85)),
    Row("delivery", 0, Usd(1_272.75)),
  ]

  bridge = Bridge(march, april)
  total = bridge.total
  Console.print("Revenue went from ${total.before.to_fixed(2)} to ${total.after.to_fixed(2)}.")
  Console.print("It grew {total.growth()}, and price gave {bridge.contribution(total.price)}.")
  Console.print("Volume was {total.volume.to_fixed(2)}, and mix {total.mix.to_fixed(2)}.")

  for name, product in bridge.products {
    moved = product.movement()
    growth = "{product.growth()}" catch _ { "n/a" }
    Console.print("{name}: {moved.to_fixed(2)}, {bridge.contribution(moved)}, own growth {growth}")
  }
}
```

```text
Revenue went from $21000.50 to $22260.60.
It grew +6.0%, and price gave +5.2 pp.
Volume was 3598.00, and mix -5500.00.
basic: 4896.00, +23.3 pp, own growth +98.0%
premium: -5698.00, -27.1 pp, own growth -38.0%
delivery: 262.25, +1.2 pp, own growth +26.0%
deluxe: 1799.85, +8.6 pp, own growth n/a
```

A bridge has `Figures` for its `total`, and its `products` map each name to that product's own. Those
are the amounts `before` and `after`, their `movement()` and `growth()`, and six effects: `volume`, `mix`,
`price`, `new`, `lost` and `other`.

### How a total is split
In each period, rows with exactly the same name are added together, and a product with no rows has
zero of both. Products come in the order that they first appear, reading the before list first. A
product's movement is its amount after minus its amount before. It's sold in a period if its added-up
quantity is above zero.

| It's sold | Its movement is |
|-|-|
| Only after | all `new` |
| Only before | all `lost` |
| In neither period, like the delivery fee above | all `other` |
| In both, so it's a continuing product | split into `volume`, `mix` and `price` |

A product's price is its amount over its quantity. The overall quantity, and the overall price
(added-up amount over overall quantity), count continuing products alone. A product's weight is its
proportion of the overall quantity. Each mean is the plain mean of the two periods.

    price  = its mean quantity × change in its price
    mix    = mean overall quantity × change in its weight × (its mean price − mean overall price)
    volume = change in its quantity × its mean price − its mix

**Volume and mix only mean something when the quantities share a unit,** since they add up the
quantities of different products. If you count one product in kilos and another in crates, convert
them first.

### Growth and contributions
The effects are exact plain amounts, and the total's are the sums of the products'. `growth()` is a
`Change`, for the total or for a product. `bridge.contribution(amount)` is the `Points` that an effect
or a movement gave to the total's growth:

    contribution = 100 × the amount ÷ the total before

Growth from a zero or negative amount is refused with a `BaseError`. So is every contribution, even
of nothing, if the total before is zero or negative. The bridge still gives all of its amounts.

### Rounding a bridge
`bridge.rounded(places)` returns a copy in whole cents, for a journal or a spreadsheet. Give it 2 for
cents, 0 for yen, or any other number from zero up. Below, a cent is one unit of the last place. The
copy is a bridge like any other, with the same products in the same order, and the original stays exact.

```stet
import local/percentages { Bridge, Row }

type Usd = Decimal(2)

fn main() {
  may = [Row("tea", 30, Usd(100.00)), Row("coffee", 20, Usd(150.00)), Row("cocoa", 5, Usd(22.50))]
  june = [Row("tea", 35, Usd(122.00)), Row("coffee", 18, Usd(141.00))]
  exact = Bridge(may, june)
  cents = exact.rounded(2)

  for (bridge, places) in [(exact, 4), (cents, 2)] {
    tea = bridge.products["tea"]
    effects = [tea.volume, tea.mix, tea.price].map(effect => effect.to_fixed(places))
    Console.print("Tea's volume, mix and price: {effects.join(", ")}")
  }

  _ = exact.rounded(0) catch :amount_too_precise(name) {
    Console.print("No whole dollars, because of {name}.")
  }
}
```

```text
Tea's volume, mix and price: 21.9344, -4.8868, 4.9524
Tea's volume, mix and price: 21.94, -4.89, 4.95
No whole dollars, because of cocoa.
```

**The copy still adds up,** which it might not if you rounded its effects one by one.
- Each of a product's effects goes to the nearest cent, and a half goes away from zero. If they then
  miss its movement by a cent, the one that was nearest to halfway goes the other way. Above, that's
  tea's volume, since the nearest cents make 21.99 and it moved by 22.00. So each is off by less than a
  cent, and one that's whole cents already stays as it is.
- Where effects are equally near, the choice that's away from zero wins. If only one of two can go away
  from zero, it's the larger in size, or else the first of volume, mix and price. So at 0 places, 0.5
  and 1.5 become 0 and 2, and 1.5 and 1.5 become 2 and 1.
- The total's effects are the sums of the rounded products'. So each may be off by up to a cent for
  each product, even if it was whole cents before.

**The amounts before and after are never rounded.** If a product's added-up amount in either period
isn't a whole number of cents, the rounding is refused as `amount_too_precise`, with the name of the
first such product. Quantities don't matter, and nor do the amounts of single rows.

Growth is as in the original. A contribution is worked out exactly from the amount that you give it,
and isn't rounded. Both are refused when they would be on the original.

## Numbers
An amount, a level or a quantity is an Int, a Decimal or a `Fraction`, which is an exact number of any
size. Convert other integers with `Int(n)`, and a float with `Fraction.from_float(x)`.

| To | Use |
|-|-|
| Make a fraction | `Fraction(1, 3)`, `Fraction.parse("12.5")`, `Fraction.from_float(x)` |
| Calculate with it | `plus`, `minus`, `times`, `over`, `negated`, `compare` |
| Read it | `to_fixed(places)`, `to_float()`, `terms()` |

`Fraction(n, d)` and `over` panic if the divisor isn't positive.

`Fraction.sum(amounts)` adds up a list of amounts exactly, such as a category's effects, and is far
quicker than `plus` in a loop. It takes no kind of percentage. An empty list gives zero, though a bare
`[]` needs a type, as in `Fraction.sum<Int>([])`.

```stet
import local/percentages { Fraction }

fn main() {
  subtotal = Fraction.sum([Fraction(1, 3), Fraction(1, 6), Fraction(1, 8)])
  Console.print("{subtotal}, or about {subtotal.to_fixed(2)}")  // 5/8, or about 0.63
}
```

## Printing
Shares, points and changes print with one decimal, and ties round away from zero. To choose the places
or the way of rounding, call `format(places, rounding)`. Each number is rounded by itself, so printed
effects may not add up in the last digit, though the exact ones do.

Rounding is plain, so 99,999 of 100,000 prints as "100.0%". For a figure such as uptime, round down:
`Share(99_999, 100_000).format(1, :down)` is "99.9%".

## Refusals
A refusal is a failure that you can match on or print, as the first example does.

| Failure | Cases |
|-|-|
| `BaseError` | `zero_base`, `negative_base` |
| `CountError` | `negative_count`, `part_exceeds_whole`, `empty_whole`, and `too_many` if a pooled count outgrows an Int |
| `SeriesError` | `out_of_order(period)`, `missing_period(period)`, `empty`, `ends_too_soon(period)` |
| `RoundingError` | `amount_too_precise(name)` |

## What it costs
Exact numbers grow with their input. The slow step is canceling two long numbers that have little in
common, which takes four times as long when they're twice as long. The times below are rough, and an
unoptimized build is three or four times slower.

### Breakdowns and chains
A breakdown of 100,000 groups of up to a million members takes a few seconds, and so does a chain of
100,000 two-decimal changes.

### Series
A series that moves by a change each period has long levels, each with the digits of all the changes
before it. With 10,000 two-decimal changes it needs about 130 MB, and under a second to build or rebase.
With all of a float's digits it needs five times as much of both, and twice the changes need four times
as much.

The costliest series is one that's also added to, such as a fund with daily deposits, or the sum of two
such indexes. Rebasing it, splicing it or calling `changes_to` takes about as long as multiplying each
level by the one factor. That's quick at an early period, where the factor is short, and slow at a late
one.

| The job | Two-decimal changes | Changes from floats |
|-|-|-|
| Rebasing 5,000 days of a fund with daily deposits, at its first day | under a second | under a second |
| The same, or a splice, at its last day | 10 s | 3 minutes |
| Adding two indexes of 5,000 days, level by level | | 1 to 2 minutes |
| Printing `changes_to(last)`, for an index of 10,000 days | | 5 s |
| Printing `change(day, last)` for each of those days | 15 s | 2 to 3 minutes |
| Printing `change(day, day + 365)` for each of them | | 25 s |

### Bridges and sums
A bridge of 100,000 products, with 500,000 rows in each period, whole quantities and amounts in
cents, needs about 720 MB, with its rows. Rounding it to cents takes under a second. That time and
memory grow with the number of places, which has no limit. The total's volume, mix and price are very
long. They're quick to print, compare or turn into contributions, but slow to add with `plus`.
`Fraction.sum` adds the three in under a second.

| A row's quantity | Making the bridge | Adding those three with `plus` |
|-|-|-|
| Up to a million | 5 s | 1 s |
| Up to 10^12 | 12 s | 25 s |
| From a float | 20 s | 60 to 80 s |
| As large as an Int holds | 25 s | 100 s |

- `Fraction.sum` of 100,000 products' price effects takes about a quarter of the bridge's time. With
  quantities of up to 10^12, `plus` in a loop takes about 2 minutes.
- Rows that were restated by one long change are quick to add up. With ten years of two-decimal daily
  changes, 100,000 rows of 100 products take about 3 s, and 1.2 GB to hold. But each product's figures
  are long too, so 10,000 such products take 40 s.
- Quantities that are fractions with many unrelated denominators make every product's mix long. With
  denominators of up to a million, 2,000 products take about 20 s and 4,000 take 100 s, and rounding
  them takes 5 and 10 s. With denominators of up to 1,000, 100,000 products take about 15 s, and 4 s to
  round. Decimals don't have that cost.

## What's proved
A rule is proved when it's written in the code as a claim, and Stet's prover has shown that it holds for
every input, within [the limits below](#where-the-proofs-stop). A rule that's only tested has been tried
on examples and on generated inputs.

These are proved of changes:
- A change that ends above zero has a reverse. One followed by the other is exactly no change, and
  restores any positive amount.
- Measuring, applying, reversing or chaining a change is refused exactly when a base is zero or
  negative, and with the right reason. Otherwise the answer is exact. The same goes for the change
  between two shares, and between two periods that a series has.
- A chain of any length equals the change from the first amount to the last.

These are proved of shares and breakdowns:
- A share is refused exactly when its counts are impossible, with a reason that's true of them. A
  pooled share has the sums of the counts.
- A breakdown is refused exactly when a period has no members, or too many to count, with a reason
  that's true of it. Otherwise its within and mix effects add up exactly to the movement in the
  pooled share.
- Each group gets one driver, in order and under its name, with exactly the effects in the formulas
  above. The drivers add up to the totals, and a group's within effect goes the way that its own
  percentage did.

These are proved of bridges:
- A bridge has one product for each name in its rows, and no others. Until it's rounded, each has
  exactly the amounts and effects that the rules above give for those rows.
- Each product's effects make its movement, and so do the total's. Each of the total's figures is the
  sum of the products'.
- Growth and a contribution are refused exactly when their base is zero or negative, and with the
  right reason. Otherwise they're exact, and the contributions, by product or by effect, add up to the
  total's growth.
- Swapping the periods only turns the signs of each product's effects, with new and lost trading
  places. Splitting a row or reordering the rows alters no product's figures.

These are proved of rounded bridges:
- Rounding is refused exactly when a product has an amount that isn't whole cents, and names the first
  such product. Otherwise the copy has the same products in the same order.
- The rules above on adding up, growth, contributions, swapping, splitting and reordering hold for the
  copy too.
- Each effect is a whole number of cents. A product's is off by less than a cent, and the total's by at
  most a cent for each product.
- A product's effects are as close to their exact values as they can be while they still add up. What's
  proved is that moving a cent from one effect to another never brings them closer, and that ties go
  as [described above](#rounding-a-bridge). That no other rounding is closer is only tested.
- Rounding alters no amount before or after, and no product's effect that's whole cents already.
- Rounding the copy again, to as many places or more, is never refused, and changes nothing.

These are proved of index series:
- A series is built exactly when its periods rise, and gives back the levels that it was given.
- `add_change` moves the last level by exactly that change, and is refused with its reason if that
  level is zero or negative. A refused `add` or `add_change` leaves the series as it was.
- `changes_to` lists every period in order, each with just the change or the refusal that `change` gives
  for it. The call is refused exactly when the period that it's given is missing.
- Rebasing makes the base period 100, and alters no change between two periods. A splice keeps the
  older ratios up to the link, and has the newer levels from there on. A change across the link is
  the older series' change up to it, followed by the newer one's.
- A spliced series reaches the latest period that either of its two series has.
- Rebasing is refused exactly when the base's level is missing, zero or negative. A splice is refused
  exactly when either series has such a level at the link, or the newer series ends before the older
  one. Each refusal gets a reason that's true of it.

These are proved of numbers:
- Ints and two-place Decimals become fractions exactly. A share's or a change's `percent()` is exact,
  and so is `Change.from_percent`.
- Arithmetic on fractions and points, the points between two shares, a share's complement and every
  `compare` are exact.
- `Fraction.sum` of a list of fractions equals them added one at a time. Summing Ints and Decimals,
  which it converts first, is only tested.

### Where the proofs stop
- They say nothing of a call that panics, or of how long one takes. They trust Stet's standard library
  and its `big` numbers.
- A rule about one call is proved for Int, Fraction and two-place Decimal amounts, and for Int and Text
  periods, though not in every combination. A rule about several calls, such as that rebasing alters
  no change, is proved for Fraction amounts and Int periods. Other Decimals, and dates, are only tested.
- The rules on swapping periods, and on splitting or reordering rows, are proved for each product of a
  bridge, rounded or not. For its total, they're only tested.
- They end at the exact number. Its text and its float are only tested.
- The greatest common divisors that keep fractions small aren't proved. They're checked on every call,
  with a panic if one doesn't divide its numbers.

## What's only tested
- A program doesn't compile if it adds shares or changes, passes one kind of percentage for another, or
  puts one in a row or a sum. The types keep that rule. test/kinds.tests checks that each place takes just
  its own kind, and fails if `Share`, `Points` or `Change` gains a method, a trait or a writable field. It
  doesn't compile a misuse, so it takes Stet's rules for records as given.
- Numbers are printed, rounded for printing, read from text and converted to and from floats correctly.
  Fractions are in lowest terms.
- Each refusal has the right wording, and names the right period. Where a splice has several faults, it
  gets the reason that NOTES.md puts first.
- A breakdown's formulas are the right split. They're compared with a model in floats.
- A bridge's products come in the order that they first appear.
- A period with a NaN in it is refused.
- A program that uses the package can be released, and the examples here print what's shown.
  test/readme.sh releases and runs each of them in a new project, and test/release.sh does that for a
  program that uses every part of the package.
- Large inputs finish. Rebasing, splicing, `changes_to`, chains, breakdowns, restated ledgers and sums keep
  pace with plainer jobs of their size (test/time_*.stet). So do making, rounding and subtotaling a bridge
  of huge quantities (slow/bridge.stet, which is run by hand). No test holds them to the times above.
