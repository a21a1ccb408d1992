# Reviews

## 2027-01-07, at ec4aa84
I found no wrong answer, and one job that takes minutes where seconds would do.

### What I tried
- 160,000 drawn cases against a separate model in Python's exact fractions, and all agreed. They
  covered bridges and their rounding (against a search of every rounding, with over 1,000 ties, huge
  quantities and up to 40 places), breakdowns, splices, rebasing, all seven ways of rounding text, and
  floats from the smallest to beyond the largest.
- Odd text for `Fraction.parse`, Decimals of 0 and 18 places, the smallest Int, and periods that are
  tuples, labels or -0.0.
- Misuse from another project: adding shares or changes, using points as a change or in a row, and
  editing a bridge or a series. None of it compiles.
- README.md's largest inputs, changing one argument at a time. The times below are from optimized
  builds. Some ran four at once, so take them as rough.

### Bug: measuring each day's change up to today takes minutes on a long index
The input is an index of 10,000 daily changes that came from floats, a size that README.md gives as
taking a few seconds to build or rebase. A dashboard then asks for each day's return to date.

```stet
var rng = random.new(1), series = IndexSeries([(0, 100)])
for day in 1..=10_000 {
  percent = Fraction.from_float(rng.float() * 2.0 - 1.0) else panic("it's finite")
  series.add_change(day, Change.from_percent(percent))
}

returns = List.filled_by(10_000, day => "{series.change(day, 10_000)}")
```

It should take seconds. The same number of calls of `series.change(0, day)` takes 5 s, and working
back from the last day with `series.change(day, day + 1).then(so_far)` prints the very same 10,000
answers in 6 s.

It took 166 s on an idle machine, and README.md doesn't warn of it. Each day's change over a year,
`series.change(day, day + 365)`, took 22 s. With two-decimal changes, the returns to date took 15 s.

### For the owner to decide
README.md or NOTES.md names each of these, so I don't count them as bugs.
- **A rounded total can lose a whole effect.** Take 1,000 products that each go from 100 for 40 to 101
  for 40. The total's price is -398.02, or -1.0 pp. At 0 places it's 0, and so is its volume. That's
  within the ticket's cent for each product.
- **It can also gain one.** Before, a: 1 for 10, b: 2 for 10 and c: 3 for 2. After, a: 2 for 20, b: 3 for
  15 and c: 1 for 4. Six are sold in each period, so the total's volume is exactly 0, but at 2 places
  it's -0.01.
- **Rounding in two steps can give another answer.** From 1 for 1 to 10 for 11, volume is 9.45. It's 9
  at 0 places, but 10 by way of 1 place.
- **A small bridge can take minutes if its quantities are unrelated fractions.** With denominators of
  up to a million, 2,000 products took 53 s, and I stopped 4,000 after five minutes. With denominators
  of up to 1,000, 100,000 products took 42 s, and rounding them took 4 s, where README.md says under one.
- **Adding the total's volume, mix and price can take longer than making the bridge.** For 100,000
  products it took 58 s with quantities from floats, and 97 s with the largest Ints. README.md's
  figures stop at 17 s.
- **A name that's spelled differently is another product, with no warning.** "Tea": 1 for 10, and then
  "tea": 1 for 11, gives lost -10 and new 11, and not price 1.

Two more still behave as the owner has already ruled: a swapped splice goes unnoticed when both
editions end together, and a fall from 100,000 to 1 or to -1 prints as "-100.0%".

## 2027-01-07, at 747aa87
A second look, at what the review above left out. I found no wrong answer, but three bugs: a program
that uses a bridge can't be released, and two more jobs take minutes where seconds would do. The code
hasn't changed since that review, so its bug is still open too.

### What I tried
- Adding the package to new projects as README.md says, and taking its three whole programs as far as
  `stet release`.
- Longer input against a separate model in Python's exact fractions, and all agreed, down to the lowest
  terms. There were 600 bridges of up to some hundreds of products, with rows that cancel out, each then
  rounded or refused three times in a row. There were 300 breakdowns with counts up to an Int's limit,
  and 7,500 pairs of fractions of up to thousands of digits, with large common factors.
- 100,000 steps that add to, rebase and splice three series, in any order and onto themselves. Each
  refusal's wording and period were right, and it left the series as it was.
- More misuse: `<` or `sum` on fractions, sorting shares, float amounts, building a share or a change
  with braces, and editing a readonly field by a loop, a method or `swap`. None of it compiles.
- Feeding one feature's answers to another at README.md's sizes: ledgers restated for inflation or
  converted at daily rates, blended indexes, and hundreds of splices in a row. The times below are from
  optimized builds, and those of the bugs from an idle machine.

### Bug 1: a program that makes a bridge can't be released
Make a project with `stet new app tool`, and in it run `stet add DIR local/percentages`. Replace its
sources and tests with this src/main.stet, and run `stet check --fix`, `stet accept` and `stet release`.

```stet
import local/percentages { Bridge, Row }

fn main() {
  Console.print("{Bridge([Row("tea", 1, 1)], [Row("tea", 2, 1)]).total.price}")
}
```

It should write out/main, since SPEC.md asks for a package that other programs import, and a release is
how they ship. README.md's first example, which has no bridge, does release.

It wrote no program, and ended with:

```text
release: FAILED: the claim at deps/local.percentages/src/proofs/bridge.stet:21 isn't proved.
```

README.md's example under "How a total is split" fails in the same way. The one under "Rounding a
bridge" fails there and at src/rounding.stet:22, and fails `stet prove --thorough` too. Each says that
the search for a proof reached its limit, and not that the claim is false.
- It failed on every try, with Stet 20270105-b000e3838, and also with the package at 93b93c8, before
  rounding was added.
- It didn't help to run `stet prove deps` first, which passes, or to copy proofs/found/ into the caller.
- `stet run` and `stet build` work, and give the right answers.
- The package's own `stet release` passes, so its own checks don't show this.

### Bug 2: rebasing a balance that gets daily deposits takes minutes
A fund starts at 1,000. Each day it moves by a percentage that came from a float, and 10 is paid in.

```stet
var rng = random.new(1), fund = IndexSeries([(0, 1_000)])
for day in 1..=5_000 {
  percent = Fraction.from_float(rng.float() * 2.0 - 1.0) else panic("it's finite")
  grown = Change.from_percent(percent).apply(fund.level(day - 1))
  fund.add(day, grown.plus(Fraction(10, 1)))
}

index = fund.rebased(0)
```

It should take about a second, since the answer is just each level divided by 10. Building the series
takes 0.5 s, and this gives an equal series in 0.3 s:

```stet
IndexSeries(fund.readings.map(r => (r.period, r.level.times(Fraction(1, 10)))))
```

README.md also says that a series built by `add_change` is the costliest, and that one of 10,000
changes rebases in under a second, or in five times that with floats.

`rebased` took 161 s. With 3,650 days it took 66 s, and with 10,000 I stopped it after five minutes.
- With 10,000 two-decimal changes it took 51 s, against 0.2 s by hand, and a splice at the last day took
  51 s too. Without the deposits rebasing took 0.3 s, and with one every 30 days, 2 s.
- A portfolio whose level is the sum of two indexes, of 5,000 float changes each, took 138 s to rebase,
  against 0.3 s by hand. That one also took 76 s to build.

### Bug 3: a bridge of a ledger that's restated in today's money takes minutes
There are 100 products and 100,000 rows in each period. The amounts before are all restated by the same
change, which is ten years of a daily index.

```stet
var rng = random.new(1)
inflation = Change.chain(List.filled_by(3_650, _ => {
  Change.from_percent(Fraction(rng.below(201) - 100, 100))
}))

after = List.filled_by(100_000, i => {
  Row("{i % 100}", 1 + rng.below(10), Fraction(1 + rng.below(10_000), 100))
})

before = after.map(row => Row(row.name, 1 + rng.below(10), inflation.apply(row.amount)))
bridge = Bridge(before, after)
```

It should take seconds. From those same rows, a caller gets an equal bridge in 2 s, by dividing each
amount by `inflation.factor`, adding up each product's rows and restating the sums. README.md warns only
of many unrelated denominators, and these all come from one change.

It took 111 s. With one year of daily float changes it took 33 s. This matters least of the three, since
a year of monthly changes is quick: under 5 s for 100,000 products.

### For the owner to decide
- **A caller has no quick way to add up many exact effects,** as for a category's subtotal. Adding
  100,000 products' price effects with `plus` took 10 s with quantities of up to a million, and 94 s with
  up to 10^12, where the whole bridge took 2 s and 6 s.
