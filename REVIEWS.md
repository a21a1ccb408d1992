# Reviews

## 2027-01-07, at ec4aa84
I found no wrong answer, and one job that takes minutes where seconds would do.

### What I tried
- 160,000 drawn cases against a separate model in Python's exact fractions, and all agreed. They
  covered bridges and their rounding (against a search of every rounding, with over 1,000 ties, huge
  quantities and up to 40 places), breakdowns, splices, rebasing, all seven ways of rounding text, and
  floats from the smallest to beyond the largest.
- Odd text for `Fraction.parse`, Decimals of 0 and 18 places, the smallest Int, and periods that are
  tuples, labels or -0.0.
- Misuse from another project: adding shares or changes, using points as a change or in a row, and
  editing a bridge or a series. None of it compiles.
- README.md's largest inputs, changing one argument at a time. The times below are from optimized
  builds. Some ran four at once, so take them as rough.

### Bug: measuring each day's change up to today takes minutes on a long index
The input is an index of 10,000 daily changes that came from floats, a size that README.md gives as
taking a few seconds to build or rebase. A dashboard then asks for each day's return to date.

```stet
var rng = random.new(1), series = IndexSeries([(0, 100)])
for day in 1..=10_000 {
  percent = Fraction.from_float(rng.float() * 2.0 - 1.0) else panic("it's finite")
  series.add_change(day, Change.from_percent(percent))
}

returns = List.filled_by(10_000, day => "{series.change(day, 10_000)}")
```

It should take seconds. The same number of calls of `series.change(0, day)` takes 5 s, and working
back from the last day with `series.change(day, day + 1).then(so_far)` prints the very same 10,000
answers in 6 s.

It took 166 s on an idle machine, and README.md doesn't warn of it. Each day's change over a year,
`series.change(day, day + 365)`, took 22 s. With two-decimal changes, the returns to date took 15 s.

### For the owner to decide
README.md or NOTES.md names each of these, so I don't count them as bugs.
- **A rounded total can lose a whole effect.** Take 1,000 products that each go from 100 for 40 to 101
  for 40. The total's price is -398.02, or -1.0 pp. At 0 places it's 0, and so is its volume. That's
  within the ticket's cent for each product.
- **It can also gain one.** Before, a: 1 for 10, b: 2 for 10 and c: 3 for 2. After, a: 2 for 20, b: 3 for
  15 and c: 1 for 4. Six are sold in each period, so the total's volume is exactly 0, but at 2 places
  it's -0.01.
- **Rounding in two steps can give another answer.** From 1 for 1 to 10 for 11, volume is 9.45. It's 9
  at 0 places, but 10 by way of 1 place.
- **A small bridge can take minutes if its quantities are unrelated fractions.** With denominators of
  up to a million, 2,000 products took 53 s, and I stopped 4,000 after five minutes. With denominators
  of up to 1,000, 100,000 products took 42 s, and rounding them took 4 s, where README.md says under one.
- **Adding the total's volume, mix and price can take longer than making the bridge.** For 100,000
  products it took 58 s with quantities from floats, and 97 s with the largest Ints. README.md's
  figures stop at 17 s.
- **A name that's spelled differently is another product, with no warning.** "Tea": 1 for 10, and then
  "tea": 1 for 11, gives lost -10 and new 11, and not price 1.

Two more still behave as the owner has already ruled: a swapped splice goes unnoticed when both
editions end together, and a fall from 100,000 to 1 or to -1 prints as "-100.0%".
