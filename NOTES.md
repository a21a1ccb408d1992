# Notes

## Open questions about the spec
None.

## Rules that must always hold
1. A change followed by its reverse is exactly no change.
2. The within-group and mix effects add up exactly to the overall movement.
3. A relative change from a zero or negative base is refused with its reason, however I ask for it.
4. Chained changes give exactly the change from the first amount to the last.
5. Pooling shares gives the share that I'd get by counting everyone together.
6. Rebasing an index never alters how much it moved between two periods.
7. A splice adds no jump, and reaches the latest period that either of its two series has. If it's
   refused, it gets a reason that's true of it.
8. I can't add relative changes or shares, or use one kind of percentage in place of another. A
   contribution isn't a relative change, and no percentage can be a row's quantity or amount, or be in
   a list that I sum.
9. A list's sum is exactly what I'd get by adding its amounts one at a time.
10. These hold of every bridge, rounded or not, and come before an effect's being the nearest cent:
    - It adds up exactly. Each product's effects make its movement, the products' figures make the
      total's, and the contributions, by product or by effect, make the total's growth.
    - Swapping its two periods only turns each effect's sign, with new and lost trading places.
    - Splitting a row into several, or reordering the rows, alters no figure.
11. Rounding never alters an amount before or after, or a product's effect that's already a whole
    number of cents. Rounding a rounded bridge again, to as many places or more, changes nothing.
12. A program that uses the package can be released, with no extra steps.

## Other rules
- `==` on shares compares their counts, so 1 of 2 isn't 50 of 100. `compare` goes by percentage.
- Points can't be added to a share, since the answer would have no counts.
- A number that rounds to zero prints with no sign, as in "0.0%".
- A missing period is refused before a level that's zero or negative. A splice is refused for a missing
  link, then for the newer series' level there, then for the older one's, and last for ending too soon.
- A period with a NaN in it is refused as `out_of_order`, even as a series' first.
- In a breakdown, a group's name is only a label. Two groups with the same name stay separate.
- In a bridge, names match byte for byte, so "Tea", "tea" and "tea " are three products. A name may
  be empty.
- A product whose rows cancel out is still listed, with zeros.
- `==` on bridges compares the figures under each name, and ignores the products' order.
- Rounding a rounded bridge to fewer places starts from its rounded effects, so the answer may differ
  from rounding the exact bridge.
- `Fraction.from_float` takes the number that an F64 prints as, so 0.1 is exactly 1/10. An F32 is
  widened first, so its 0.1 is 0.10000000149011612. `Fraction.parse("{x}")` avoids that.
- `Fraction.parse` returns none beyond 5,000 digits, unless it's given a larger `max_digits`.
