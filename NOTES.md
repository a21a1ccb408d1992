# Notes

## Open questions about the spec
- **How is a movement split?** The spec names no method. We use Kitagawa's, which averages the two
  periods. It leaves no third "interaction" term, and swapping the periods only flips the signs.
- **May a change end at zero or below?** We say yes, since a profit of 100 that becomes a loss of 50
  has changed by -150%. Reversing that change, or chaining another after it, would start from a zero
  or negative base, so both are refused.
- **What is "a breakdown of what drove a total"?** We read it as the split of an overall share that
  the spec goes on to describe, with each group's part in it. Sums of money aren't broken down.

## Rules that must always hold
1. A change followed by its reverse is exactly no change.
2. The within-group and mix effects add up exactly to the overall movement.
3. A relative change from a zero or negative base is refused with its reason, however I ask for it.
4. Chained changes give exactly the change from the first amount to the last.
5. Pooling shares gives the share that I'd get by counting everyone together.
6. Rebasing or splicing an index never alters how much it moved between two periods.
7. I can't add relative changes or shares, or use one kind of percentage in place of another.
