# Notes

## Open questions about the spec
- **What share is required if the caller doesn't say?** All of the bin. A partly covered bin of amounts looks like a real dip, so the caller has to ask for it.
- **What happens to an amount that lands in a missing bin?** It's reported as `withheld`, apart from `outside`, so that the books still balance.
- **Can a count be negative?** No, it's refused. Amounts and averages may be negative.
- **Which uncertainty is carried?** That of the old values. How a value really lies inside its old bin is unknown, and no error is added for that.

## Rules that must always hold
1. No count is lost or invented: the new counts, those outside the new edges and those withheld add up exactly to the old ones. Amounts add up too, apart from float rounding.
2. What was in a bin only goes to the bins that overlap it, and each gets its fair share, even after counts are rounded.
3. If the edges are the same, I get my own values back.
4. If none of my values is negative, none of the new ones is.
5. A new bin is missing exactly when it's covered less than I required, or not at all.
6. Splitting a bin never makes my data look more certain: put the pieces together again, and the error is what it was.
