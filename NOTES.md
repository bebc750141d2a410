# Notes

## Open questions about the spec
- **May alternate bands of one sex lean, where whole bands are tied together?** Today they may. In a long run of bands that share old bins and whose fair totals are all whole, rule 7 makes one choice at the run's start bind every band in it. Totals that are nearly whole bind shorter runs. If the data also repeats, a total such as one sex's every second band can stray further than chance. For some data rule 7 leaves no other answer: men in every even old bin, women in every odd one, and new edges halfway between the old. For other data a better answer exists, and rounding doesn't search for it. With 1 man and 3 women in each of 2,000 bins, one such total was off by about 900, where chance gives 22, and by about 170 with the edges moved by up to 1%.
- **Should a bin that's only covered by a sliver be missing?** With `required_coverage: 0` and data that ends at 3 * 0.1, a bin from 0.3 to 0.6 is kept today. It has a coverage of 2e-16, and a count of 0 or its neighbor's average. The alternative is to treat such edges as equal, as an axis that wraps does.
- **Should the caller say how near two edges have to be to count as one?** Today that's judged by the widths of the bins on both grids. So if the only old bin is 85 to 1e12, it fully covers a new one from 65 to 1e12: at another scale, those are the same edges as a rounding error near 0 gives.
- **Should `counts` take a seed?** Today the counts are the seed. So 1,000 separate calls that each split one death among five ages all give it to the same age, where one call gives 200 to each.
- **Should rule 7 also hold when the other axes are only reversed or joined?** Today those count as changes, so the same 1,000 deaths then come out at about 180 to 220 for each age.

## Rules that must always hold
1. No count is lost or invented: the new counts, those outside the new edges and those withheld add up exactly to the old ones. Amounts add up too, apart from float rounding.
2. What was in a bin only goes to the bins that overlap it, and each gets its fair share. A new count is within 1 of that share.
3. If the edges are the same, I get my own values back.
4. If none of my values is negative, none of the new ones is, and nor is what's outside or withheld.
5. A new bin is missing exactly when it's covered less than I required, or not at all.
6. Splitting a bin never makes my data look more certain: put the pieces together again, and the error is what it was.
7. When I change one axis, each of its bands of counts totals less than 1 from its fair total. A band is all the new bins at one position along that axis, leaving out missing ones, and its fair total is what the same values give as amounts.
8. The outside count and the withheld count are each less than 1 from their fair totals, however many axes change.
9. Rounding doesn't keep leaning one way. Other subtotals of counts stray about as far as chance would take them, or less, apart from the open questions above.

## Other rules
- A negative count is refused. Amounts and averages may be negative.
- Only the old values' errors are carried. None is added for how a value really lies inside its old bin.
- Coverage that falls short of 1, or of the required share, by less than one part in a billion is reported as that share. Edges such as 0.3 and 3 * 0.1 would otherwise make a bin go missing. But a bin with a hole stays below 1, however wide it is. A hole is a gap that's wider, along every axis, than a thousandth of the old bin that it's in or beside, or than a billionth of the new bin.
- A new bin is missing if each of its overlaps is too small a share of it for a float, which is below about 10^-323.
- An axis that wraps goes all the way around if its edges span the period to within one part in a billion. Its last edge is then moved to close it exactly.
- An axis has to wrap with the same period in both grids, or in neither.
- On an axis that wraps, a new edge that's within float rounding of an old one is put on the nearest. A bin that's too narrow to survive a shift by one period is refused. A new bin that's too narrow to tell apart at the old edges' magnitude is missing.
- A slope is flat at a peak, at a trough, beside a missing bin and at the ends of an axis that doesn't go all the way around. It's also flat where neighboring values differ by more than a float holds.
- The same call always rounds its counts the same way. Changing one count may move the odd counts of any bin.
- A count's share is worked out in floats, so above about 10^12 it may be further than 1 from the ideal one, though the total is still exact. The same goes for a band, `outside` and `withheld`, when the old counts behind them add up to that much. A huge count elsewhere in the grid doesn't loosen the bound on a small total.
- A count's error is that of its unrounded share.
- A result that's too large for a float, or counts whose total is too large for an Int, are refused. For averages that includes `outside` and `withheld`. But `covariance` and `error_of_sum` return infinity.
