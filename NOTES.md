# Notes

## Open questions about the spec
None.

## Rules that must always hold
They hold with any weights, and with none, and whether or not I ask for the scatter.

1. No count is lost or invented: the new counts, those outside the new edges and those withheld add up exactly to the old ones. Amounts add up too, apart from float rounding.
2. What was in a bin only goes to the bins that overlap it, and each gets its fair share. A new count is within 1 of that share.
3. If the edges are the same, or count as the same by the rule in README.md, I get my own values and errors back exactly, with the same bins missing and nothing outside or withheld.
4. If none of my values is negative, none of the new ones is, and nor is what's outside or withheld.
5. A new bin is missing exactly when it's covered less than I required, or not at all.
6. Splitting a bin never makes my data look more certain: put the pieces together again, and the error is what it was.
7. When I change one axis, each of its bands of counts totals less than 1 from its fair total. A band is all the new bins at one position along that axis, leaving out missing ones, and its fair total is what the same values give as amounts.
8. The outside count and the withheld count are each less than 1 from their fair totals, however many axes change.
9. Rounding doesn't keep leaning one way. Other subtotals of counts stray about as far as chance would take them, or less, apart from where rule 7 ties bands together. That rule comes first, and README.md gives the limit.
10. Nothing crosses an edge that both grids share: no value, no coverage and no error.
11. Where there's no weight, nothing lands and nothing counts. No count or amount goes to a weightless part of an old bin that has weight, and no weightless part affects the average of a new bin that has weight.
12. No weight crosses an edge of the weights that counts as an old or a new edge.
13. Asking for the scatter changes no count and no coverage, nor what's outside or withheld.
14. No new bin's error is smaller with the scatter than without.
15. The unit that I write my edges in changes no new bin's fair share, average, coverage, error or correlation, apart from float rounding and the limits in README.md.
16. An axis that I write as t to t + p, with period p, goes all the way around, unless its bins are too narrow to wrap.

## Other rules
- A negative count is refused. Amounts and averages may be negative.
- Only the old values' errors are carried, unless counts ask for the scatter. None is added for how far the widths, the slope or the weights are from how a value really lies inside its old bin.
- For the scatter, a share is of the whole old bin, including what's outside or withheld. If an old bin and a new one meet in several places, as on an axis that wraps, those make one share.
- Once errors hold some scatter, whatever cancels in them to within 10^-13 is taken to be 0, and so is a correlation below that. So an exact count that's split and rejoined has an error of 0, and `correlations()` doesn't list the pieces of a flat Poisson count. After several rebinnings, a trace of rounding may be left.
- With the scatter and no errors passed, a new bin that takes only whole old bins has an error of 0.
- A new edge that counts as an old one is taken to be where the old one is, for every share and volume. `new_axes` still has the edges that were passed. If that makes the new edges span more than a float holds, the mapping is refused.
- Coverage that falls short of 1, or of the required share, by less than one part in a billion is reported as that share. Rounded edges that don't count as the same would otherwise make a bin go missing. But a bin with a hole stays below 1, however wide it is. A hole is a gap that's wider, along every axis, than a thousandth of the old bin that it's in or beside, or than a billionth of the new bin.
- A new bin is missing if each of its overlaps is too small a share of it for a float, which is below about 10^-323.
- An axis that wraps goes all the way around if its edges span the period to within one part in a billion, or to within their own float rounding, which is taken to be 2^-51 (about 4.4e-16) of the end that's further from 0. Its last edge is then moved to close it as exactly as a float can, before it's compared with another grid's. Its first and last bins both end at that edge.
- An axis that wraps is unchanged if it's only moved by whole turns. It changes if it starts at another of its edges.
- An axis has to wrap with the same period in both grids, or in neither.
- On an axis that wraps, a new edge that's within float rounding of an old one is put on the nearest, even if that's more than a billionth of a bin away. A bin that's too narrow to survive a shift by one period is refused. A new bin that's too narrow to tell apart at the old edges' magnitude is missing.
- A slope is flat at a peak, at a trough, beside a missing bin and at the ends of an axis that doesn't go all the way around. It's also flat where neighboring values differ by more than a float holds.
- Where two of a slope's limits tie, the values keep to the tighter one, and the errors go by the first of these: the slope between the two neighbors before either neighbor's limit, no damping before damping, the floor before the ceiling, and an earlier axis's neighbor before a later one's or the diagonal one.
- A bin that's split takes its slope from its neighbors, even across a shared edge. Their values and errors then affect how it's divided, but not its total or that total's error.
- The same call always rounds its counts the same way. Changing one count may move the odd counts of any bin.
- A count's share is worked out in floats, so above about 10^12 it may be further than 1 from the ideal one, though the total is still exact. The same goes for a band, `outside` and `withheld`, when the old counts behind them add up to that much. A huge count elsewhere in the grid doesn't loosen the bound on a small total.
- A count's error is that of its unrounded share.
- A result that's too large for a float, or counts whose total is too large for an Int, are refused. For averages that includes `outside` and `withheld`. But `covariance` and `error_of_sum` return infinity.
- With weights, a shortfall in coverage is forgiven if it's less than a billionth of the new bin's weight. Holes are still told by their widths. One that has any weight, however little, keeps the bin below 1, and one that has none is ignored. So is weight that reaches less far into it than a hole is wide, and by no more than a thousandth of its own bin.
- A weightless old bin's count or amount goes by widths even into new bins that have weight, but adds nothing to their coverage. A weightless bin's average adds 0 to `outside` and `withheld`.
- `overlaps` lists the same parts with weights as without. A weightless part has a share of 0 of any bin that has weight.
- An edge of the weights is compared with an old edge by the bins of those two grids, and likewise with a new edge, as it was passed. If it counts as both, and they don't count as each other, no weight lies between them.
- If a new edge counts as an old one, and a whole bin of the weights lies between the two, that weight is placed by the old edge.
- On an axis that wraps, an edge of the weights that's within float rounding of an old or a new edge counts as the nearest. The weights needn't span what's in neither grid.
- Weights are checked, and a limited slope is refused with them, even if no axis changes. Weights whose total is too large for a float are refused.
