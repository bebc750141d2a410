# Notes

## Rules that must always hold
They hold with any weights, and with none, and whether or not I ask for the scatter. README.md defines their terms.

1. No count is lost or invented: the new counts, those outside the new edges and those withheld add up exactly to the old ones. Amounts add up too, apart from float rounding.
2. What was in a bin only goes to the bins that overlap it, and each gets its fair share. Rounding leaves a new count within 1 of that share. It leaves the outside count and the withheld count less than 1 from fair, however many axes change, and each band of counts too, when I change only its axis.
3. Rounding doesn't keep leaning one way. Other subtotals of counts stray about as far as chance would take them, or less, apart from where rule 2 ties bands together. That rule comes first, and README.md gives the limit.
4. If the edges are the same, or count as the same, I get my own values and errors back exactly, with the same bins missing and nothing outside or withheld.
5. Nothing crosses a shared edge. No value, coverage or error crosses one that both grids have, and no weight crosses an edge of the weights that counts as an old or a new one.
6. If none of my values is negative, none of the new ones is, and nor is what's outside or withheld.
7. A new bin is missing exactly when it's covered less than I required, or not at all.
8. Splitting a bin never makes my data look more certain: put the pieces together again, and the error is what it was.
9. Where there's no weight, nothing lands and nothing counts. No count or amount goes to a weightless part of an old bin that has weight, and no weightless part affects the average of a new bin that has weight.
10. Asking for the scatter changes no count and no coverage, nor what's outside or withheld, and it makes no new bin's error smaller.
11. The unit that I write my edges in changes no new bin's fair share, average, coverage, error or correlation, apart from float rounding and the limits in README.md.
12. An axis that I write as t to t + p, with period p, goes all the way around, unless its bins are too narrow to wrap.

## Other rules

### Values and errors
- Amounts and averages may be negative.
- A result that's too large for a float is refused. For averages that includes `outside` and `withheld`. But `covariance` and `error_of_sum` return infinity.
- Changing one count may move the odd counts of any bin.
- A count's error is that of its unrounded share.
- No error is added for how far the widths, the slope or the weights are from how a value really lies inside its old bin.
- For the scatter, an old bin and a new one that meet in several places, as on an axis that wraps, make one share.
- Once errors hold some scatter, whatever cancels in them to within 10^-13 is taken to be 0, and so is a correlation below that. So an exact count that's split and rejoined has an error of 0, and `correlations()` doesn't list the pieces of a flat Poisson count. After several rebinnings, a trace of rounding may be left.

### Edges and coverage
- A new edge that counts as an old one is taken to be where the old one is, for every share and volume, though `new_axes` has the edges that were passed. If that makes the new edges span more than a float holds, the mapping is refused.
- Coverage that falls short of 1, or of the required share, by less than one part in a billion is reported as that share. Rounded edges that don't count as the same would otherwise make a bin go missing. But a bin with a hole stays below 1, however wide it is. A hole is a gap that's wider, along every axis, than a thousandth of the old bin that it's in or beside, or than a billionth of the new bin.
- A new bin is missing if each of its overlaps is too small a share of it for a float, which is below about 10^-323.

### Axes that wrap
- An axis has to wrap with the same period in both grids, or in neither.
- In telling whether an axis goes all the way around, its edges' float rounding is taken to be 2^-51 (about 4.4e-16) of the end that's further from 0. If it does, its last edge is moved to close it as exactly as a float can, before it's compared with another grid's. Its first and last bins both end at that edge.
- An axis is unchanged if it's only moved by whole turns. It changes if it starts at another of its edges.
- A new edge that's within float rounding of an old one is put on the nearest, even if that's more than a billionth of a bin away. So is an edge of the weights that's that near an old or a new one.
- A bin that's too narrow to survive a shift by one period is refused. A new bin that's too narrow to tell apart at the old edges' magnitude is missing.
- The weights needn't span what's in neither grid.

### Slopes
- A slope is flat at a peak, at a trough, beside a missing bin and at the ends of an axis that doesn't go all the way around. It's also flat where neighboring values differ by more than a float holds.
- Where two of a slope's limits tie, the values keep to the tighter one, and the errors go by the first of these: the slope between the two neighbors before either neighbor's limit, no damping before damping, the floor before the ceiling, and an earlier axis's neighbor before a later one's or the diagonal one.
- A bin that's split takes its slope from its neighbors, even across a shared edge. Their values and errors then affect how it's divided, but not its total or that total's error.

### Weights
- Weights are checked, and a limited slope is refused with them, even if no axis changes. Weights whose total is too large for a float are refused.
- A shortfall in coverage is forgiven if it's less than a billionth of the new bin's weight, but holes are told by their widths. One that has any weight, however little, keeps the bin below 1, and one that has none is ignored. So is weight that reaches less far into it than a hole is wide, and by no more than a thousandth of its own bin.
- A weightless old bin's count or amount goes by widths even into new bins that have weight, but adds nothing to their coverage. A weightless bin's average adds 0 to `outside` and `withheld`.
- `overlaps` lists a weightless part too, with a share of 0 of any bin that has weight.
- An edge of the weights is compared with an old edge by the bins of those two grids, and likewise with a new edge, as it was passed. If it counts as both, and they don't count as each other, no weight lies between them.
- If a new edge counts as an old one, and a whole bin of the weights lies between the two, that weight is placed by the old edge.
