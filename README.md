# rebin
This is a Stet package that moves counts, amounts and averages from one set of bin edges to another, in any number of dimensions. Use it to put two datasets on the same age bands, energy channels or grid cells, so that you can compare them. It keeps totals, says how well each new bin is covered, and carries errors along with the correlations that splitting brings.

The first sections show how to use it. Read [Limits](#limits) before you rely on a result, and [What's proved](#whats-proved) to see how far it has been checked.

## A first program
Make a project and add the package to it. Here DIR is the folder that holds this page.

```sh
stet new bands tool empty
cd bands
stet add DIR you/rebin
```
Put this in src/main.stet. It moves 1,400 people from three age bands to three others.

```stet
import you/rebin { Axis, Mapping, Uncertainty }

fn main() {
  mapping = Mapping([Axis([0, 20, 60, 80])], [Axis([10, 40, 70, 90])])
  people: List<Int?> = [400, 900, 100]
  rebinned = rebin.counts(mapping, people, uncertainty: Uncertainty.poisson(people))
  errors = rebinned.uncertainty else panic("errors were passed in")

  for band, value in rebinned.values {
    if value is some(count) and errors.error(band) is some(error) {
      Console.print("Band {band}: {count} ± {error.to_fixed(2)}")
    } else {
      Console.print("Band {band}: missing, with a coverage of {rebinned.coverage[band]}")
    }
  }

  Console.print("Outside: {rebinned.outside}, withheld: {rebinned.withheld}")
  if errors.correlation(0, 1) is some(r) { Console.print("Correlation: {r.to_fixed(2)}") }
}
```
Then `stet run src/main.stet` prints this:

```text
Band 0: 650 ± 18.03
Band 1: 500 ± 15.81
Band 2: missing, with a coverage of 0.5
Outside: 200, withheld: 50
Correlation: 0.79
```
The 200 people under ten are *outside* the new edges. The data stops at 80, so the last band is only half covered and is *missing*, and the 50 people who landed in it are *withheld*. The first two bands each have half of one old band, so their errors move together.

The demo is a longer program, with a slope and an axis that wraps. To see it, run `stet run demo/main.stet` in this folder.

## Ordinary use
### Describe the two grids
A grid is a list of axes, with one for each dimension.

- `Axis(edges)` makes an axis from finite edges, which may rise or fall.
- `Axis.wrapping(edges, period)` makes one that wraps, such as a longitude. Its edges span one period or less, and may start anywhere. If they span it to within a billionth, or their own float rounding, they go all the way around. Write 22:00 to 06:00 as `[22, 30]`, since `[22, 6]` falls through the daytime.
- `Mapping(old_axes, new_axes)` works out how the bins overlap, and you can use it for any number of datasets. Its `overlaps(old_bin)` and `coverage()` show what it found.

Everything goes by the bins' widths, unless you give the mapping [weights](#weights). To go by area on a sphere, pass the sines of the latitudes as edges.

### Move the values
- `rebin.counts(mapping, values)` moves whole numbers of 0 or more, which stay whole.
- `rebin.amounts(mapping, values)` moves floats that add up when bins are joined, such as masses.
- `rebin.averages(mapping, values)` moves floats that are means over their bins, such as temperatures.

The values are one flat list, in which the last axis changes fastest and `none` marks a missing bin. For a `List<F64>`, pass `xs.map(x => some(x))`. Each of the three calls also takes these:

- `Options { required_coverage: 0.8 }` keeps a new bin if 80% of it lies in old bins that have a value. The default is 1. A partly covered bin holds what landed in it, or the average of its covered part, and is never scaled up.
- `Options { slope: :limited }` lets each old bin slope with its neighbors, but never past their values. The default is `:flat`, which weights require.
- `uncertainty:` takes `Uncertainty.independent(standard_errors)`, `Uncertainty.poisson(counts)` or an earlier result's `uncertainty`, whose correlations are then kept.

`counts` alone takes `scatter: true`, which adds [the scatter of split counts](#the-scatter-of-split-counts) to their errors.

Bad input fails with a `Problem` that says what's wrong. But a bin number that's out of range panics, and so does a `required_coverage` that isn't from 0 to 1.

### Read the result
A result has the new `values`, their `coverage` and `uncertainty`, what lay `outside` the new edges, and what was `withheld` because it landed in missing bins. For averages, those two are averages times volumes, or times weights if there are any.

An Uncertainty has `error(bin)`, `errors()`, `error_of_sum(bins)`, `covariance(a, b)`, `correlation(a, b)` and `correlations()`, which lists every correlated pair.

If you have no errors to pass, `rebin.correlations(mapping, :amounts)` lists the correlations that the edges alone bring. It takes all old bins to be equally uncertain, and you can ask it about `:averages` too.

## Weights
If you know how things lie within the bins, from a population, an exposure or a land mask, give that to the mapping.

```stet
import you/rebin { Axis, Mapping, Weights }

test "a population says where the people are" {
  ages = [Axis([60, 70, 80, 100])]
  people = Weights(ages, [500, 300, 200])

  split = Mapping([Axis([60, 100])], [Axis([60, 65, 80, 100])], people)
  expect rebin.counts(split, [1000]).values == [250, 550, 200]  // By widths, [125, 375, 500].

  joined = Mapping(ages, [Axis([60, 100])], people)
  death_rates = rebin.averages(joined, [1, 3, 13])
  expect death_rates.values is [some(rate)] and rate.is_near(4, 1e-12)  // By widths, 7.5.
}
```
The weights have a grid of their own, which has to span both the old grid and the new. Its axes may rise or fall, and wrap as the mapping's do. Each bin has one finite weight of 0 or more. That's an amount, spread evenly through the bin, so multiply a density or a mask by the bins' sizes if those differ.

- An old bin's count or amount is divided by the weight in each of its parts, including any outside the new edges.
- A new bin's average is the mean of its covered part, by weight.
- Coverage is the share of a new bin's weight that lies in old bins with a value. So a missing value does no harm where there's no weight.
- An old bin that has no weight at all is divided by widths. A new one takes its coverage and its average by widths.
- Errors, `overlaps` and `correlations` go by the same shares as the values. The weights are taken to be exact.
- Counts keep [their bounds](#how-counts-are-rounded), and the weights' edges never make an axis count as changed.

## The scatter of split counts
Events don't fall evenly, so a count's real pieces differ from their fair shares by chance. Pass `scatter: true` to have the errors allow for that.

Use it when the split counts' errors alone must explain how they differ from finer counts. Leave it off if the finer counts are a separate measurement whose own errors you add, or it's [counted twice](#the-scatter). Leave it off too if you want the error of the fair share itself, such as a fitted rate.

```stet
import you/rebin { Axis, Mapping, Uncertainty }

test "quarters of a count are as uncertain as if they'd been counted" {
  quarters = Mapping([Axis([0, 4])], [Axis([0, 1, 2, 3, 4])])
  errors = Uncertainty.poisson([100])
  split = rebin.counts(quarters, [100], uncertainty: errors, scatter: true)

  expect split.values == [25, 25, 25, 25]
  expect split.uncertainty?.error(0) is some(error) and error.is_near(5, 1e-12)  // Without, 2.5.
}
```
- A new bin that gets the share p of an old count N gains N × p × (1 − p) in variance, from each old bin that it draws on. Here p is the fair share before rounding, by the widths, the slope or the weights. It's a share of the whole old bin, including what's outside or withheld.
- With Poisson errors and no slope, each error then comes to the square root of its fair count, and no two bins are correlated.
- If you pass no errors, the old counts are taken to be exact, as a census is, and you get errors from the scatter alone.
- What one piece gains by chance, the others lose, so the covariance of shares p and q falls by N × p × q. Pieces that are put together again have their old error. To add up pieces, use `error_of_sum`, and not their separate errors.
- Only the errors change, and none gets smaller.

## How counts are rounded
A *fair* share or total is what the same values give as amounts. A *band* is all the new bins at one position along one axis, such as one age in every district, leaving out missing ones.

- The new counts, `outside` and `withheld` add up exactly to the old counts.
- Each new count is within 1 of fair.
- `outside` and `withheld` are each less than 1 from fair, however many axes change.
- If only one axis's edges change, each of its bands is less than 1 from fair.
- Any other total, such as one sex's ages, or a band where several axes change, has no bound. It strays about as far as chance would take it, or less.

Which bin gets an odd count is drawn by lot, in proportion to the fractions, so 26.7 may become 26. The counts themselves seed the draw, so the same call always gives the same answer.

## When two edges are the same
An old edge and a new edge count as the same edge when they're nearer than a billionth of the narrowest bin, old or new, that ends at either. So `3 * 0.1` and `0.3` are one edge, and no value, coverage or error crosses it. That holds for every call, on axes that rise, fall or wrap. Any other overlap counts, however small it is. An edge of the weights counts as an old or a new edge by the same rule, and then no weight crosses it.

An axis whose edges all count as the old ones, one for one and in order, is *unchanged*. If every axis is, you get your own values and errors back exactly.

## When a slope's values tie
Rounded edges give `[0, 0.1, 0.2, 0.3]` slightly unequal widths, so floats can't tell equal densities from nearly equal ones. Two numbers that a slope compares therefore *tie* if they differ by no more than 2^-26 (about 1.5e-8) of the bin's own value, or of the smaller of the two if that's more. A bin that ties with a neighbor is flat along that axis, and a slope that ties with its limit has the errors of one that's within it.

The unit of the edges then changes no fair share, average, coverage, error or correlation, apart from float rounding and the limits below.

## Limits
### Edges
- You can't set how near two edges have to be to count as one. Edges that were stored as 32-bit floats differ by more than the limit, so work them out again in 64 bits, or pass the same edges for both grids.
- Large timestamps that are a last bit apart may not count as one edge, in the grids or the weights. Work the edges out from a nearer origin. Subtracting it after they're rounded doesn't help.
- The unit of the edges may matter if a bin, old or new, is more than a million of its own widths from 0, since rounding may then break a tie or part two edges. Count from a nearer origin, or use whole numbers.
- An open band such as "85 and over" needs a finite end, and is best given a realistic one. Gaps are judged by the widths of the bins around them, so a lone old bin from 85 to 1e12 is taken to cover 65 to 1e12.

### Slopes and errors
- With a slope, errors are carried to first order, and can be far too small where neighbors differ by less than their errors. Take averages `[0, 10, 11]` with errors `[0.1, 5, 0.1]`, from `[0, 1, 2, 3]` to `[1, 1.9, 2]`. The last new bin gets an error of 0.508, where redrawing the values gives a spread of 4.3.
- Values that tie make no slope. So 1,000,000 and 1,000,001 make one, but 100,000,000 and 100,000,001 don't. Subtract a baseline from such averages first.
- A difference that's within rounding of 2^-26 itself may tie in one unit, and not in another.
- Rounding may leave a trace where an error or a correlation should be 0. `correlations()` then lists such a pair, and the correlations of a bin whose whole error is a trace mean nothing.

### The scatter
- If you compare split counts with a separate measurement on the finer edges, and add that one's own errors, the scatter is counted twice. On such a spectrum, chi-square a bin was 0.61 with the scatter and 1.00 without.
- A second split's scatter goes by the rounded counts, so split small counts in one call. A Poisson count of 3 that's split straight into 100 bins gives each an error of 0.173. If it's split into 10 first, thirty of them get 0.305 and seventy get 0.055.
- The scatter doesn't allow for the widths, the slope or the weights being a poor guide to where the events lie.

### Rounding counts
- Reversing another axis, or joining its bins, counts as changing it. To keep the bound on bands, do that first, in a call of its own.
- Separate calls with the same counts all round alike, so put all your districts in one call.
- One kind of total can stray further than chance. In a long run of bands that share old bins and whose fair totals are all whole, or nearly, each band's rounding binds the next. If the data also repeats along that run, a total such as one sex's every second band may lean.
- Shares are worked out in floats. Where the old counts behind a bin or a total add up to more than about 10^12, it may be further than 1 from fair. The grand total is still exact, and a huge count elsewhere in the grid doesn't loosen the bound on a small total.

### Time and memory
Time and memory follow the number of overlaps, which about doubles with each axis whose edges don't line up. These are rough times for a million old bins and nearly as many new ones, on one core.

| Axes that change | Amounts or averages | The same, with errors | Counts | Counts, with errors and the scatter |
|-|-|-|-|-|
| 1 | 0.2 s | 0.5 s | 2 s, 0.4 GB | 2.5 s, 0.7 GB |
| 2 | 0.2 s | 0.7 s | 3 s, 0.3 GB | 3.5 s, 0.5 GB |
| 3 | 0.3 s | 1 s | 7 s, 0.5 GB | 10 s, 0.7 GB |
| 4 | 0.5 s | 2 s | 15 to 20 s, 0.8 GB | 20 s, 2 GB |
| 5 | 0.7 s | 3 s | 40 s, 1.2 GB | 50 s, 3.3 GB |
| 6 | 0.9 s | 4 s | 65 s, 1.7 GB | 85 s, 4.7 GB |

- A slope makes amounts, averages and errors take up to four times as long.
- A million weights, under a map that goes from 100 by 100 cells to 70 by 70, take about 0.2 s and 90 MB. If the map has a million bins too, building the mapping takes up to 2 s, and each call about 1 s more than without weights.
- With the scatter, one count that's split 10,000 ways takes about 0.01 s, and a million ways 2.5 s and 0.7 GB. Splitting the result again takes more, such as 6 s and 2.3 GB for a count that was split a million ways.
- One call may join some axes and split another, as when a year's map goes to a total for each day. Old bins that divide alike are then added up first, for counts, coverage, errors, the scatter and correlations. A million cells go to 365 daily counts in under 1 s and 0.3 GB with all of those, in any order of the axes. If there are a million new bins too, allow 2 to 11 s and 0.9 GB.

Some calls are much slower, and each has a way around it.

- Counts are slow if four or more axes change. Use `amounts`, or change one axis in each call, which takes under 2 s for a million. Each call rounds, so a count may then end up more than 1 from its fair share.
- Joining some axes and splitting another is slow with a slope or weights. Taking a map of just 180 by 360 to 365 days takes 25 s and 1.1 GB for counts, more with the scatter, and minutes to list correlations. Join in one call, and split in the next. The split then goes by the joined bins' slope or weights, and not by each cell's.
- The values of amounts and averages are slow on such a mapping, even with neither. A million cells to 365 days take 3 to 8 s, in proportion to cells times days. Here too, join in one call and split in the next.
- `correlations()` is long and slow if a bin is split thousands of ways. It looks at every pair, even if the scatter leaves none to list, and takes 6 s for 10,000 pieces. Ask for the pairs that you need, with `correlation(a, b)`.
- If weights have split a count hundreds of ways along two axes, with the scatter, then summing its rows and splitting them again can take gigabytes. Rebin from the old grid instead.

## What's proved
These hold for every call that returns, with or without a slope or weights. A new edge that counts as an old one is taken to be at that old one. Along an axis that wraps, which edges count as the same and which bins overlap are only tested.

**Values**
- The new counts, `outside` and `withheld` add up exactly to the old counts, and none is negative. Rounding hands out all of each old bin, and no more.
- A count only goes to a new bin that its old bin overlaps, and only goes outside if its old bin sticks out. So no new bin holds more than the old bins that overlap it did. Likewise, `overlaps` lists no bin that isn't overlapped.
- If no amount or average is negative, then no new value is, and nor is `outside` or `withheld`.
- If the new edges are the old ones, or count as them, you get your own counts, amounts or averages back, with the same bins missing and nothing outside or withheld.
- Each new edge that's near enough to an old one counts as it, and no other edge is moved.

**Coverage**
- A new bin is missing exactly when the coverage reported for it is 0, or less than is required. If none is missing, nothing is withheld.
- A new bin that overlaps only missing values has a coverage of 0.
- If there are no weights and no axis wraps, a new bin's coverage is the share of it that lies within the old edges, to within 2e-9, and is 0 if none of it does. Missing values can only lower it.

**Weights**
- A weightless part has no share of a bin that has weight, and a bin with no weight goes by widths. Only the step from weights to shares is proved. Finding each part's weight, and moving the values by those shares, are only tested.

**The scatter**
- Asking for it changes no count and no coverage, nor what's outside or withheld.
- If you pass errors, the same bins have one with the scatter as without, and no bin's error is smaller. Everything else about the size of an error is only tested, with or without the scatter. That includes correlations, errors of sums, and the errors that you get if you pass none.

**Refusals**
- Weights are refused if one is negative or isn't finite, if there's the wrong number of them, or if their number of axes or a period differs from the mapping's.
- A limited slope is refused if the mapping has weights.
- Apart from that, `counts` only refuses the wrong number of counts, a negative one, or a total that doesn't fit in an Int. On unchanged edges, `amounts` and `averages` accept all valid values. Both are proved for calls that pass no errors. That valid errors, axes, weights and mappings are accepted is only tested.

## What's only tested
`stet test --scripts` runs the tests, and `stet prove` checks the proofs above.

**Values**
- How much of an old bin goes to each new one is only tested. Amounts and averages with no slope agree with a model that counts unit cubes, in one to three dimensions, with axes that wrap or fall and with missing values.
- Amounts and averages keep their totals, apart from float rounding and the distance between edges that count as the same. Averages stay within the old range.
- Splitting bins and rejoining them gives the old counts back.

**Rounding**
- Each new count, each band, `outside` and `withheld` keep [their bounds](#how-counts-are-rounded), with wrapping and missing values, and with up to 10^12 counts behind them. Without a slope, that's checked against exact fractions, also beside counts that fill an Int. With one, and on a million bins, it's checked against `amounts`.
- On repeating data, other totals stay within six standard deviations of chance, apart from the kind that's named under [Limits](#rounding-counts).

**Coverage**
- How far missing values lower a bin's coverage is only tested, and so is coverage along an axis that wraps. Both agree with the model of unit cubes.
- A bin with a hole in its data isn't fully covered, even if it ends at 1e300, and one that's only short by a rounding error is. A gap that's wider than a thousandth of the old bin that it's in or beside is a hole.

**Edges**
- No amount, average, error or correlation crosses a shared edge. Along an axis that wraps, the right edges count as the same, and the right bins overlap. The tests draw edges 5% to either side of the limit.
- Edges from t to t + p go all the way around, rising or falling, up to 10^11 periods from 0. A real excess is refused, and a real gap stays open.

**Slopes**
- A slope is exact on a straight ramp, away from the grid's ends.
- With a slope, values, coverage, errors and correlations are the same in any unit, on data that's full of ties, in one to three dimensions and up to a million widths from 0.

**Errors**
- Covariances agree with nudging each old value in turn, where no two values tie. They and the total's error survive two rebinnings.
- Splitting bins and rejoining them gives the old errors back, and unchanged axes return identical errors.

**Weights**
- Coverage, amounts, averages and their errors agree with a model that weighs unit cubes, in one to three dimensions, with axes that wrap or fall and with missing values.
- No count or amount lands in a weightless part of a bin that has weight, and no such part affects an average, even if the weights' edges are nearly a billionth of a bin off.
- Counts keep their bounds against `amounts`, amounts keep their total, and unchanged or rejoined bins get their errors back.
- A hole that has any weight isn't forgiven, and a rounding error is.

**The scatter**
- Its variances and covariances agree with its formula, with weights, wrapping and missing values. With a slope, its variances do.
- Flat Poisson counts get the root of their fair count, even with extreme edges or a million bins, and aren't correlated.
- Unchanged edges bring no scatter, rejoined pieces lose it, and a missing bin has no error.

**Refusals**
- Where the edges differ, valid amounts and averages are only refused if they're too large for a float.
- Weights that don't span both grids are refused, and valid ones aren't, unless their total overflows.
- Valid input doesn't cause a panic or an endless loop, even with edges from 1e-319 to 1e307.

**Large calls**
- Where one call joins some axes and splits another, coverage, the bounds on counts, covariances and the scatter agree with the models above. With no slope or weights, such calls take seconds and under 1 GB, on up to three million old bins.
- Taking errors to a coarse grid and back needs memory in proportion to the bins.

## What's checked at run time
Each call checks that its indexes are in range, and that no integer overflows. It also checks that a share is from 0 to 1, and that an old bin has at least one overlap. A bug there would be a panic. Along an axis that doesn't wrap, `Mapping` checks that the new edges are still in order once they're put on the old ones, and a bug there would be a refusal.
