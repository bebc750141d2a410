# Reviews
Bugs 1 to 4 and item 8 have since been fixed. For bug 5, README.md now gives the real times.

## 2027-01-08, at 55d74e2
Two bugs. I saw no panic, no lost count, and no wrong value or coverage.

### What I tried
All of it went through an optimized caller of the public API, which isn't committed.
- 40,000 random cases against a model of my own, in one to three dimensions, with weights, weightless bins, missing values, the scatter, axes that wrap or fall, and edges that differ by rounding. Amounts and averages went through up to three rebinnings. Values, coverage, `outside`, `withheld`, every covariance and the list of correlated pairs all agreed.
- 6,000 cases with a limited slope and many ties. Totals, the bounds on rounding, the range of averages and rejoining all held. Scaling the edges by 0.1 changed no value, but did change errors (bug 1).
- Times and memory for up to a million bins in up to four dimensions, for chains of rebinnings, and for joining some axes while splitting another (bug 2).
- Gaps that README.md and NOTES.md name. Those that I saw do harm are listed last.

### Bug 1: with a limited slope, the errors depend on the unit of the edges
**Input.** Counts `[50, 100, 100]` with Poisson errors and `Options { slope: :limited }`. The middle bin is halved, once in eV and once in keV. Both give `[50, 50, 50, 100]`.

| Edges | Errors of the two halves | With `scatter: true` | Their correlations with the last bin, without the scatter |
|-|-|-|-|
| `[0, 100, 200, 300]` to `[0, 100, 150, 200, 300]` | 5.000, 5.000 | 7.071, 7.071 | None |
| `[0, 0.1, 0.2, 0.3]` to `[0, 0.1, 0.15, 0.2, 0.3]` | **7.906, 3.536** | **9.354, 6.124** | **-0.32, 0.71** |

**Right answer.** The same errors in both rows, since it's the same data on the same bins. The middle bin is level with its neighbor, and a slope may not pass that, so it's flat and the first row is the one to expect.

**What it did.** It gave errors 58% higher and 29% lower, with no warning. Writing the last old edge as `3 * 0.1` brings back the first row, though README.md gives that and `0.3` as its example of one edge.

Small counts tie often. I halved 1,000 channels of about 5 random events each, and 168 of the 2,000 errors differed by over 10% between edges `i * 100` and `i / 10`, by factors from 0.60 to 1.58. Of the 6,000 cases above, the unit changed the errors of amounts in 99, and of averages in 4.

### Bug 2: counts take minutes and many gigabytes if one call joins some axes and splits another
**Input.** A map of one year's counts, 1,000 in each cell, goes to a total for each day. The old axes are `[0, 1, …, rows]`, `[0, 1, …, columns]` and `[0, 365]`. The new ones are `[0, rows]`, `[0, columns]` and `[0, 1, …, 365]`. The call is `rebin.counts(mapping, values)`, with no options or errors.

**Right answer.** 365 counts within seconds. README.md says that a million bins take "up to 4 s for counts", and names no such exception. At 360 by 720, `amounts` takes 0.6 s on the same mapping, and `counts` takes 0.02 s if one call joins the map and a second splits the year.

**What it did.**

| Map | Old bins | Time | Memory |
|-|-|-|-|
| 360 by 720 | 259,200 | 58 s | 5.7 GB |
| 720 by 720 | 518,400 | 135 s | 11.5 GB |
| 1,000 by 1,000 | 1,000,000 | I stopped it after 14 s | Past 12 GB |

Two dimensions show it too: even grids of 100,000 by 10 to 1 by 1,000 took 69 s and 4.7 GB, against 0.1 s in two calls. With the scatter, a map of just 180 by 360 took 16 s and 4.2 GB.

### For the owner to decide
These follow the rules as they're written, but could hurt a user.
1. **Splitting small counts in two calls gives misleading scatter.** Take `[3]` with Poisson errors on `[0, 100]`, and ask for the scatter each time. Split straight into 100 bins, each has an error of 0.173 and none is correlated. Split into 10 and then 100, the errors are 0.305 where the first call's lot put a count, and 0.055 elsewhere. The formula holds, with the rounded count as N, but README.md doesn't warn of this. Should it?
2. **The scatter's memory with weights.** README.md warns of "gigabytes". I split one count n by n by random weights, summed its rows and split them again. That took 550 MB at n = 300 and 4.2 GB at 600, which points to about 20 GB for the million bins that the ticket asks for. Is a warning enough?
3. **`correlations()` can take minutes to return an empty list.** For one Poisson count with its scatter, it took 8 s at 10,000 pieces and 60 s at 30,000. README.md only says that the list is long if a bin is split many ways.
4. **Rounded edges can still fill a bin that has no data.** README.md names 32-bit edges, but 64-bit timestamps do it too. Averages `[none, 20]` from `[1700000000.1, 1700000000.1 + 0.1, 1700000000.3]` to `[1700000000.1, 1700000000.2, 1700000000.3]`, with a `required_coverage` of 0, give `[20, 20]`. The first has a coverage of 0.000002. Should edges that are a float's last bit apart count as one, as they do on an axis that wraps?
5. **An open band can hide missing ages.** As README.md says, `[100]` from `[85, 1e12]` to `[65, 1e12]` gives 100 with a coverage of 1, though there's no data for ages 65 to 85.
6. **A night that's written `[22, 6]` gives the day's count.** README.md says so too. `[1, 100, 100, 1]` on `[0, 6, 12, 18, 24]`, with a period of 24, gives 201.

## 2027-01-08, a second review, at aba9bf1
Three more bugs, numbered on from those above, which are still open. Bug 3 resembles bug 1, and bugs 4 and 5 resemble bug 2, but a fix for the inputs above could miss them. I saw no panic and no lost count.

### What I tried
All of it went through a separate project that added the package, and isn't committed.
- 60,000 cases in one dimension, each on whole-number edges and again on rounded degrees, radians, hours or days, up to 365 turns apart, with weights or a slope. Refusals, values, coverage and errors agreed. In 8, the list of correlated pairs differed. In the two of those that I read, the extra coefficients were below 1e-12.
- 6,000 cases with a slope and no ties, in two to four dimensions, with the axes swapped, reversed or started at another edge. Values, errors and coverage agreed.
- 100 chains of 30 rebinnings around a circle. Errors and correlations agreed with sending each old bin through by itself.
- 150 small grids of counts, each rounded with 1,500 seeds. No bin leaned, and each was less than 1 from fair.
- Slopes with many ties in up to four dimensions, in two units (bug 3). Times for `correlations` (bug 4), and for up to six dimensions (bug 5).
- Gaps that README.md and NOTES.md name, and the first review didn't list.

### Bug 3: with a limited slope in three dimensions, the counts themselves depend on the unit of the edges
**Input.** A cube of 3 by 3 by 3 counts, with `Options { slope: :limited }`. Its middle cell is halved along each axis. All three axes have the edges in the table.
```
[800,   0, 800,   800,  400, 800,   800,  800, 800,
 800, 400, 800,   700,  800, 800,   800, 2000, 800,
 800, 800, 800,   800, 2000, 800,   800,  800, 800]
```

| Edges | New counts |
|-|-|
| `[0, 100, 200, 300]` to `[100, 150, 200]` | `[50, 50, 100, 100, 100, 100, 150, 150]` |
| `[0, 0.1, 0.2, 3 * 0.1]` to `[0.1, 0.15, 0.2]` | The same |
| `[0, 0.1, 0.2, 0.3]` to `[0.1, 0.15, 0.2]` | **`[75, 75, 100, 100, 100, 100, 125, 125]`** |

**Right answer.** The first row each time. It's the same data on the same bins, and that row's edges are exact.

**What it did.** It moved four counts by 25 each, which is 50% of the smallest, with no warning. Amounts do it too. I halved every cell of a 30 by 30 by 30 cube with about 5 random events in each, and 344 of the 216,000 amounts differed between edges `i * 100` and `i / 10`, by up to 14%. I saw it in four dimensions as well, but not in one or two, nor for averages.

### More on bug 1: it doesn't need values that tie
On bug 1's edges, Poisson counts `[100, 200, 500]` give `[100, 75, 125, 500]` in both units. The two halves have errors of 7.235 and 7.235 in eV, but **4.330 and 10.897** in keV. They should be the same. README.md only warns of ties between values.

### Bug 4: listing correlations takes minutes if a mapping joins some axes and splits another
**Input.** The old axes are `[0, 1, …, 180]`, `[0, 1, …, 360]` and `[0, 365]`, which is just 64,800 bins. The new ones are `[0, 180]`, `[0, 360]` and `[0, 1, …, 365]`. The call is `rebin.correlations(mapping, :amounts)`. No counts are involved.

**Right answer.** The 66,430 pairs of 365 days, within seconds. Joining the map's amounts with errors in one call, splitting the year in another and then listing the pairs takes 0.02 s in all.

**What it did.** It took 104 s and 730 MB. On the same mapping, `amounts` with independent errors took 1.2 s, and its result's `correlations()` then took 148 s.

### Bug 5: a million counts take up to a minute if four or more axes change
**Input.** Every axis runs evenly from 0 to 1, and goes from n bins to n - 1. Every count is 100. The call is `rebin.counts(mapping, values)`, with no options or errors.

**Right answer.** README.md offers "any number of dimensions", and says that a million bins take "up to 4 s for counts". In six dimensions, `amounts` takes 0.6 s, and `counts` takes 6 s in all if each axis is changed in a call of its own.

**What it did.**

| Dimensions | n | Time | Memory |
|-|-|-|-|
| 3 | 100 | 6 s | 0.5 GB |
| 4 | 32 | 14 s | 0.8 GB |
| 5 | 16 | 35 s | 1.2 GB |
| 6 | 10 | 49 s | 1.7 GB |

### For the owner to decide
These follow the rules as they're written, but could hurt a user.

7. **A slope can make a piece look far more certain than it is.** Take averages `[0, 10, 11]` with errors `[0.1, 5, 0.1]`, from `[0, 1, 2, 3]` to `[1, 1.9, 2]`, with a limited slope. The last bin gets 10.9 ± 0.51. When I drew the old values 20,000 times with those errors, it varied by 4.4. Halving the middle of Poisson `[90, 99, 100]` gives errors of 7.9 and 3.5, where the draws give 5.0 and 4.9. README.md only says "to first order". Should it warn against a slope where neighbors differ by less than their errors?
8. **One whole period isn't whole if it starts at a Julian date.** With t = 2460000.5, take counts `[100, 100]` from `[t, t + p / 2, t + p]` to `[0, p / 2, p]`, both wrapping with period p. At p = 0.06 that gives `[100, 100]`. At 0.07 the first bin is missing and 100 are withheld, and at 0.055 the edges are refused for spanning more than one period. Should a span that's within float rounding of the period close the axis?
9. **A rounded edge of the weights can move a whole count.** This is item 4 with weights. Let a = 1700000000.1 and b = 1700000000.3. Counts `[0, 100]` go from `[a, a + 0.1, b]` to `[a + 0.1, 1700000000.25, b]`. Weights `[1, 0]` on the old edges give `[50, 50]`, but on `[a, 1700000000.2, b]` they give `[100, 0]`.
10. **The total that "may lean" can double.** Take two sexes by 1,000 bands on `[0, 1, …, 1000]`, with counts 0, 1, 0, 1, … for the first and 1, 0, 1, 0, … for the second. Move the bands to `[0.5, 1.5, …, 999.5]`, where each bin's fair count is 0.5. All 500 of the first sex land in every second band, whose fair total is 250.
11. **Separate calls on sparse counts can all miss the likely bin.** `[1]` from `[0, 10]` to `[0, 9, 10]` always gives `[0, 1]`, so a thousand such districts, rebinned one at a time, put every event in the bin that should get a tenth. README.md does say to use one call, but data that arrives a day at a time can't. Should a caller be able to pass a seed?
12. **An open band that ends at the largest float gets averages refused.** `[2, 15]` from `[65, 85, F64.max_value()]` to `[65, 75, 85]` fails with `too_large`, though neither new bin touches that band. NOTES.md allows this, since `outside` overflows.
