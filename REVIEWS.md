# Reviews

## 2027-01-08, at 55d74e2
Two bugs. I saw no panic, no lost count, and no wrong value or coverage.

### What I tried
All of it went through an optimized caller of the public API, which isn't committed.
- 40,000 random cases against a model of my own, in one to three dimensions, with weights, weightless bins, missing values, the scatter, axes that wrap or fall, and edges that differ by rounding. Amounts and averages went through up to three rebinnings. Values, coverage, `outside`, `withheld`, every covariance and the list of correlated pairs all agreed.
- 6,000 cases with a limited slope and many ties. Totals, the bounds on rounding, the range of averages and rejoining all held. Scaling the edges by 0.1 changed no value, but did change errors (bug 1).
- Times and memory for up to a million bins in up to four dimensions, for chains of rebinnings, and for joining some axes while splitting another (bug 2).
- Gaps that README.md and NOTES.md name. Those that I saw do harm are listed last.

### Bug 1: with a limited slope, the errors depend on the unit of the edges
**Input.** Counts `[50, 100, 100]` with Poisson errors and `Options { slope: :limited }`. The middle bin is halved, once in eV and once in keV. Both give `[50, 50, 50, 100]`.

| Edges | Errors of the two halves | With `scatter: true` | Their correlations with the last bin, without the scatter |
|-|-|-|-|
| `[0, 100, 200, 300]` to `[0, 100, 150, 200, 300]` | 5.000, 5.000 | 7.071, 7.071 | None |
| `[0, 0.1, 0.2, 0.3]` to `[0, 0.1, 0.15, 0.2, 0.3]` | **7.906, 3.536** | **9.354, 6.124** | **-0.32, 0.71** |

**Right answer.** The same errors in both rows, since it's the same data on the same bins. The middle bin is level with its neighbor, and a slope may not pass that, so it's flat and the first row is the one to expect.

**What it did.** It gave errors 58% higher and 29% lower, with no warning. Writing the last old edge as `3 * 0.1` brings back the first row, though README.md gives that and `0.3` as its example of one edge.

Small counts tie often. I halved 1,000 channels of about 5 random events each, and 168 of the 2,000 errors differed by over 10% between edges `i * 100` and `i / 10`, by factors from 0.60 to 1.58. Of the 6,000 cases above, the unit changed the errors of amounts in 99, and of averages in 4.

### Bug 2: counts take minutes and many gigabytes if one call joins some axes and splits another
**Input.** A map of one year's counts, 1,000 in each cell, goes to a total for each day. The old axes are `[0, 1, …, rows]`, `[0, 1, …, columns]` and `[0, 365]`. The new ones are `[0, rows]`, `[0, columns]` and `[0, 1, …, 365]`. The call is `rebin.counts(mapping, values)`, with no options or errors.

**Right answer.** 365 counts within seconds. README.md says that a million bins take "up to 4 s for counts", and names no such exception. At 360 by 720, `amounts` takes 0.6 s on the same mapping, and `counts` takes 0.02 s if one call joins the map and a second splits the year.

**What it did.**

| Map | Old bins | Time | Memory |
|-|-|-|-|
| 360 by 720 | 259,200 | 58 s | 5.7 GB |
| 720 by 720 | 518,400 | 135 s | 11.5 GB |
| 1,000 by 1,000 | 1,000,000 | I stopped it after 14 s | Past 12 GB |

Two dimensions show it too: even grids of 100,000 by 10 to 1 by 1,000 took 69 s and 4.7 GB, against 0.1 s in two calls. With the scatter, a map of just 180 by 360 took 16 s and 4.2 GB.

### For the owner to decide
These follow the rules as they're written, but could hurt a user.
1. **Splitting small counts in two calls gives misleading scatter.** Take `[3]` with Poisson errors on `[0, 100]`, and ask for the scatter each time. Split straight into 100 bins, each has an error of 0.173 and none is correlated. Split into 10 and then 100, the errors are 0.305 where the first call's lot put a count, and 0.055 elsewhere. The formula holds, with the rounded count as N, but README.md doesn't warn of this. Should it?
2. **The scatter's memory with weights.** README.md warns of "gigabytes". I split one count n by n by random weights, summed its rows and split them again. That took 550 MB at n = 300 and 4.2 GB at 600, which points to about 20 GB for the million bins that the ticket asks for. Is a warning enough?
3. **`correlations()` can take minutes to return an empty list.** For one Poisson count with its scatter, it took 8 s at 10,000 pieces and 60 s at 30,000. README.md only says that the list is long if a bin is split many ways.
4. **Rounded edges can still fill a bin that has no data.** README.md names 32-bit edges, but 64-bit timestamps do it too. Averages `[none, 20]` from `[1700000000.1, 1700000000.1 + 0.1, 1700000000.3]` to `[1700000000.1, 1700000000.2, 1700000000.3]`, with a `required_coverage` of 0, give `[20, 20]`. The first has a coverage of 0.000002. Should edges that are a float's last bit apart count as one, as they do on an axis that wraps?
5. **An open band can hide missing ages.** As README.md says, `[100]` from `[85, 1e12]` to `[65, 1e12]` gives 100 with a coverage of 1, though there's no data for ages 65 to 85.
6. **A night that's written `[22, 6]` gives the day's count.** README.md says so too. `[1, 100, 100, 1]` on `[0, 6, 12, 18, 24]`, with a period of 24, gives 201.
