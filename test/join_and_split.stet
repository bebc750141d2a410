// Calls that join some axes and split another have to take seconds, and under 1 GB.
import random
import rebin { Axis, Correlation, Kind, Mapping, Options, Uncertainty }
import unix
import ../tests/grids { even_axis, unit_bins }

const max_seconds = 10.0
const max_bytes = 1_000_000_000

type Failure = wrong(Text) | too_costly(Text)

fn check(name: Str, is_right: Bool) {
  if not is_right { fail Failure.wrong(name) }
}

// Returns the processor time so far, which other scripts can't add to, and the peak of memory.
fn usage() -> (F64, Int) {
  :ok(user, system, bytes) = Process.resource_usage() else panic("a process can read its usage")
  (F64(user + system) / 1e6, bytes)
}

fn within_limits<T, E>(name: Str, call: fn() -> T fails E, seconds: F64 = max_seconds) -> T {
  (start, _) = usage()
  answer = call()
  (end, bytes) = usage()
  Console.print("{name}: {(end - start).to_fixed(2)} s, {bytes / 1_000_000} MB so far")
  if end - start > seconds or bytes > max_bytes { fail Failure.too_costly(name) }
  answer
}

// Takes a year's map to a total for each day.
fn map_to_days(rows: Size, columns: Size) -> Mapping {
  Mapping(
    [unit_bins(rows), unit_bins(columns), even_axis(0, 365, 1)],
    [even_axis(0, F64(rows), 1), even_axis(0, F64(columns), 1), unit_bins(365)],
  )
}

fn all_are(errors: Uncertainty?, expected: Str) -> Bool {
  errors is some(found) and found.errors().all(error => error?.to_fixed(3) == expected)
}

fn run_daily_counts() {
  whole = within_limits("daily counts", () => {
    rebin.counts(map_to_days(360, 720), List<Int?>.filled(360 * 720, 1000))
  })

  check("each day", whole.values.all(count => count == 710_136 or count == 710_137))
  check("the year", whole.values.sum(count => count else 0) == 259_200_000)

  counts = List<Int?>.filled(180 * 360, 1000)
  (mapping, errors) = (map_to_days(180, 360), Uncertainty.poisson(counts))
  quarter = within_limits("daily scatter", () => {
    rebin.counts(mapping, counts, uncertainty: errors, scatter: true)
  })

  check("each day of a quarter", quarter.values.all(count => count == 177_534 or count == 177_535))
  check("the scatter", all_are(quarter.uncertainty, "421.348"))
}

fn ties_every_day(pairs: [Correlation]) -> Bool {
  pairs.size == 66_430 and pairs.all(pair => pair.coefficient.is_near(1, 1e-9))
}

fn run_daily_correlations() {
  (mapping, ones) = (map_to_days(180, 360), List<F64?>.filled(180 * 360, 1.0))
  days = rebin.amounts(mapping, ones, uncertainty: Uncertainty.independent(ones))
  errors = days.uncertainty else panic("errors were passed")
  check("daily errors", all_are(errors, "0.697"))

  of_result = within_limits("the result's pairs", () => errors.correlations())
  of_mapping = within_limits("the mapping's pairs", () => rebin.correlations(mapping, :amounts))
  check("daily correlations", ties_every_day(of_result) and ties_every_day(of_mapping))
}

// Each change is an old axis and a new one. Returns a mapping that starts with each of them.
fn in_each_order(changes: [(Axis, Axis)]) -> List<Mapping> {
  List.filled_by(changes.size, first => {
    ordered = changes[first..] + changes[..first]
    Mapping(ordered.map(((from, _)) => from), ordered.map(((_, to)) => to))
  })
}

// Rebins uneven counts, half of them missing, with their errors and scatter.
fn run_counts(name: Str, changes: [(Axis, Axis)], seconds: F64 = max_seconds) {
  var rng = random.new(1)
  for mapping in in_each_order(changes) {
    counts = List.filled_by(mapping.old_bin_count, _ => {
      if rng.chance(0.5) { some(rng.below(1000)) } else { none }
    })

    whole = within_limits(name, () => {
      options = Options { required_coverage: 0.45 }
      rebin.counts(mapping, counts, options, Uncertainty.poisson(counts), scatter: true)
    }, seconds)

    kept = whole.values.sum(count => count else 0)
    check(name, kept > whole.withheld)
    check(name, kept + whole.outside + whole.withheld == counts.sum(count => count else 0))

    // The variance of a Poisson count is its fair share.
    for bin, value in whole.values {
      count = F64(value else continue)
      check(name, whole.uncertainty?.error(bin) is some(error) and count.is_near(error * error, 1))
    }
  }
}

fn run_correlations(name: Str, changes: [(Axis, Axis)], pair_count: Size) {
  for mapping in in_each_order(changes) {
    for kind in Kind.all {
      check(name, within_limits(name, () => rebin.correlations(mapping, kind)).size == pair_count)
    }
  }
}

fn main() {
  run_daily_counts()
  run_daily_correlations()

  days = (even_axis(0, 365, 1), unit_bins(365))
  cropped = (unit_bins(360), Axis([300.5, 20.5]))
  circle = (even_axis(0, 360, 720, period: 360), Axis.wrapping([-90.2, 3.1, 269.8], 360))
  run_counts("regions that cut cells", [cropped, circle, days])
  run_correlations("their pairs", [cropped, circle, days], pair_count: 730 * 729 / 2)
  run_counts("months to hours", [cropped, circle, (even_axis(0, 365, 12), even_axis(0, 365, 8760))])

  // This has half a million new bins, and takes about 3 s, so it leaves room for a slow machine.
  coarser = (even_axis(0, 1, 300), even_axis(0, 1, 37))
  run_counts("a coarser map", [coarser, coarser, days], seconds: 30)

  // This axis ends up with fewer bins, but its last is split 5,000 ways.
  uneven = (Axis(even_axis(0, 1, 10_000).edges + [5001]), unit_bins(5001))
  run_counts("an open band", [uneven, cropped, (even_axis(0, 1, 1), even_axis(0, 1, 12))])

  (one, many) = (even_axis(0, 1, 1), even_axis(0, 1, 300_000))
  run_counts("a row to a column", [(many, one), (one, many)])
}
