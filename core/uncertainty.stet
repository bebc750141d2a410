// The errors of a grid's values, and how they're correlated.
import ./problem { Problem }
import ./sources { Effect, cancellation }
import ./sum { Sum }

// Copying this many terms costs less than condensing them.
const few_terms = 16

// Each bin's error is a sum of multiples of independent sources, whose variances are all 1. That's
// much smaller than a covariance matrix, where a bin that's split into n needs n * n entries, and
// rounding can never make a variance negative.
pub type Uncertainty {
  bins: List<Mix?>,
  source_count: Size,

  // Scatter is meant to cancel, in a rejoined count and in the covariance of a Poisson count's
  // pieces. Where there's some, what rounding leaves of such a sum is dropped.
  has_scatter: Bool = false,
}

// The terms are in order of their sources, with no source twice and no deviation of 0.
type Mix { terms: List<Term>, error: F64 }

// A source, and how far it moves the bin, as in an Effect.
internal data Term { source: Size, deviation: F64 }

// Here a < b.
pub data Correlation { a: Size, b: Size, coefficient: F64 }

// Takes a standard error for each bin, or none for a bin that's missing.
pub fn Uncertainty.independent(errors: [F64?]) -> Uncertainty fails Problem {
  var bins = List<Mix?>()
  for bin, error in errors {
    if error is some(deviation) and not (deviation.is_finite() and deviation >= 0.0) {
      fail :bad_error(bin)
    }

    bins.push(error.map(deviation => Mix([Term { source: bin, deviation }])))
  }

  Uncertainty { bins, source_count: errors.size }
}

// Gives each count the usual error of independent events, which is its square root.
pub fn Uncertainty.poisson(counts: [Int?]) -> Uncertainty fails Problem {
  if counts.find_where(count => count is some(n) and n < 0) is some(bin) {
    fail :negative_count(bin)
  }

  Uncertainty.independent(counts.map(count => count.map(n => F64(n).sqrt())))
}

// Gives an error of 0 to each bin that has a value.
pub fn exact(has_value: [Bool]) -> Uncertainty {
  bins = has_value.map(has => if has { some(Mix { terms: [], error: 0.0 }) } else { none })
  Uncertainty { bins, source_count: 0 }
}

pub fn Uncertainty.bin_count(self) -> Size { @bins.size }

// Returns a bin's standard error, or none if the bin is missing.
pub fn Uncertainty.error(self, bin: Int) -> F64? {
  require 0 <= bin < @bins.size

  @bins[bin]?.error
}

pub fn Uncertainty.errors(self) -> List<F64?> { @bins.map(mix => mix?.error) }

// Returns the standard error of the sum of these bins, or none if one of them is missing.
pub fn Uncertainty.error_of_sum(self, bins: [Int]) -> F64? {
  require bins.all(bin => 0 <= bin < @bins.size)

  var terms = List<Term>()
  for bin in bins { terms.extend((try @bins[bin]).terms) }
  @mix_of(terms).error
}

// Returns none if either bin is missing.
pub fn Uncertainty.covariance(self, a: Int, b: Int) -> F64? {
  require 0 <= a < @bins.size, 0 <= b < @bins.size

  first = try @bins[a]
  second = try @bins[b]
  @correlation_of(first, second) * first.error * second.error
}

// Returns a number from -1 to 1, or none if either bin is missing or has an error of 0.
pub fn Uncertainty.correlation(self, a: Int, b: Int) -> F64? {
  require 0 <= a < @bins.size, 0 <= b < @bins.size

  first = try @bins[a]
  second = try @bins[b]
  if first.error == 0.0 or second.error == 0.0 { none } else { @correlation_of(first, second) }
}

// Lists each pair of bins whose errors are correlated, in order.
pub fn Uncertainty.correlations(self) -> List<Correlation> {
  var sharers = List.filled(@source_count, List<Size>())
  for bin, mix in @bins {
    for term in (mix else continue).terms { sharers[term.source].push(bin) }
  }

  var pairs = List<Correlation>()
  for a, mix in @bins {
    var later = Set<Size>()
    for term in (mix else continue).terms {
      bins = sharers[term.source]
      later.extend(bins[bins.partition_point(b => b <= a)..])
    }

    for b in later.keys().sorted() {
      if @correlation(a, b) is some(coefficient) and coefficient != 0.0 {
        pairs.push(Correlation { a, b, coefficient })
      }
    }
  }

  pairs
}

// Some bin has so many sources that they're worth condensing before they're copied.
internal fn Uncertainty.is_bulky(self) -> Bool {
  @bins.any(bin => bin is some(mix) and mix.terms.size > few_terms)
}

// Returns the same errors and covariances, apart from rounding, from fewer sources.
internal fn Uncertainty.condensed(self) -> Uncertainty fails Problem {
  var effects = List.filled(@source_count, List<Effect>())
  for bin, mix in @bins {
    for Term { source, deviation } in (mix else continue).terms {
      effects[source].push(Effect { bin, deviation })
    }
  }

  var sums = @bins.map(mix => mix.map(_ => List<Term>()))
  for source, moved in sources.condense(effects) {
    for Effect { bin, deviation } in moved {
      edit sum = sums[bin] else panic("no source moves a missing bin")
      sum.push(Term { source, deviation })
    }
  }

  @with_bins(sums)
}

// Adds a multiple of a bin's error to a sum of terms. The bin isn't missing.
internal fn Uncertainty.add_terms(self, edit sum: List<Term>, bin: Int, times: F64) {
  mix = @bins[bin] else panic("a bin that has a value has an error")
  for term in mix.terms { sum.push(Term { ..term, deviation: term.deviation * times }) }
}

// Returns the errors of other bins, each of which is a sum of terms from these.
internal fn Uncertainty.with_bins(self, take sums: List<List<Term>?>) -> Uncertainty fails Problem {
  var bins = List<Mix?>()
  for sum in take sums { bins.push(sum.map(terms => @mix_of(terms))) }
  if bins.any(bin => bin is some(mix) and not mix.error.is_finite()) { fail :too_large }
  Uncertainty { bins, source_count: @source_count, has_scatter: @has_scatter }
}

// Adds a source of scatter, independent of the others. It moves no bin twice, and no missing one.
internal fn Uncertainty.add_source(edit self, effects: [Effect]) {
  claim @is_at_least(old self)

  for Effect { bin, deviation } in effects {
    edit mix = @bins[bin] else panic("no source moves a missing bin")
    if deviation != 0.0 {
      mix.terms.push(Term { source: @source_count, deviation })
      error = mix.error.hypot(deviation)
      if error > mix.error { mix.error = error }  // No rounding in `hypot` may lower it.
    }
  }

  @source_count += 1
  @has_scatter = true
}

fn Uncertainty.mix_of(self, take terms: List<Term>) -> Mix {
  Mix(if @has_scatter { net_terms(terms) } else { terms })
}

// Returns one term for each source, whose deviation is 0 if that source's terms cancel.
fn net_terms(take terms: List<Term>) -> List<Term> {
  terms.sort_by(term => term.source)
  terms.chunks_by(term => term.source).map(run => {
    var sum = Sum()
    for term in run { sum.add(term.deviation) }
    noise = run.sum(term => cancellation * term.deviation.abs())
    Term {
      source: run[0].source,
      deviation: if sum.value().abs() < noise { 0.0 } else { sum.value() },
    }
  })
}

fn Uncertainty.correlation_of(self, a: Mix, b: Mix) -> F64 {
  coefficient = a.correlation(b)
  if @has_scatter and coefficient.abs() < cancellation { 0.0 } else { coefficient }
}

// The terms may be in any order, and may repeat a source.
fn Mix.new(take terms: List<Term>) -> Mix {
  terms.sort_by(term => term.source)
  var merged = List<Term>()
  for term in terms {
    if edit merged.last() is some(last) and last.source == term.source {
      last.deviation += term.deviation
    } else {
      merged.push(term)
    }
  }

  merged.retain(term => term.deviation != 0.0)

  // Squaring the deviations would overflow or underflow long before they do.
  var error = 0.0
  for term in merged { error = error.hypot(term.deviation) }
  Mix { terms: merged, error }
}

// Returns 0 if the two share no source.
fn Mix.correlation(self, other: Mix) -> F64 {
  if @terms.size <= other.terms.size { agreement(self, other) } else { agreement(other, self) }
}

// Looks up each term of the short mix in the long one. The clamp only undoes rounding.
fn agreement(short: Mix, long: Mix) -> F64 {
  var total = 0.0
  for term in short.terms {
    at = long.terms.partition_point(other => other.source < term.source)
    if long.terms.get(at) is some(other) and other.source == term.source {
      total += (term.deviation / short.error) * (other.deviation / long.error)
    }
  }

  total.clamp(-1.0, 1.0)
}

// The same bins are missing in both, and none has a smaller error here.
pub spec fn Uncertainty.is_at_least(self, other: Uncertainty) -> Bool {
  @bins.size == other.bins.size and every bin, mix in @bins {
    if other.bins[bin] is some(before) {
      mix is some(after) and (identical(after.error, before.error) or after.error > before.error)
    } else {
      mix is none
    }
  }
}
