// Helpers for calling the package, and for reading what it returns.
import rebin { Kind, Mapping, Options, Rebinned, Share, Slope, Uncertainty }

pub const any_coverage = Options { required_coverage: 0.0 }

pub fn each_slope(required_coverage: Share) -> Options {
  Options { required_coverage, slope: each(Slope.all) }
}

pub fn each_option() -> Options { each_slope(each(0.0, 0.6, 1.0)) }

pub fn rebin_as(
  kind: Kind,
  mapping: Mapping,
  values: [F64?],
  options: Options = Options {},
  errors: Uncertainty? = none,
) -> Rebinned<F64> {
  match kind {
    :amounts => rebin.amounts(mapping, values, options, errors)
    :averages => rebin.averages(mapping, values, options, errors)
  }
}

pub fn errors_of<T>(rebinned: Rebinned<T>) -> Uncertainty {
  rebinned.uncertainty else panic("errors were passed, or the scatter was asked for")
}

// Returns numbers to three decimals.
pub fn shown(numbers: [F64?]) -> Text {
  numbers.map(number => number?.to_fixed(3) else "missing").join(" ")
}

pub fn shown_errors<T>(rebinned: Rebinned<T>) -> Text { shown(errors_of(rebinned).errors()) }
