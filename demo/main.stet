// Moves a town's population onto another survey's age bands, and a ring of temperatures onto other
// longitudes.
import rebin { Axis, Mapping, Options, Uncertainty }

fn print_population() {
  bands = Axis([0, 15, 25, 45, 65, 75, 100])
  mapping = Mapping([Axis([0, 18, 30, 50, 70, 90])], [bands])
  people: List<Int?> = [4210, 3105, 5980, 4470, 1833]
  options = Options { slope: :limited, required_coverage: 0.9 }
  rebinned = rebin.counts(mapping, people, options, Uncertainty.poisson(people))
  errors = rebinned.uncertainty else panic("errors were passed in")

  for bin, value in rebinned.values {
    ages = "Ages {bands.edges[bin]} to {bands.edges[bin + 1]}"
    if value is some(count) and errors.error(bin) is some(error) {
      Console.print("{ages}: {count} ± {error.to_fixed(0)}")
    } else {
      Console.print("{ages}: missing, {(100.0 * rebinned.coverage[bin]).to_fixed(0)}% covered")
    }
  }

  Console.print("Withheld: {rebinned.withheld}, outside: {rebinned.outside}")
  for pair in errors.correlations() {
    if pair.coefficient.abs() >= 0.2 {
      Console.print("Bands {pair.a} and {pair.b} correlate by {pair.coefficient.to_fixed(2)}")
    }
  }
}

fn print_temperatures() {
  from = Axis.wrapping([0, 90, 180, 270, 360], period: 360)
  to = Axis.wrapping([-60, 60, 180, 300], period: 360)
  rebinned = rebin.averages(Mapping([from], [to]), [12, 20, 16, 8])
  for bin, value in rebinned.values {
    shown = value.map(degrees => degrees.to_fixed(1)) else "missing"
    Console.print("Longitudes {to.edges[bin]} to {to.edges[bin + 1]}: {shown}")
  }
}

fn main() {
  print_population()
  print_temperatures()
}
