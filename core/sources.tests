import random

// Deviations are measured in each bin's unit, so that their products neither overflow nor
// underflow.
fn covariance(sources: [List<Effect>], units: [F64], a: Int, b: Int) -> F64 {
  sources.sum(source => deviation_in(source, a) / units[a] * (deviation_in(source, b) / units[b]))
}

fn deviation_in(source: [Effect], bin: Int) -> F64 {
  source.first_where(effect => effect.bin == bin)?.deviation else 0.0
}

test "condensing keeps every covariance, whatever the size of each bin's error" (seed: u32) {
  var rng = random.new(seed)
  units = List.filled_by(4, _ => 1.0.ldexp(rng.below(1800) - 900))
  sources = List.filled_by(rng.below(60), _ => {
    effects =
      List.filled_by(4, bin => Effect { bin, deviation: F64(rng.below(5) - 2) * units[bin] })
    effects.filter(_ => rng.chance(0.7))
  })

  fewer = condense(sources)
  expect fewer.size <= min(sources.size, 15)
  for a in 0..4 {
    for b in 0..4 {
      expect covariance(fewer, units, a, b).is_near(covariance(sources, units, a, b), 1e-11)
    }
  }
}

test "a bin with the tiniest error doesn't distort another's" {
  source: List<Effect> = [Effect { bin: 0, deviation: 5e-324 }, Effect { bin: 1, deviation: 1 }]
  expect covariance(condense([source, source]), [1, 1], 1, 1).is_near(2, 1e-15)
}

test "sources that move their bins in the same proportions become one" {
  sources = List.filled_by(1000, source => {
    List.filled_by(20, bin => Effect { bin, deviation: F64(source + 1).sqrt() / F64(bin + 3) })
  })

  expect condense(sources).size == 1
}
