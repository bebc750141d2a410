// A limited slope is exact on a straight ramp, whatever the widths of the bins.
import random
import rebin { Axis, Mapping, Options }
import ./cases { is_close }

// For each bin, the ramp's value at its center, and its volume.
fn ramp(axes: [Axis], gradients: [F64]) -> List<(F64, F64)> {
  var bins: List<(F64, F64)> = [(7.0, 1.0)]
  for at, axis in axes {
    bins = bins.flat_map(((level, volume)) => List.filled_by(axis.bin_count(), i => {
      (a, b) = (axis.edges[i], axis.edges[i + 1])
      (level + gradients[at] * (a + b) / 2.0, volume * (b - a).abs())
    }))
  }

  bins
}

test "a ramp is rebinned exactly, away from the grid's ends" (seed: u32) {
  var rng = random.new(seed), from = List<Axis>(), to = List<Axis>()
  for _ in 0..each(1..4) {
    var edges = List.filled_by(6, i => F64(i) + 0.9 * rng.float())
    to.push(Axis(List.filled_by(4, i => 2.0 + 0.5 * (F64(i) + 0.9 * rng.float()))))
    if rng.chance(0.5) { edges.reverse() }
    from.push(Axis(edges))
  }

  gradients = from.map(_ => rng.normal())
  mapping = Mapping(from, to)
  options = Options { slope: :limited }
  old_bins = ramp(from, gradients)
  averages = rebin.averages(mapping, old_bins.map(((level, _)) => level), options)
  amounts = rebin.amounts(mapping, old_bins.map(((level, volume)) => level * volume), options)
  for bin, (level, volume) in ramp(to, gradients) {
    expect averages.values[bin] is some(average) and is_close(average, level)
    expect amounts.values[bin] is some(amount) and is_close(amount, level * volume)
  }
}
