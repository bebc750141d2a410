// Replaces many independent sources of error by a few that give the same covariances.
//
// Rotating two sources into each other changes no covariance. So if two move the same bins, they're
// turned until one of them no longer moves the first bin (a Givens rotation). That ends with at
// most one source for each set of bins.

// A difference that's this small a share of its terms is only their rounding.
pub const cancellation = 1e-13

// How far a bin moves if a source moves by 1. That may be negative.
pub data Effect { bin: Size, deviation: F64 }

// Each source lists its effects in order of their bins.
pub fn condense(sources: [List<Effect>]) -> List<List<Effect>> {
  var by_bins = Map<List<Size>, List<Effect>>()
  for source in sources {
    var rest = copy source
    while rest.find_where(effect => effect.deviation != 0.0) is some(first) {
      rest.remove_range(0, first)
      bins = rest.map(effect => effect.bin)
      edit kept = by_bins.get(bins) else {
        by_bins[bins] = rest
        break
      }

      rotate(edit kept, edit rest)
    }
  }

  by_bins.values()
}

// Moves all of the first bin's error to `kept`. The other's first deviation isn't 0.
fn rotate(edit kept: [Effect], edit other: [Effect]) {
  // The tiniest floats have too few digits to give a true angle, unless they're scaled up.
  scale = max(kept[0].deviation.abs(), other[0].deviation.abs())
  (x, y) = (kept[0].deviation / scale, other[0].deviation / scale)
  length = x.hypot(y)
  (cos, sin) = (x / length, y / length)

  for at in 0..kept.size {
    (a, b) = (kept[at].deviation, other[at].deviation)
    left = cos * b - sin * a
    is_spent = at == 0 or left.abs() <= cancellation * (cos * b).abs()
    kept[at].deviation = cos * a + sin * b
    other[at].deviation = if is_spent { 0.0 } else { left }
  }
}
