// What a mapping can go by in place of widths, such as a population.
import ./axis { Axis }
import ./geometry { bins_from }
import ./numbering { bin_count }
import ./problem { Problem }

// Each bin of the axes' grid has one weight, which is an amount that's spread evenly through it.
pub type Weights { pub readonly axes: List<Axis>, pub readonly values: List<F64> }

pub spec fn Weights.wraps_like(self, axes: [Axis]) -> Bool {
  @axes.size == axes.size and every at, axis in axes { @axes[at].period == axis.period }
}

// The last axis changes fastest.
pub fn Weights.new(axes: [Axis], values: [F64]) -> Weights fails Problem {
  claim if succeeds {
    values.size == bins_from(axes, 0)
      and every weight in values { weight.is_finite() and weight >= 0.0 }
  }

  bins = bin_count(axes)
  if values.size != bins { fail :wrong_weight_count(bins, values.size) }
  if values.find_where(weight => weight < 0.0 or not weight.is_finite()) is some(bin) {
    fail :bad_weight(bin)
  }

  if not values.sum().is_finite() { fail :too_large }
  Weights { axes, values }
}
