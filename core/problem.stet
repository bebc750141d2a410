// Why a call was refused. A case that holds one number holds the position of what's wrong.
pub type Problem =
  | too_few_edges
  | bad_edge(Int)
  | edge_out_of_order(Int)
  | axis_counts_differ(Int, Int)
  | wrong_value_count(Int, Int)
  | bad_value(Int)
  | bad_period
  | longer_than_period
  | too_narrow_to_wrap(Int)
  | periods_differ(Int)
  | negative_count(Int)
  | bad_error(Int)
  | wrong_error_count(Int, Int)
  | too_large
  | bad_weight(Int)
  | wrong_weight_count(Int, Int)
  | weight_axis_counts_differ(Int, Int)
  | weight_periods_differ(Int)
  | weights_fall_short(Int)
  | slope_with_weights

Problem is Shown {
  fn text(self) -> Text {
    match self {
      :too_few_edges => "an axis needs at least two edges"
      :bad_edge(at) => "edge {at} isn't a finite number"
      :edge_out_of_order(at) => "edge {at} repeats the one before it, or turns back"
      :axis_counts_differ(from, to) => "the old grid has {from} axes, and the new one has {to}"
      :wrong_value_count(bins, values) => "there are {bins} old bins, but {values} values"
      :bad_value(bin) => "value {bin} isn't a finite number (none marks a missing one)"
      :bad_period => "a period has to be a finite number above 0"
      :longer_than_period => "the edges span more than one period"
      :too_narrow_to_wrap(bin) => "bin {bin} would be lost to rounding when it's moved by a period"
      :periods_differ(axis) =>
        "axis {axis} has to wrap with the same period in both grids, or in neither"
      :negative_count(bin) => "count {bin} is negative (amounts may be, but counts may not)"
      :bad_error(bin) => "bin {bin} needs a standard error that's finite and not negative"
      :wrong_error_count(bins, errors) => "there are {bins} old bins, but {errors} errors"
      :too_large => "a size or a result is too large for a 64-bit number"
      :bad_weight(bin) => "weight {bin} is negative, or isn't a finite number"
      :wrong_weight_count(bins, weights) =>
        "the weights' grid has {bins} bins, but there are {weights} weights"
      :weight_axis_counts_differ(grids, weights) =>
        "the old and new grids have {grids} axes, and the weights have {weights}"
      :weight_periods_differ(axis) =>
        "axis {axis} has to wrap with the same period in the weights and the grids, or in none"
      :weights_fall_short(axis) =>
        "the weights don't span both the old and the new edges of axis {axis}"
      :slope_with_weights => "a limited slope can't be used with weights"
    }
  }
}
