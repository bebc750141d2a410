// Compares weighted mappings with a model that cuts space into unit cubes, and weighs each in turn.
import math
import random { Rng }
import rebin { Mapping, Options, Uncertainty, Weights }
import ./calls { any_coverage }
import ./cases { Dimension, is_close, mapping_of, random_dimensions, random_values, random_weights }
import ./cubes { bin_at }
import ./grids { as_floats, axis_of }

// A pair of grids, and weights on a third that spans them.
data Setting { dimensions: List<Dimension>, edges: List<List<Int>>, weights: List<F64> }

fn random_setting(edit rng: Rng) -> Setting {
  var dimensions = random_dimensions(edit rng)
  for edit dimension in dimensions {
    if rng.chance(0.2) { dimension.to = dimension.from }
  }

  edges = dimensions.map(dimension => {
    var along = (rng.sample(List.filled_by(11, i => i + 1), rng.below(12)) + [0, 12]).sorted()
    if rng.chance(0.3) { along.reverse() }
    shift = if dimension.period is none { 0 } else { rng.below(80) - 40 }
    along.map(edge => edge + shift)
  })

  var count: Size = 1
  for along in edges { count *= along.size - 1 }
  Setting { dimensions, edges, weights: random_weights(edit rng, count) }
}

// Multiplies every edge by `unit`, and moves those that the weights share with a grid by `blur`.
fn Setting.mapping(self, unit: F64, blur: F64) -> Mapping {
  grids = mapping_of(@dimensions, unit)
  axes = List.filled_by(@edges.size, axis => {
    edges = @edges[axis].map(edge => {
      shift = if edge % 2 == 0 { blur } else { -blur }
      F64(edge) * unit + if has_edge(@dimensions[axis], edge) { shift } else { 0.0 }
    })

    axis_of(edges, grids.old_axes[axis].period)
  })

  Mapping(grids.old_axes, grids.new_axes, Weights(axes, @weights))
}

fn has_edge(dimension: Dimension, place: Int) -> Bool {
  (dimension.from + dimension.to).any(edge => if dimension.period is some(period) {
    (edge - place) % period == 0
  } else {
    edge == place
  })
}

// A unit cube, with the bins that it's in. It's one of `size` in its bin of the weights.
data Cube { from: Int?, to: Int?, weight_bin: Int, size: Int }

fn Setting.cubes(self) -> List<Cube> {
  var cubes: List<Cube> = [Cube { from: 0, to: 0, weight_bin: 0, size: 1 }]
  for axis, Dimension { from, to, period } in @dimensions {
    edges = @edges[axis]
    cubes = cubes.flat_map(cube => List.filled_by(12, x => {
      at = bin_at(edges, x, period) else panic("the weights span everything")
      Cube {
        from: inner_bin(cube.from, from, x, period),
        to: inner_bin(cube.to, to, x, period),
        weight_bin: cube.weight_bin * (edges.size - 1) + at,
        size: cube.size * (edges[at + 1] - edges[at]).abs(),
      }
    }))
  }

  cubes
}

fn inner_bin(outer: Int?, edges: [Int], x: Int, period: Int?) -> Int? {
  (try outer) * (edges.size - 1) + (try bin_at(edges, x, period))
}

// What some cubes add up to.
data Heft { weight: F64 = 0.0, volume: F64 = 0.0 }

fn Heft.add_cube(edit self, weight: F64) {
  @weight += weight
  @volume += 1.0
}

fn Heft.share_of(self, whole: Heft) -> F64 {
  if whole.weight > 0.0 { @weight / whole.weight } else { @volume / whole.volume }
}

// The cubes that are in the same old bin, and the same new bin or none.
data Flow { from: Int, to: Int?, weight: F64, of_old: F64, of_new: F64 }

fn Setting.flows(self) -> List<Flow> {
  var olds = Map<Int?, Heft>(), news = Map<Int?, Heft>(), parts = Map<(Int, Int?), Heft>()
  for cube in @cubes() {
    weight = @weights[cube.weight_bin] / F64(cube.size)
    olds.get_or_insert(cube.from, Heft {}).add_cube(weight)
    news.get_or_insert(cube.to, Heft {}).add_cube(weight)
    if cube.from is some(from) {
      parts.get_or_insert((from, cube.to), Heft {}).add_cube(weight)
    }
  }

  parts.map(((from, to), part) => Flow {
    from,
    to,
    weight: part.weight,
    of_old: part.share_of(olds[from]),
    of_new: part.share_of(news[to]),
  })
}

test "with weights, values, errors and coverage agree with the model" (seed: u32) {
  var rng = random.new(seed)
  setting = random_setting(edit rng)
  (unit, blur) = rng.choice([(1.0, 0.0), (0.1, 0.0), (0.1, 9e-11)]) else panic("there are some")
  mapping = setting.mapping(unit, blur)
  values = random_values(edit rng, mapping.old_bin_count, -30.0)
  errors = values.map(_ => rng.float())
  required = F64(rng.below(5)) / 4.0
  options = Options { required_coverage: required }
  uncertainty = Uncertainty.independent(errors.map(error => some(error)))
  amounts = rebin.amounts(mapping, values, options, uncertainty)
  averages = rebin.averages(mapping, values, options, uncertainty)
  within = mapping.coverage()

  numbers = values.map(value => value else 0.0)
  var by_target = setting.flows().group_by(flow => flow.to)
  var withheld_amount = 0.0, withheld_average = 0.0
  for bin, coverage in amounts.coverage {
    all_flows = by_target.get_or_insert(bin, [])
    expect is_close(within[bin], all_flows.sum(flow => flow.of_new))

    flows = all_flows.filter(flow => values[flow.from] is not none)
    covered = flows.sum(flow => flow.of_new)
    amount = flows.sum(flow => numbers[flow.from] * flow.of_old)
    expect is_close(coverage, covered)
    expect (coverage == 0) == (covered == 0) and (coverage == 1) == is_close(covered, 1)

    if covered == 0 or covered < required - 1e-12 {
      expect amounts.values[bin] is none and averages.values[bin] is none
      withheld_amount += amount
      withheld_average += flows.sum(flow => numbers[flow.from] * flow.weight)
      continue
    }

    mean = flows.sum(flow => numbers[flow.from] * flow.of_new) / covered
    expect amounts.values[bin] is some(sum) and is_close(sum, amount)
    expect averages.values[bin] is some(average) and is_close(average, mean)

    in_sum = flows.map(flow => errors[flow.from] * flow.of_old)
    in_mean = flows.map(flow => errors[flow.from] * flow.of_new / covered)
    expect amounts.uncertainty?.error(bin) is some(a)
      and is_close(a, math.dot(in_sum, in_sum).sqrt())
    expect averages.uncertainty?.error(bin) is some(b)
      and is_close(b, math.dot(in_mean, in_mean).sqrt())
  }

  outside = by_target.get_or_insert(none, [])
  expect averages.coverage == amounts.coverage
  expect is_close(amounts.outside, outside.sum(flow => numbers[flow.from] * flow.of_old))
  expect is_close(averages.outside, outside.sum(flow => numbers[flow.from] * flow.weight))
  expect is_close(amounts.withheld, withheld_amount)
  expect is_close(averages.withheld, withheld_average)
}

test "where there's no weight, nothing lands and nothing counts" (seed: u32) {
  var rng = random.new(seed)
  setting = random_setting(edit rng)
  mapping = setting.mapping(0.1, if rng.chance(0.5) { 0.0 } else { 9e-11 })

  // These are so large that even a rounding error's share of one would show.
  counts: List<Int?> = List.filled_by(mapping.old_bin_count, _ => if rng.chance(0.3) {
    Int.max_value() / mapping.old_bin_count
  } else {
    0
  })

  values = as_floats(counts)

  var may_land = Set<Int?>(), may_count = Set<Int?>()
  for flow in setting.flows() {
    if counts[flow.from] == 0 { continue }
    if flow.of_old > 0.0 { may_land.add(flow.to) }
    if flow.of_new > 0.0 { may_count.add(flow.to) }
  }

  whole = rebin.counts(mapping, counts, any_coverage)
  amounts = rebin.amounts(mapping, values, any_coverage)
  expect may_land.has(none) or whole.outside == 0 and amounts.outside == 0
  for bin, average in rebin.averages(mapping, values, any_coverage).values {
    expect may_land.has(bin)
      or (whole.values[bin] else 0) == 0 and (amounts.values[bin] else 0.0) == 0
    expect may_count.has(bin) or (average else 0.0) == 0
  }
}
