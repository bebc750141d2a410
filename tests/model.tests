// Compares the package with a model that cuts space into unit cubes, and looks at each in turn.
import random
import rebin { Options }
import ./cases {
  Dimension, is_close, joined_and_split, mapping_of, random_dimensions, random_values,
}
import ./cubes { cubes_of }

fn new_volumes(dimensions: [Dimension]) -> List<Int> {
  var volumes: List<Int> = [1]
  for dimension in dimensions {
    edges = dimension.to
    volumes = volumes.flat_map(
      outer => List.filled_by(edges.size - 1, i => outer * (edges[i + 1] - edges[i]).abs())
    )
  }

  volumes
}

test "amounts, averages and coverage agree with the model" (seed: u32) {
  var rng = random.new(seed)
  dimensions = if each(true, false) {
    random_dimensions(edit rng)
  } else {
    joined_and_split(edit rng)
  }

  unit = each(1.0, 0.1)
  cube_volume = unit.powi(dimensions.size)
  mapping = mapping_of(dimensions, unit)
  values = random_values(edit rng, mapping.old_bin_count, -30.0)
  quarters = 1 + rng.below(4)
  options = Options { required_coverage: F64(quarters) / 4.0 }
  amounts = rebin.amounts(mapping, values, options)
  averages = rebin.averages(mapping, values, options)

  // Each cube with a value gets an equal part of its bin's amount, or all of its average.
  cubes = cubes_of(dimensions)
  volumes = new_volumes(dimensions)
  var old_volumes = List.filled(values.size, 0.0)
  for cube in cubes { old_volumes[cube.from] += 1.0 }
  outside = volumes.size
  var filled = List.filled(outside + 1, 0)
  var amount_sums = List.filled(outside + 1, 0.0), average_sums = List.filled(outside + 1, 0.0)
  for cube in cubes {
    value = values[cube.from] else continue
    bin = cube.to else outside
    filled[bin] += 1
    amount_sums[bin] += value / old_volumes[cube.from]
    average_sums[bin] += value
  }

  var withheld_amount = 0.0, withheld_average = 0.0
  for bin, volume in volumes {
    expect is_close(amounts.coverage[bin], F64(filled[bin]) / F64(volume))
    if 4 * filled[bin] < quarters * volume {
      expect amounts.values[bin] is none and averages.values[bin] is none
      withheld_amount += amount_sums[bin]
      withheld_average += average_sums[bin]
    } else {
      expect amounts.values[bin] is some(amount) and is_close(amount, amount_sums[bin])
      expect averages.values[bin] is some(mean)
        and is_close(mean, average_sums[bin] / F64(filled[bin]))
    }
  }

  expect averages.coverage == amounts.coverage
  expect is_close(amounts.outside, amount_sums[outside])
  expect is_close(amounts.withheld, withheld_amount)
  expect is_close(averages.outside, average_sums[outside] * cube_volume)
  expect is_close(averages.withheld, withheld_average * cube_volume)
}
