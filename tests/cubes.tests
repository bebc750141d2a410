// Cuts space into unit cubes, so that a model can find overlaps just by counting.
import ./cases { Dimension }

// A unit cube of the old grid, with the bins that it's in.
pub data Cube { from: Int, to: Int? }

pub fn cubes_of(dimensions: [Dimension]) -> List<Cube> {
  var cubes: List<Cube> = [Cube { from: 0, to: 0 }]
  for dimension in dimensions {
    var finer = List<Cube>()
    for x in -50..60 {
      from = bin_at(dimension.from, x, none) else continue
      to = bin_at(dimension.to, x, dimension.period)
      for cube in cubes {
        finer.push(Cube {
          from: cube.from * (dimension.from.size - 1) + from,
          to: if cube.to is some(outer) {
            to.map(at => outer * (dimension.to.size - 1) + at)
          } else {
            none
          },
        })
      }
    }

    cubes = finer
  }

  cubes
}

// Finds the bin that holds the unit from x to x + 1.
pub fn bin_at(edges: [Int], x: Int, period: Int?) -> Int? {
  for bin in 0..edges.size - 1 {
    past_start = x - min(edges[bin], edges[bin + 1])
    distance = if period is some(length) { past_start.floor_mod(length) } else { past_start }
    if 0 <= distance < (edges[bin + 1] - edges[bin]).abs() { return bin }
  }

  none
}
