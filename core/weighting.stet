// How much weight is in each old bin, each new bin, and each of the blocks that they're cut into.
import ./axis { Axis }
import ./cuts { Share, nearly_all }
import ./fitting
import ./mass { Mass }
import ./numbering { bin_count }
import ./problem { Problem }
import ./segments { Portion, Segment, portions_of, segments_of }
import ./weights { Weights }

// Only the bins' totals are kept. There can be far more blocks than bins, so those are weighed on
// demand.
pub type Weighting {
  grid: Grid,
  pub readonly old_totals: List<Mass>,
  pub readonly new_totals: List<NewTotal>,
}

pub data NewTotal {
  weight: Mass,
  within: Share?,   // How much of the weight lies within the old edges, if there's any weight.
  straddles: Bool,  // Some of it lies beyond them, and not just in a sliver.
}

// A box that has one segment of each axis. An old bin has a block for each of its overlaps, and a
// new bin may have more, beyond the old edges. It's solid if it has weight that isn't in a sliver.
pub data Block { weight: Mass, is_solid: Bool, is_within: Bool }

data Load { weight: Mass, is_solid: Bool }

type Grid { lines: List<Line>, loads: List<Load> }

// One axis of the grid.
data Line {
  segments: List<Segment>,
  portions: List<List<Portion>>,  // For each segment.
  in_old: List<List<Size>>,       // For each old bin, the numbers of its segments.
  in_new: List<List<Size>>,
  weight_count: Size,
}

type Side = old_bins | new_bins

// `to` has the new axes as they were passed, and `aligned` has them where they're taken to be.
pub fn Weighting.new(weights: Weights, from: [Axis], to: [Axis], aligned: [Axis]) -> Weighting
    fails Problem {
  claim if succeeds { weights.wraps_like(from) }

  if weights.axes.size != from.size {
    fail :weight_axis_counts_differ(from.size, weights.axes.size)
  }

  var lines = List<Line>()
  for axis, along in weights.axes {
    if along.period != from[axis].period { fail :weight_periods_differ(axis) }
    fitted = fitting.fit(along, from[axis], to[axis], aligned[axis])
    segments = segments_of(from[axis], aligned[axis])
    lines.push(Line {
      portions: portions_of(segments, fitted, from[axis], aligned[axis])
        else fail :weights_fall_short(axis),
      in_old: segments_by_bin(segments.map(segment => segment.old_bin), from[axis].bin_count()),
      in_new: segments_by_bin(segments.map(segment => segment.target), to[axis].bin_count()),
      segments,
      weight_count: along.bin_count(),
    })
  }

  loads = weights.values.map(weight => Load { weight: Mass(weight), is_solid: weight > 0.0 })
  var grid = Grid { lines, loads }
  for axis in 0..from.size { grid.coarsen(axis) }

  old_totals = List.filled_by(bin_count(from), bin => weight_of(grid.blocks(:old_bins, bin)))
  new_totals = List.filled_by(bin_count(aligned), bin => new_total(grid.blocks(:new_bins, bin)))
  Weighting { grid, old_totals, new_totals }
}

// `bins` has each segment's bin.
fn segments_by_bin(bins: [Size?], count: Size) -> List<List<Size>> {
  var by_bin = List.filled(count, List<Size>())
  for segment, bin in bins {
    if bin is some(at) { by_bin[at].push(segment) }
  }

  by_bin
}

fn weight_of(blocks: [Block]) -> Mass { mass.total(blocks, block => block.weight) }

fn new_total(blocks: [Block]) -> NewTotal {
  weight = weight_of(blocks)
  beyond = blocks.filter(block => not block.is_within and not block.weight.is_zero())
  within = weight_of(blocks.filter(block => block.is_within)).share_of(weight)
  NewTotal {
    weight,
    within: within.map(
      share => Share(if beyond.is_empty() { 1.0 } else { min(share, nearly_all) })
    ),
    straddles: beyond.any(block => block.is_solid),
  }
}

// Returns an old bin's blocks, in the order of its overlaps.
pub fn Weighting.blocks(self, old_bin: Int) -> List<Block> { @grid.blocks(:old_bins, old_bin) }

// Returns the new bins that hold the wanted blocks of an old bin.
pub fn Weighting.targets(self, old_bin: Int, is_wanted: fn(Block) -> Bool) -> List<Int> {
  var targets = List<Int>()
  @grid.visit_blocks(:old_bins, old_bin, (block, box) => {
    if is_wanted(block) and @grid.target_of(box) is some(target) { targets.push(target) }
  })

  targets
}

// If the weights have more bins along an axis than it has segments, adds them up into one for each
// segment. Otherwise a long row of weights would be added up again for every block that it's in.
fn Grid.coarsen(edit self, axis: Int) {
  (before, after) = (@lines[axis].weight_count, @lines[axis].segments.size)
  if before <= after { return }

  var stride = 1
  for line in @lines[axis + 1..] { stride *= line.weight_count }
  @loads = List.filled_by(@loads.size / before * after, at => {
    (row, segment, column) = (at / stride / after, at / stride % after, at % stride)
    gather(@lines[axis].portions[segment], bin => @loads[(row * before + bin) * stride + column])
  })

  @lines[axis].weight_count = after
  @lines[axis].portions =
    List.filled_by(after, bin => [Portion { bin, share: Mass(1), is_sliver: false }])
}

fn Grid.blocks(self, side: Side, bin: Int) -> List<Block> {
  var blocks = List<Block>()
  @visit_blocks(side, bin, (block, _) => blocks.push(block))
  blocks
}

// Visits a bin's blocks row by row, each with its segment along every axis.
fn Grid.visit_blocks(self, side: Side, bin: Int, visit: fn(Block, [Size])) {
  var visited = 0, box = List<Size>.filled(@lines.size, 0)
  loop {
    var outer_bin = bin, outer_block = visited, is_within = true
    for axis, line in reverse @lines {
      bins = if side == :old_bins { line.in_old[..] } else { line.in_new[..] }
      choices = bins[outer_bin % bins.size]
      if choices.is_empty() { return }  // It's too narrow to tell apart in the old turn.

      box[axis] = choices[outer_block % choices.size]
      (outer_bin, outer_block) = (outer_bin / bins.size, outer_block / choices.size)
      if line.segments[box[axis]].old_bin is none { is_within = false }
    }

    if outer_block > 0 { return }
    Load { weight, is_solid } = @weigh(box, axis: 0, row: 0)
    visit(Block { weight, is_solid, is_within }, box)
    visited += 1
  }
}

// Returns the new bin that a box is in.
fn Grid.target_of(self, box: [Size]) -> Int? {
  var target = 0
  for axis, line in @lines {
    target = target * line.in_new.size + try line.segments[box[axis]].target
  }

  target
}

// Adds up a box's weight along the axes from `axis` on, in one row of the axes before it.
fn Grid.weigh(self, box: [Size], axis: Int, row: Int) -> Load {
  claim terminates
  decreases @lines.size - axis

  line = @lines.get(axis) else return @loads[row]

  // allow(deep-input): There's one level for each axis.
  gather(line.portions[box[axis]], bin => @weigh(box, axis + 1, row * line.weight_count + bin))
}

fn gather(portions: [Portion], load_of: fn(Size) -> Load) -> Load {
  var is_solid = false
  weight = mass.total(portions, portion => {
    load = load_of(portion.bin)
    if load.is_solid and not portion.is_sliver { is_solid = true }
    load.weight.times(portion.share)
  })

  Load { weight, is_solid }
}
