// Fits a limited slope to an old bin.
//
// Along each axis, the slope is van Leer's monotonized central one. In several dimensions the
// slopes add up at the corners, so they're then damped together until the corners too stay within
// the values around the bin. A slope turns about the bin's center, and so keeps the bin's total.
//
// Each choice among the limits decides which old bins' errors the slope takes on. Round data often
// makes that a tie, which the rounding of the edges mustn't break, so every choice asks `ties`.
import ./field { Field, Partial, is_nonnegative }
import ./mapping { Mapping }
import ./numbering { position, stride }

// Half of a float's digits, or about 1.5e-8. Decimal data would often land right on a round limit.
const tie_share = F64.epsilon().sqrt()

// Two levels, or two differences of levels, are too near to tell apart in the fit of a bin.
fn ties(a: F64, b: F64, center: Reading) -> Bool {
  (a - b).abs() <= tie_share * max(center.level.abs(), min(a.abs(), b.abs()))
}

// An old bin's value, made comparable with the bin that's being fitted. For amounts, `scale` is the
// ratio of their volumes, and `level` is the value times that.
data Reading { bin: Int, scale: F64, level: F64 }

data Difference { from: Reading, to: Reading, factor: F64, value: F64 }

fn Difference.new(from: Reading, to: Reading, factor: F64 = 1.0) -> Difference {
  Difference { from, to, factor, value: (to.level - from.level) * factor }
}

fn Difference.partials(self, times: F64) -> [Partial; 2] {
  by = times * @factor
  [Partial { bin: @to.bin, by: by * @to.scale }, Partial { bin: @from.bin, by: -by * @from.scale }]
}

// The slope along one axis.
data Tilt {
  rise: Difference,  // From one edge of the bin to the other.
  lower: Reading,    // The lower of the two neighbors.
  higher: Reading,
  offsets: List<F64>,  // For each of the bin's overlaps.
}

pub type Plane {
  center: Reading,
  tilts: List<Tilt>,
  floor: Reading,
  ceiling: Reading,
  damping: F64 = 1.0,
  is_damped: Bool = false,  // By more than a tie.
}

// Returns none if the bin is flat.
pub fn plane_of(field: Field, bin: Int, value: F64) -> Plane? {
  claim if is_nonnegative(field.values) and result is some(plane) { plane.is_nonnegative() }
  claim if field.mapping.has_same_edges() { result is none }

  if field.slope == :flat { return none }

  center = Reading { bin, scale: 1.0, level: value }
  var tilts = List<Tilt>()
  for axis in 0..field.mapping.old_axes.size {
    if tilt_along(field, center, axis) is some(tilt) { tilts.push(tilt) }
  }

  if tilts.is_empty() { return none }

  floor = try furthest(around(field, bin, tilts.map(tilt => tilt.lower)), -1.0, center)
  ceiling = try furthest(around(field, bin, tilts.map(tilt => tilt.higher)), 1.0, center)
  var plane = Plane { center, tilts, floor, ceiling }
  (room, reach) = (plane.room().value, plane.reach())
  if room < reach {
    plane.damping = room / reach
    plane.is_damped = not ties(room, reach, center)
  }

  plane
}

// Returns the level at the middle of one of the bin's overlaps. The slopes are already within the
// limits, so the clamp only undoes rounding, which could otherwise take a level just below 0.
pub fn Plane.level(self, overlap: Int) -> F64 {
  claim if @is_nonnegative() { not (result < 0.0) }

  (@center.level + @damping * @lift(overlap)).clamp(@floor.level, @ceiling.level)
}

// Returns the derivatives of an overlap's level, which is center + damping * lift. Where the plane
// is damped, the damping is room / reach, and so it too moves with the values.
pub fn Plane.gradient(self, overlap: Int) -> List<Partial> {
  var partials: List<Partial> = [Partial { bin: @center.bin, by: 1.0 }]
  by_room = if @is_damped { without_trace(@lift(overlap) / @reach()) } else { 0.0 }
  if by_room != 0.0 { partials.extend(@room().partials(by_room)) }
  for tilt in @tilts {
    lever = without_trace(tilt.offsets[overlap] - by_room * tilt.rise.value.sign() / 2.0)
    partials.extend(tilt.rise.partials(@damping * lever))
  }

  partials
}

// A piece that the slope turns about owes nothing to the neighbors, but rounded edges put it a
// trace off center. Dropping much more than this would keep rejoined pieces from their old error.
fn without_trace(lever: F64) -> F64 {
  if lever.abs() < 1e-12 { 0.0 } else { lever }
}

// How far an overlap would be above the center, without damping.
fn Plane.lift(self, overlap: Int) -> F64 {
  @tilts.sum(tilt => tilt.rise.value * tilt.offsets[overlap])
}

// How far the highest corner would be above the center, without damping.
fn Plane.reach(self) -> F64 { @tilts.sum(tilt => tilt.rise.value.abs() / 2.0) }

// How far a corner may be from the center.
fn Plane.room(self) -> Difference {
  smaller(Difference(@floor, @center), Difference(@center, @ceiling), @center)
}

// A tie goes to the first. It still takes the smaller value, so that no slope passes a limit.
fn smaller(a: Difference, b: Difference, center: Reading) -> Difference {
  if not (b.value.abs() < a.value.abs()) { return a }
  if ties(a.value, b.value, center) { Difference { ..a, value: b.value } } else { b }
}

// Returns the highest reading if the direction is 1, or the lowest if it's -1. Here too a tie goes
// to the first, which takes the furthest level.
fn furthest(readings: [Reading], direction: F64, center: Reading) -> Reading? {
  level = (try readings.max_by(reading => direction * reading.level)).level
  Reading { ..try readings.first_where(reading => ties(reading.level, level, center)), level }
}

// A bin has no tilt at a peak, at a trough, or next to the grid's end, a missing bin or one that it
// ties with. It needs none along an axis that doesn't cut it.
fn tilt_along(field: Field, center: Reading, axis: Int) -> Tilt? {
  claim if is_nonnegative(field.values) and result is some(tilt) { tilt.lower.is_nonnegative() }
  claim if field.mapping.has_same_edges() { result is none }

  if not is_split(field.mapping, center.bin, axis) { return none }
  (before, before_width) = try neighbor(field, center.bin, axis, -1)
  (after, after_width) = try neighbor(field, center.bin, axis, 1)
  rises = before.level < center.level < after.level
  if not rises and not (before.level > center.level > after.level) { return none }
  if ties(before.level, center.level, center) or ties(center.level, after.level, center) {
    return none
  }

  central = Difference(before, after, 2.0 / (before_width + 2.0 + after_width))
  limit = smaller(Difference(before, center, 2.0), Difference(center, after, 2.0), center)
  rise = smaller(central, limit, center)
  if not rise.value.is_finite() { return none }  // The values differ by more than a float holds.

  (lower, higher) = if rises { (before, after) } else { (after, before) }
  Tilt { rise, lower, higher, offsets: offsets_of(field.mapping, center.bin, axis) }
}

fn is_split(mapping: Mapping, old_bin: Int, axis: Int) -> Bool {
  claim if mapping.has_same_edges() { not result }

  mapping.pieces(old_bin, axis).size > 1
}

// For each of an old bin's overlaps, in the same order, returns its piece's offset along an axis.
fn offsets_of(mapping: Mapping, old_bin: Int, axis: Int) -> List<F64> {
  var count = 1, run = 1
  for other in 0..mapping.cuts.size {
    count *= mapping.pieces(old_bin, other).size
    if other > axis { run *= mapping.pieces(old_bin, other).size }
  }

  pieces = mapping.pieces(old_bin, axis)
  List.filled_by(count, at => pieces[at / run % pieces.size].offset)
}

// Reads the bin that `bin_beside` finds.
fn neighbor(field: Field, bin: Int, axis: Int, step: Int) -> (Reading, F64)? {
  claim if is_nonnegative(field.values) and result is some((reading, _)) {
    reading.is_nonnegative()
  }

  (other, width) = try bin_beside(field.mapping, bin, axis, step)
  (try reading_of(field, other, if field.kind == :amounts { 1.0 / width } else { 1.0 }), width)
}

// Returns the old bin that's `step` bins away along an axis, and its width as a multiple of this
// one's.
fn bin_beside(mapping: Mapping, old_bin: Int, axis: Int, step: Int) -> (Int, F64)? {
  along = mapping.old_axes[axis]
  here = position(mapping.old_axes, old_bin, axis)
  there = if along.is_closed { (here + step).floor_mod(along.bin_count()) } else { here + step }
  if not (0 <= there < along.bin_count()) { return none }
  (
    old_bin + (there - here) * stride(mapping.old_axes, axis),
    along.width(there) / along.width(here),
  )
}

fn reading_of(field: Field, bin: Int, scale: F64) -> Reading? {
  level = (try field.values[bin]) * scale
  if level.is_finite() { Reading { bin, scale, level } } else { none }
}

// Adds the diagonal neighbor that's reached by stepping toward all of these. Without it, an even
// ramp in three dimensions would be damped.
fn around(field: Field, bin: Int, take sides: List<Reading>) -> List<Reading> {
  claim if is_nonnegative(field.values) and (old sides).all(side => side.is_nonnegative()) {
    every reading in result { reading.is_nonnegative() }
  }

  var corner = bin, scale = 1.0
  for side in sides {
    invariant if sides.all(each => each.is_nonnegative()) { not (scale < 0.0) }

    (corner, scale) = (corner + side.bin - bin, scale * side.scale)
  }

  if reading_of(field, corner, scale) is some(diagonal) { sides.push(diagonal) }
  sides
}

pub spec fn Plane.is_nonnegative(self) -> Bool { @floor.level >= 0.0 }

spec fn Reading.is_nonnegative(self) -> Bool { @level >= 0.0 and not (@scale < 0.0) }
