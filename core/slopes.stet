// Fits a limited slope to an old bin.
//
// Along each axis, the slope is van Leer's monotonized central one. In several dimensions the
// slopes add up at the corners, so they're then damped together until the corners too stay within
// the values around the bin. A slope turns about the bin's center, and so keeps the bin's total.
import ./field { Field, Partial, is_nonnegative }

// An old bin's value, made comparable with the bin that's being fitted. For amounts, `scale` is the
// ratio of their volumes, and `level` is the value times that.
data Reading { bin: Int, scale: F64, level: F64 }

data Difference { from: Reading, to: Reading, factor: F64 = 1.0 }

fn Difference.value(self) -> F64 { (@to.level - @from.level) * @factor }

fn Difference.partials(self, times: F64) -> [Partial; 2] {
  by = times * @factor
  [Partial { bin: @to.bin, by: by * @to.scale }, Partial { bin: @from.bin, by: -by * @from.scale }]
}

// The slope along one axis.
data Tilt {
  rise: Difference,  // From one edge of the bin to the other.
  lower: Reading,    // The lower of the two neighbors.
  higher: Reading,
  offsets: List<F64>,  // For each of the bin's overlaps.
}

pub type Plane {
  center: Reading,
  tilts: List<Tilt>,
  floor: Reading,
  ceiling: Reading,
  damping: F64 = 1.0,
}

// Returns none if the bin is flat.
pub fn fit(field: Field, bin: Int, value: F64) -> Plane? {
  claim if is_nonnegative(field.values) and result is some(plane) { plane.is_nonnegative() }
  claim if field.mapping.has_same_edges() { result is none }

  if field.slope == :flat { return none }

  center = Reading { bin, scale: 1.0, level: value }
  var tilts = List<Tilt>()
  for axis in 0..field.mapping.old_axes.size {
    if tilt_along(field, center, axis) is some(tilt) { tilts.push(tilt) }
  }

  if tilts.is_empty() { return none }

  floor = try around(field, bin, tilts.map(tilt => tilt.lower)).min_by(reading => reading.level)
  ceiling = try around(field, bin, tilts.map(tilt => tilt.higher)).max_by(reading => reading.level)
  var plane = Plane { center, tilts, floor, ceiling }
  room = plane.room().value()
  if room < plane.reach() { plane.damping = room / plane.reach() }
  plane
}

// Returns the level at the middle of one of the bin's overlaps. The slopes are already within the
// limits, so the clamp only undoes rounding, which could otherwise take a level just below 0.
pub fn Plane.level(self, overlap: Int) -> F64 {
  claim if @is_nonnegative() { not (result < 0.0) }

  (@center.level + @damping * @lift(overlap)).clamp(@floor.level, @ceiling.level)
}

// Returns the derivatives of an overlap's level, which is center + damping * lift. Where the plane
// is damped, the damping is room / reach, and so it too moves with the values.
pub fn Plane.gradient(self, overlap: Int) -> List<Partial> {
  var partials: List<Partial> = [Partial { bin: @center.bin, by: 1.0 }]
  by_room = if @damping < 1.0 { @lift(overlap) / @reach() } else { 0.0 }
  if by_room != 0.0 { partials.extend(@room().partials(by_room)) }
  for tilt in @tilts {
    by_rise = @damping * (tilt.offsets[overlap] - by_room * tilt.rise.value().sign() / 2.0)
    partials.extend(tilt.rise.partials(by_rise))
  }

  partials
}

// How far an overlap would be above the center, without damping.
fn Plane.lift(self, overlap: Int) -> F64 {
  @tilts.sum(tilt => tilt.rise.value() * tilt.offsets[overlap])
}

// How far the highest corner would be above the center, without damping.
fn Plane.reach(self) -> F64 { @tilts.sum(tilt => tilt.rise.value().abs() / 2.0) }

// How far a corner may be from the center.
fn Plane.room(self) -> Difference {
  smaller(Difference { from: @floor, to: @center }, Difference { from: @center, to: @ceiling })
}

fn smaller(a: Difference, b: Difference) -> Difference {
  if b.value().abs() < a.value().abs() { b } else { a }
}

// A bin has no tilt at a peak, at a trough, or next to the grid's end or a missing bin. It needs
// none along an axis that doesn't cut it.
fn tilt_along(field: Field, center: Reading, axis: Int) -> Tilt? {
  claim if is_nonnegative(field.values) and result is some(tilt) { tilt.lower.is_nonnegative() }
  claim if field.mapping.has_same_edges() { result is none }

  if not field.mapping.is_split(center.bin, axis) { return none }
  (before, before_width) = try neighbor(field, center.bin, axis, -1)
  (after, after_width) = try neighbor(field, center.bin, axis, 1)
  rises = before.level < center.level < after.level
  if not rises and not (before.level > center.level > after.level) { return none }

  central = Difference { from: before, to: after, factor: 2.0 / (before_width + 2.0 + after_width) }
  limit = smaller(
    Difference { from: before, to: center, factor: 2.0 },
    Difference { from: center, to: after, factor: 2.0 },
  )

  rise = smaller(central, limit)
  if not rise.value().is_finite() { return none }  // The values differ by more than a float holds.

  (lower, higher) = if rises { (before, after) } else { (after, before) }
  Tilt { rise, lower, higher, offsets: field.mapping.offsets(center.bin, axis) }
}

// Returns the bin that's one step away along an axis, and its width as a multiple of this bin's.
fn neighbor(field: Field, bin: Int, axis: Int, step: Int) -> (Reading, F64)? {
  claim if is_nonnegative(field.values) and result is some((reading, _)) {
    reading.is_nonnegative()
  }

  (other, width) = try field.mapping.neighbor(bin, axis, step)
  (try reading_of(field, other, if field.kind == :amounts { 1.0 / width } else { 1.0 }), width)
}

fn reading_of(field: Field, bin: Int, scale: F64) -> Reading? {
  level = (try field.values[bin]) * scale
  if level.is_finite() { Reading { bin, scale, level } } else { none }
}

// Adds the diagonal neighbor that's reached by stepping toward all of these. Without it, an even
// ramp in three dimensions would be damped.
fn around(field: Field, bin: Int, take sides: List<Reading>) -> List<Reading> {
  claim if is_nonnegative(field.values) and (old sides).all(side => side.is_nonnegative()) {
    every reading in result { reading.is_nonnegative() }
  }

  var corner = bin, scale = 1.0
  for side in sides {
    invariant if sides.all(each => each.is_nonnegative()) { not (scale < 0.0) }

    (corner, scale) = (corner + side.bin - bin, scale * side.scale)
  }

  if reading_of(field, corner, scale) is some(diagonal) { sides.push(diagonal) }
  sides
}

pub spec fn Plane.is_nonnegative(self) -> Bool { @floor.level >= 0.0 }

spec fn Reading.is_nonnegative(self) -> Bool { @level >= 0.0 and not (@scale < 0.0) }
