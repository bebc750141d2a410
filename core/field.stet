// The old values, and how each one is spread through its bin.
import ./mapping { Mapping, Overlap }
import ./slopes

pub type Kind = amounts | averages

// A `limited` slope follows the neighboring bins, but never passes their values.
pub type Slope = flat | limited

pub data Field { mapping: read Mapping, values: [F64?], kind: Kind, slope: Slope }

// The level is the value that the whole old bin would have, if all of it were like this part.
pub data Part { overlap: Overlap, level: F64 }

// Returns how much of an old bin's amount is in this part.
pub fn Part.amount(self) -> F64 { @level * @overlap.share_of_old }

// Returns the parts of an old bin. A missing one has none.
pub fn Field.parts(self, bin: Int) -> List<Part> {
  claim every part in result { @mapping.reaches(bin, part.overlap.target) }
  claim if @mapping.has_same_edges() {
    if @values[bin] is some(value) {
      result is [only] and only.overlap.is_all_of(bin) and identical(only.level, value)
    } else {
      result.is_empty()
    }
  }

  claim if is_nonnegative(@values) {
    every part in result { not (part.level < 0.0) }
  }

  value = @values[bin] else return []
  overlaps = @mapping.overlaps(bin)
  plane = slopes.plane_of(self, bin, value)
    else return overlaps.map(overlap => Part { overlap, level: value })

  List.filled_by(overlaps.size, at => Part { overlap: overlaps[at], level: plane.level(at) })
}

// How fast a level changes with one old bin's value.
pub data Partial { bin: Int, by: F64 }

// Returns an old bin's overlaps, each with the derivatives of its level. A bin may have several
// partials, which add up.
pub fn Field.gradients(self, bin: Int) -> List<(Overlap, List<Partial>)> {
  value = @values[bin] else return []
  overlaps = @mapping.overlaps(bin)
  plane = slopes.plane_of(self, bin, value)
    else return overlaps.map(overlap => (overlap, [Partial { bin, by: 1.0 }]))

  List.filled_by(overlaps.size, at => (overlaps[at], plane.gradient(at)))
}

pub spec fn is_nonnegative(values: [F64?]) -> Bool {
  every value in values { (value else 0.0) >= 0.0 }
}

// The edges are the same, and the values are ones that `rebin` accepts.
pub spec fn Field.stays_put(self) -> Bool {
  @mapping.has_same_edges()
    and @values.size == @mapping.old_bin_count
    and every value in @values { (value else 0.0).is_finite() }
}
