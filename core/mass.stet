// An amount of weight, or a share of one, that's 0 only if there's none at all.
//
// A bin with no weight goes by other rules than a bin with a little. So a tiny share of a tiny
// weight mustn't round to 0, as a float would, and the exponent is kept apart.
import ./cuts { Share }
import ./sum { Sum }

// It's fraction * 2^exponent, where the fraction is 0, or from 0.5 to 1.
pub type Mass { fraction: F64, exponent: Int }

// The number is finite, and isn't negative.
pub fn Mass.new(number: F64, exponent: Int = 0) -> Mass {
  (fraction, shift) = number.frexp()
  Mass { fraction, exponent: exponent + shift }
}

pub fn Mass.is_zero(self) -> Bool { @fraction == 0.0 }

pub fn Mass.value(self) -> F64 {
  claim not (result < 0.0)

  @fraction.ldexp(@exponent).abs()
}

pub fn Mass.times(self, other: Mass) -> Mass {
  Mass(@fraction * other.fraction, @exponent + other.exponent)
}

// The other isn't 0.
pub fn Mass.over(self, other: Mass) -> Mass {
  Mass(@fraction / other.fraction, @exponent - other.exponent)
}

// Returns none if the whole is 0. The `min` only undoes rounding.
pub fn Mass.share_of(self, whole: Mass) -> Share? {
  if whole.is_zero() { return none }
  Share(if @is_zero() { 0.0 } else { min(@over(whole).value(), 1.0) })
}

// Adds up the items' masses, in units of the largest so far.
pub fn total<T>(items: [T], mass_of: fn(T) -> Mass) -> Mass {
  var sum = Sum(), unit: Int? = none
  for item in items {
    mass = mass_of(item)
    if mass.is_zero() { continue }

    before = unit else mass.exponent
    if mass.exponent > before { sum.halve(mass.exponent - before) }
    sum.add(mass.fraction.ldexp(min(mass.exponent - before, 0)))
    unit = max(before, mass.exponent)
  }

  Mass(sum.value(), unit else 0)
}
