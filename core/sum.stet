// A running sum of floats, whose error doesn't grow with their number (Neumaier's method).
//
// A million amounts that add up to 10^12 can leave a plain sum off by 15, and amounts are what
// rounded counts are promised to be within 1 of.

// `lost` adds up what rounding has dropped from the plain sum.
pub type Sum { plain: F64, lost: F64 }

pub fn Sum.new() -> Sum {
  claim result.is_exactly(0.0)

  Sum { plain: 0.0, lost: 0.0 }
}

pub fn Sum.add(edit self, x: F64) {
  claim if not (old self).is_negative() and not (x < 0.0) { not @is_negative() }
  claim if (old self).is_exactly(0.0) and x.is_finite() { @is_exactly(x) }

  next = @plain + x
  @lost += if @plain.abs() >= x.abs() { (@plain - next) + x } else { (x - next) + @plain }
  @plain = next
}

pub fn Sum.halve(edit self, times: Int) {
  (@plain, @lost) = (@plain.ldexp(-times), @lost.ldexp(-times))
}

// The correction never changes the plain sum's sign, or hides that it overflowed.
pub fn Sum.value(self) -> F64 {
  claim if not @is_negative() { not (result < 0.0) }
  claim every x: F64 {
    if @is_exactly(x) { result == x }
  }

  if @lost.abs() <= @plain.abs() { @plain + @lost } else { @plain }
}

pub spec fn Sum.is_negative(self) -> Bool { @plain < 0.0 }

pub spec fn Sum.is_exactly(self, x: F64) -> Bool { @plain == x and @lost == 0.0 }
