// The range of values that an entry may have.

const infinity = F64.infinity()

// Both ends are included. They're compared as numbers, so -0 is within 0 to 1.
pub data Bounds { lower: F64, upper: F64 } where lower <= upper

pub Bounds is Shown {
  fn text(self) -> Text { "from {@lower} to {@upper}" }
}

// The bounds of an entry that was given none.
pub const unbounded = Bounds { lower: -infinity, upper: infinity }

// Only an entry without bounds may be NaN.
pub fn Bounds.contains(self, value: F64) -> Bool {
  claim result == if value.is_nan() { self == unbounded } else { @lower <= value <= @upper }

  @lower <= value <= @upper or (@lower == -infinity and @upper == infinity)
}

// Whether some value is within both.
internal fn Bounds.meets(self, other: Bounds) -> Bool {
  @lower <= other.upper and other.lower <= @upper
}

// Returns the values that are within both. `max` and `min` put -0 below 0, so even the sign of an
// end doesn't depend on which bounds came first.
internal fn Bounds.overlap(self, other: Bounds) -> Bounds? {
  claim (result is not none) == @meets(other)
  claim every value: F64 {
    (result is some(both) and both.contains(value)) == (@contains(value) and other.contains(value))
  }

  if not @meets(other) { return none }
  Bounds { lower: max(@lower, other.lower), upper: min(@upper, other.upper) }
}

// Moves a value that's outside to the nearest end. Any other is left just as it is, even a NaN, or
// a -0 at an end of 0.
internal fn Bounds.nearest(self, value: F64) -> F64 {
  claim if value.is_nan() or @contains(value) { identical(result, value) }
  claim if value < @lower { identical(result, @lower) }
  claim if value > @upper { identical(result, @upper) }
  claim value.is_nan() or @contains(result)

  if value < @lower { @lower } else if value > @upper { @upper } else { value }
}

// The overlap of bounds that are known to meet.
internal spec fn Bounds.narrowed(self, other: Bounds) -> Bounds { @overlap(other) else self }

// Bounds may be given in any order, and the overlap is the same, down to the sign of a zero.
internal proof fn overlap_ignores_order(a: Bounds, b: Bounds, c: Bounds) {
  claim identical(a.overlap(b), b.overlap(a))
  claim if a.overlap(b) is some(ab) and b.overlap(c) is some(bc) {
    identical(ab.overlap(c), a.overlap(bc))
  }
}
