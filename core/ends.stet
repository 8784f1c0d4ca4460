// Tells the user and the solver about a vector's bounds.

part of vector

// Returns the bounds of one entry, whether it's free or frozen.
pub fn Vector.bounds_of(self, name: Str) -> Bounds fails Problem {
  @packing.bounds_at(@layout.offset_of(name))
}

// Returns the lowest value that each free position may have.
pub fn Vector.lower_ends(self) -> List<F64> {
  List.filled_by(@free.size, position => @packing.free_bounds(position).lower)
}

// Returns the highest value that each free position may have.
pub fn Vector.upper_ends(self) -> List<F64> {
  List.filled_by(@free.size, position => @packing.free_bounds(position).upper)
}

// For a solver that knows nothing of bounds, returns its vector with each value that's outside
// moved to the nearest end. A NaN is near neither, so it stays, and `unpack` may still refuse it.
pub fn Vector.clamped(self, free: [F64]) -> List<F64> fails Problem {
  check_size(free, @free.size)
  List.filled_by(free.size, position => @packing.free_bounds(position).nearest(free[position]))
}

// Names the free positions whose value equals a finite end, in order. A fit that stops there was
// probably held back by the bounds, and shouldn't be trusted.
pub fn Vector.free_names_at_ends(self) -> List<Text> {
  var names = List<Text>()
  for position, value in @free {
    bounds = @packing.free_bounds(position)
    if value.is_finite() and (value == bounds.lower or value == bounds.upper) {
      names.push(@layout.entry_name(@packing.leaders[position]))
    }
  }

  names
}
