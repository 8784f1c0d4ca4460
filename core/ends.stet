// Tells the user and the solver about a vector's bounds.

part of vector

// Returns the bounds of one entry, whether it's free or frozen.
pub fn Vector.bounds_of(self, name: Str) -> Bounds fails Problem {
  @packing.bounds_at(@layout.offset_of(name))
}

// Returns the lowest value that each free position may have.
pub fn Vector.lower_ends(self) -> List<F64> {
  List.filled_by(@free.size, position => @packing.free_bounds(position).lower)
}

// Returns the highest value that each free position may have.
pub fn Vector.upper_ends(self) -> List<F64> {
  List.filled_by(@free.size, position => @packing.free_bounds(position).upper)
}
