// Tells the user and the solver about a vector's bounds.

part of vector

// Returns the bounds of one entry, whether it's free or frozen.
pub fn Vector.bounds_of(self, name: Str) -> Bounds fails Problem {
  claim if @layout.offset_of(name) returns offset {
    succeeds and identical(result, @bounds_at(offset))
  } else {
    fails
  }

  @packing.bounds_at(@layout.offset_of(name))
}

// Returns the lowest value that each free position may have.
pub fn Vector.lower_ends(self) -> List<F64> {
  claim result.size == @free_size()
  claim every i in 0..@layout.size {
    if @position_at(i) is some(position) { identical(result[position], @bounds_at(i).lower) }
  }

  List.filled_by(@free.size, position => @packing.free_bounds(position).lower)
}

// Returns the highest value that each free position may have.
pub fn Vector.upper_ends(self) -> List<F64> {
  claim result.size == @free_size()
  claim every i in 0..@layout.size {
    if @position_at(i) is some(position) { identical(result[position], @bounds_at(i).upper) }
  }

  List.filled_by(@free.size, position => @packing.free_bounds(position).upper)
}

// For a solver that knows nothing of bounds, returns its vector with each value that's outside
// moved to the nearest end. A NaN is near neither, so it stays, and `unpack` may still refuse it.
pub fn Vector.clamped(self, free: [F64]) -> List<F64> fails Problem {
  claim fails == (free.size != @free_size())
  claim if succeeds {
    result.size == free.size and every position, value in free {
      lower = @lower_ends()[position]
      upper = @upper_ends()[position]
      identical(
        result[position],
        if value < lower { lower } else if value > upper { upper } else { value },
      )
    }
  }

  check_size(free, @free.size)
  List.filled_by(free.size, position => @packing.free_bounds(position).nearest(free[position]))
}

// Names the free positions whose value equals a finite end, in order. A fit that stops there was
// probably held back by the bounds, and shouldn't be trusted.
pub fn Vector.free_names_at_ends(self) -> List<Text> {
  claim @names_those_at_ends(result, @free.size)

  var names = List<Text>()
  for position, value in @free {
    invariant @names_those_at_ends(names, position)

    bounds = @packing.free_bounds(position)
    if value.is_finite() and (value == bounds.lower or value == bounds.upper) {
      names.push(@layout.entry_name(@packing.leaders[position]))
    }
  }

  names
}

// Of the first few positions, there's a name for each that's at a finite end, in their order.
spec fn Vector.names_those_at_ends(self, names: [Text], count: Int) -> Bool {
  found = range_list(0, count).filter(position => @is_at_an_end(position))
  names.size == found.size and every k, position in found {
    0 <= position < @free.size and names[k] == @layout.spelled(@packing.leaders[position])
  }
}

spec fn Vector.is_at_an_end(self, position: Int) -> Bool {
  if not (0 <= position < @free.size) { return false }
  bounds = @packing.free_bounds(position)
  (bounds.lower.is_finite() and @free[position] == bounds.lower)
    or (bounds.upper.is_finite() and @free[position] == bounds.upper)
}
