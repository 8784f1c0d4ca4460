// Holds the values of a declaration's entries, and packs and unpacks the free ones.

import ./declaration { Declaration }
import ./layout { Layout }
import ./packing { Packing }
import ./problem { Problem }

// Only the free values can be written, and each is stored once. So tied entries can't drift apart,
// and frozen ones can't move.
pub type Vector { pub readonly layout: Layout, packing: Packing, free: List<F64> }
  claim @packing.slots.size == @layout.size
  claim @free.size == @packing.leaders.size

// Makes a vector whose free entries all start at `fill`. Later changes to the declaration don't
// affect it.
pub fn Vector.new(declared: Declaration, fill: F64 = 0.0) -> Vector {
  spec size = declared.layout.size

  claim identical(result.layout, declared.layout)
  claim every i in 0..size {
    identical(result.value(i), declared.marks.frozen_at(i) else fill)
      and (result.position_at(i) is none) == (declared.marks.frozen_at(i) is not none)
  }

  claim every i in 0..size {
    every j in 0..size {
      if result.position_at(i) is some(p) and result.position_at(j) is some(q) {
        (p == q) == declared.marks.are_tied(i, j)
      }
    }
  }

  packing = Packing.new(declared.marks, declared.layout.size)
  free = List.filled(packing.leaders.size, fill)
  Vector { layout: declared.layout, packing, free }
}

// The two have the same entries, ties and frozen values.
pub spec fn Vector.is_declared_like(self, other: Vector) -> Bool {
  identical(@layout, other.layout) and identical(@packing, other.packing)
}

// The size of the vector that a solver sees.
pub fn Vector.free_size(self) -> Size { @free.size }

// Returns the vector that a solver sees.
pub fn Vector.pack(self) -> List<F64> {
  claim result.size == @free_size()
  claim every i in 0..@layout.size {
    if @position_at(i) is some(position) { identical(result[position], @value(i)) }
  }

  @free
}

// Gives every free entry its value from a solver's vector.
pub fn Vector.unpack(edit self, free: [F64]) fails Problem {
  claim fails == (free.size != (old self).free_size())
  claim if fails { identical(self, old self) }
  claim @is_declared_like(old self)
  claim if succeeds { identical(@pack(), free) }
  claim if succeeds {
    every i in 0..@layout.size {
      identical(@value(i), if @position_at(i) is some(p) { free[p] } else { (old self).value(i) })
    }
  }

  if free.size != @free.size { fail :wrong_size(expected: @free.size, given: free.size) }
  @free.clear()
  @free.extend(free)
}

// Returns an entry's position in the free vector, or none if it's frozen or there's no such offset.
pub fn Vector.position_at(self, offset: Int) -> Size? {
  (try @packing.slots.get(offset)).position()
}

// Returns an entry's position in the free vector, or none if it's frozen.
pub fn Vector.position_of(self, name: Str) -> Size? fails Problem {
  @position_at(@layout.offset_of(name))
}

// Returns the name of the entry at a free position. Of tied entries, that's the first.
pub fn Vector.free_name_at(self, position: Int) -> Text? {
  @layout.name_at(try @packing.leaders.get(position))
}

// Returns a name for each free position, in order.
pub fn Vector.free_names(self) -> List<Text> {
  @packing.leaders.map(offset => @layout.entry_name(offset))
}

// Returns the whole flat vector, with its frozen and tied entries.
pub fn Vector.values(self) -> List<F64> {
  claim result.size == @layout.size and @holds(0, result)

  List.filled_by(@layout.size, offset => @value(offset))
}

// Returns the value of one entry.
pub fn Vector.get(self, name: Str) -> F64 fails Problem {
  claim if @layout.offset_of(name) returns offset { succeeds and identical(result, @value(offset)) }

  @value(@layout.offset_of(name))
}

// Returns the values of an array, a row or a group, in the order of their offsets.
pub fn Vector.get_part(self, name: Str) -> List<F64> fails Problem {
  claim if @layout.span_of(name) returns span {
    succeeds and result.size == span.size() and @holds(span.start, result)
  }

  span = @layout.span_of(name)
  List.filled_by(span.size(), i => @value(span.start + i))
}

// The entries from start on have these values.
pub spec fn Vector.holds(self, start: Size, values: [F64]) -> Bool {
  start + values.size <= @layout.size
    and every i in 0..values.size { identical(@value(start + i), values[i]) }
}

internal fn Vector.value(self, offset: Int) -> F64 {
  match @packing.slots[offset] {
    :free(position) => @free[position]
    :frozen(value) => value
  }
}
