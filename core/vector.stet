// Holds the values of a declaration's entries, and packs and unpacks the free ones.

part carry, losses, ends, specs/carrying, proofs/carries

import ./bounds { Bounds, unbounded }
import ./declaration { Declaration }
import ./floats { is_same }
import ./layout { Layout, Rename, Route, has_replacements, new_name }
import ./packing { Packing }
import ./problem { Cause, Loss, Problem, check_size }
import ./writes { Write }

// Only the free values can be written, and each is stored once. So tied entries can't drift apart,
// and frozen ones can't move. No value is ever outside its bounds.
pub type Vector { pub readonly layout: Layout, packing: Packing, free: List<F64> }
  claim @packing.slots.size == @layout.size
  claim @free.size == @packing.leaders.size
  claim every position, value in @free { @packing.free_bounds(position).contains(value) }

// Makes a vector whose free entries start at `fill`, or at the nearest end if that's outside their
// bounds. A bounded entry takes a fill of NaN as 0. Later changes to the declaration don't affect
// it.
pub fn Vector.new(declared: Declaration, fill: F64 = 0.0) -> Vector {
  spec size = declared.layout.size

  claim identical(result.layout, declared.layout)
  claim every i in 0..size {
    identical(
      result.value(i),
      declared.marks.frozen_at(i) else start_value(declared.marks.bounds_at(i), fill),
    )
      and identical(result.bounds_at(i), declared.marks.bounds_at(i))
      and (result.position_at(i) is none) == (declared.marks.frozen_at(i) is not none)
  }

  claim every i in 0..size {
    every j in 0..size {
      if result.position_at(i) is some(p) and result.position_at(j) is some(q) {
        (p == q) == declared.marks.are_tied(i, j)
      }
    }
  }

  packing = Packing.new(declared.marks, declared.layout.size)
  var free = List.filled(packing.leaders.size, fill)
  if packing.has_bounds() {
    for position in 0..free.size {
      free[position] = start_value(packing.free_bounds(position), fill)
    }
  }

  Vector { layout: declared.layout, packing, free }
}

fn start_value(bounds: Bounds, fill: F64) -> F64 {
  spec wanted = if fill.is_nan() and bounds != unbounded { 0.0 } else { fill }

  claim identical(
    result,
    if wanted < bounds.lower {
      bounds.lower
    } else if wanted > bounds.upper {
      bounds.upper
    } else {
      wanted
    },
  )

  if bounds.contains(fill) {
    fill
  } else {
    bounds.nearest(if fill.is_nan() { 0.0 } else { fill })
  }
}

// The two have the same entries, ties, frozen values and bounds.
pub spec fn Vector.is_declared_like(self, other: Vector) -> Bool {
  identical(@layout, other.layout) and identical(@packing, other.packing)
}

pub spec fn Vector.bounds_at(self, offset: Int) -> Bounds { @packing.bounds_at(offset) }

// The size of the vector that a solver sees.
pub fn Vector.free_size(self) -> Size { @free.size }

// Returns the vector that a solver sees.
pub fn Vector.pack(self) -> List<F64> {
  claim result.size == @free_size()
  claim every i in 0..@layout.size {
    if @position_at(i) is some(position) { identical(result[position], @value(i)) }
  }

  @free
}

// Gives every free entry its value from a solver's vector. If any is outside its bounds, the
// refusal names the first.
pub fn Vector.unpack(edit self, free: [F64]) fails Problem {
  claim if free.size != (old self).free_size() {
    fails :wrong_size(_, _)
  } else if (old self).admits(free) {
    succeeds
  } else {
    fails problem and (old self).names_first_outside(problem, free)
  }

  claim if fails { identical(self, old self) }
  claim @is_declared_like(old self)
  claim if succeeds { identical(@pack(), free) }
  claim if succeeds {
    every i in 0..@layout.size {
      identical(@value(i), if @position_at(i) is some(p) { free[p] } else { (old self).value(i) })
    }
  }

  check_size(free, @free.size)
  if @packing.has_bounds() { @check_bounds(free) }
  @free.clear()
  @free.extend(free)
}

fn Vector.check_bounds(self, free: [F64]) fails Problem {
  require free.size == @free.size

  claim if @admits(free) { succeeds } else { fails problem and @names_first_outside(problem, free) }

  for position, value in free {
    bounds = @packing.free_bounds(position)
    if not bounds.contains(value) {
      fail :out_of_bounds(@layout.entry(@packing.leaders[position], value), bounds)
    }
  }
}

// Each value is within the bounds of its position.
spec fn Vector.admits(self, free: [F64]) -> Bool {
  free.size <= @free.size
    and every position, value in free { @packing.free_bounds(position).contains(value) }
}

spec fn Vector.names_first_outside(self, problem: Problem, free: [F64]) -> Bool {
  free.size <= @free.size
    and problem is :out_of_bounds(entry, bounds)
    and any position in 0..free.size {
      (every earlier in 0..position { @packing.free_bounds(earlier).contains(free[earlier]) })
        and @layout.describes(entry, @packing.leaders[position], free[position])
        and identical(bounds, @packing.free_bounds(position))
        and not bounds.contains(free[position])
    }
}

// Turns a gradient that has a number for each offset into the one that a solver needs. A free value
// moves all of its tied entries, so their derivatives add up.
pub fn Vector.pack_gradient(self, gradient: [F64]) -> List<F64> fails Problem {
  check_size(gradient, @layout.size)
  var packed = List.filled(@free.size, 0.0)
  for offset, slot in @packing.slots {
    if slot is :free(position) { packed[position] += gradient[offset] }
  }

  packed
}

// Returns an entry's position in the free vector, or none if it's frozen or there's no such offset.
pub fn Vector.position_at(self, offset: Int) -> Size? {
  (try @packing.slots.get(offset)).position()
}

// Returns an entry's position in the free vector, or none if it's frozen.
pub fn Vector.position_of(self, name: Str) -> Size? fails Problem {
  claim if @layout.offset_of(name) returns offset {
    succeeds and result == @position_at(offset)
  } else {
    fails
  }

  @position_at(@layout.offset_of(name))
}

// Returns the name of the entry at a free position. Of tied entries, that's the first.
pub fn Vector.free_name_at(self, position: Int) -> Text? {
  claim (result is not none) == (0 <= position < @free_size())
  claim if result is some(name) { @is_first_name_at(position, name) }

  @layout.name_at(try @packing.leaders.get(position))
}

// Returns a name for each free position, in order.
pub fn Vector.free_names(self) -> List<Text> {
  claim result.size == @free_size()
  claim every position, name in result { @is_first_name_at(position, name) }

  @packing.leaders.map(offset => @layout.entry_name(offset))
}

// The name is that of the first entry that has the position.
spec fn Vector.is_first_name_at(self, position: Int, name: [u8]) -> Bool {
  any offset in 0..@layout.size {
    @layout.spelled(offset) == name
      and @position_at(offset) == position
      and every earlier in 0..offset { @position_at(earlier) != position }
  }
}

// Returns the whole flat vector, with its frozen and tied entries.
pub fn Vector.values(self) -> List<F64> {
  claim result.size == @layout.size and @holds(0, result)

  List.filled_by(@layout.size, offset => @value(offset))
}

// Returns the value of one entry.
pub fn Vector.get(self, name: Str) -> F64 fails Problem {
  claim if @layout.offset_of(name) returns offset {
    succeeds and identical(result, @value(offset))
  } else {
    fails
  }

  @value(@layout.offset_of(name))
}

// Returns the values of an array, a row or a group, in the order of their offsets.
pub fn Vector.get_part(self, name: Str) -> List<F64> fails Problem {
  claim if @layout.span_of(name) returns span {
    succeeds and result.size == span.size() and @holds(span.start, result)
  } else {
    fails
  }

  span = @layout.span_of(name)
  List.filled_by(span.size(), i => @value(span.start + i))
}

// Sets one entry, and so all that's tied to it. It's refused if that would change a frozen value,
// or if the value is outside the entry's bounds.
pub fn Vector.set(edit self, name: Str, value: F64) fails Problem {
  claim if fails { identical(self, old self) }
  claim if @layout.offset_of(name) returns offset {
    if (old self).can_hold(offset, [value]) {
      succeeds and @is_written(old self, offset, [value])
    } else {
      fails problem and (old self).explains(problem, offset, [value])
    }
  } else {
    fails
  }

  @write(@layout.offset_of(name), [value])
}

// Sets the entries of an array, a row or a group, and so all that's tied to them. It's refused if
// that would change a frozen value, put one outside its bounds, or give tied entries different
// ones.
pub fn Vector.set_part(edit self, name: Str, values: [F64]) fails Problem {
  claim if fails { identical(self, old self) }
  claim if @layout.span_of(name) returns span {
    if values.size != span.size() {
      fails :wrong_size(_, _)
    } else if (old self).can_hold(span.start, values) {
      succeeds and @is_written(old self, span.start, values)
    } else {
      fails problem and (old self).explains(problem, span.start, values)
    }
  } else {
    fails
  }

  span = @layout.span_of(name)
  check_size(values, span.size())
  @write(span.start, values)
}

// Like set_part, for the whole flat vector.
pub fn Vector.set_values(edit self, values: [F64]) fails Problem {
  claim succeeds == (values.size == @layout.size and (old self).can_hold(0, values))
  claim if succeeds { @is_written(old self, 0, values) } else { identical(self, old self) }
  claim if values.size == @layout.size and fails problem { (old self).explains(problem, 0, values) }

  check_size(values, @layout.size)
  @write(0, values)
}

fn Vector.write(edit self, start: Size, values: [F64]) fails Problem {
  require start + values.size <= @layout.size

  claim succeeds == (old self).can_hold(start, values)
  claim if succeeds { @is_written(old self, start, values) } else { identical(self, old self) }
  claim if fails problem { (old self).explains(problem, start, values) }

  @check_write(start, values)
  for i, value in values {
    if @packing.slots[start + i] is :free(position) { @free[position] = value }
  }
}

fn Vector.check_write(self, start: Size, values: [F64]) fails Problem {
  require start + values.size <= @layout.size

  claim succeeds == @can_hold(start, values)
  claim if fails problem { @explains(problem, start, values) }

  var write = Write.new(@layout, start, values)
  for i in 0..values.size {
    invariant every position, index in write.first_values {
      index < i and @position_at(start + index) == position
    }

    invariant every k in 0..i {
      match @packing.slots[start + k] {
        :frozen(held) => identical(held, values[k])
        :free(p) => write.first_values.get(p) is some(index)
          and identical(values[index], values[k])
          and @bounds_at(start + k).contains(values[k])
      }
    }

    write.check(i, @packing.access_at(start + i))
  }
}

// The values, put in the entries from start on, would be within their bounds, and would leave
// frozen entries as they are and tied entries equal.
pub spec fn Vector.can_hold(self, start: Size, values: [F64]) -> Bool {
  start + values.size <= @layout.size and every i in 0..values.size {
    if @position_at(start + i) is some(position) {
      @bounds_at(start + i).contains(values[i]) and every j in 0..i {
        if @position_at(start + j) == position { identical(values[j], values[i]) }
      }
    } else {
      identical(values[i], @value(start + i))
    }
  }
}

// The problem names a frozen entry that the values would change, one that they'd put out of bounds,
// or tied ones that they'd make differ.
spec fn Vector.explains(self, problem: Problem, start: Size, values: [F64]) -> Bool {
  start + values.size <= @layout.size and any i in 0..values.size {
    match problem {
      :frozen(entry) => @position_at(start + i) is none
        and @layout.describes(entry, start + i, @value(start + i))
        and not identical(entry.value, values[i])
      :out_of_bounds(entry, bounds) => @position_at(start + i) is not none
        and @layout.describes(entry, start + i, values[i])
        and identical(bounds, @bounds_at(start + i))
        and not bounds.contains(values[i])
      :tied(one, other) => @position_at(start + i) is some(position) and any k in 0..i {
        @position_at(start + k) == position
          and @layout.describes(one, start + k, values[k])
          and @layout.describes(other, start + i, values[i])
          and not identical(values[k], values[i])
      }
      else => false
    }
  }
}

// The entries from start on now have these values, and only they and those tied to them changed.
pub spec fn Vector.is_written(self, before: Vector, start: Size, values: [F64]) -> Bool {
  @is_declared_like(before) and @holds(start, values) and every position in 0..@free.size {
    identical(@free[position], before.free[position])
      or any i in 0..values.size { @position_at(start + i) == position }
  }
}

// The entries from start on have these values.
pub spec fn Vector.holds(self, start: Size, values: [F64]) -> Bool {
  start + values.size <= @layout.size
    and every i in 0..values.size { identical(@value(start + i), values[i]) }
}

internal fn Vector.value(self, offset: Int) -> F64 {
  match @packing.slots[offset] {
    :free(position) => @free[position]
    :frozen(value) => value
  }
}
