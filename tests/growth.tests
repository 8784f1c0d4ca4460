// What a call allocates should grow no faster than its input.

import flatvec { Declaration, Part, Vector, array, group, groups, rename, scalar, series }
import sim
import ./helpers { holding, peak_parts }

// The ways in which a declaration can be large.
type Growth = deep | wide | wide_with_a_long_name | many_axes

fn grown(growth: Growth, size: Int) -> Part {
  scalars = List.filled_by(size, i => scalar("k{i}"))
  match growth {
    :deep => {
      var part = scalar("last")
      for one in scalars { part = groups("g", [1], [one, part]) }
      part
    }
    :wide => group("g", scalars)
    :wide_with_a_long_name => group("g".repeat(size), scalars)
    :many_axes => array("t", List.filled(size, 1))
  }
}

type Call = declare | name_at | offset_of | tie_parts | make_vector

fn bytes_for(call: Call, part: Part) -> Int {
  parts = [group("one", [part]), group("other", [part])]
  var declared = Declaration.new(parts)
  last = declared.layout.size - 1
  name = declared.layout.name_at(last) else panic("the part has entries")
  sim.bytes_allocated(() => {
    match call {
      :declare => _ = Declaration.new(parts)
      :name_at => _ = declared.layout.name_at(last)
      :offset_of => _ = declared.layout.offset_of(name)
      :tie_parts => declared.tie_parts("one", "other")
      :make_vector => _ = Vector.new(declared)
    }
  })
}

test "a declaration that's 16 times as large takes at most 32 times the bytes" {
  growth = each(Growth.all)
  call = each(Call.all)
  expect bytes_for(call, grown(growth, 4096)) <= 32 * bytes_for(call, grown(growth, 256))
}

test "one peak is carried into 262,144 in a few kilobytes" {
  one = holding([group("peak", peak_parts)], [7.0, 2.0, 3.0])
  var all = Vector.new(Declaration.new([groups("peaks", [262_144], peak_parts)]))
  renames = [rename("peak", "peaks[7]")]
  expect sim.bytes_allocated(() => all.carry_with_renames(one, renames)) < 4000
  expect all.get_part("peaks[7]") == [7.0, 2.0, 3.0]
}

type Carry = strict | lossy | strict_with_renames | lossy_with_renames
type Mark = plain | bounded | tied | frozen

// What a carry of `x` and `k` allocates, when the new vector also has the part `rest`.
fn bytes_to_carry(carry: Carry, mark: Mark, values: [F64], to: Str, rest: Part) -> Int {
  earlier = holding([series("x", values.size - 1), scalar("k")], values)
  var declared = Declaration.new([
    group("one", [rest]),
    series("x", 2),
    series("y", 2),
    scalar("k"),
    group("other", [rest]),
  ])
  match mark {
    :plain => {}
    :bounded => for name in ["one", "x", "y", "k"] { declared.bound(name, 0.0, 5.0) }
    :tied => {
      declared.tie_parts("one", "other")
      for name in ["x[0]", "y[0]"] { declared.tie(name, "k") }
    }
    :frozen => {
      declared.freeze_part("one", List.filled(declared.layout.span_of("one").size(), 1.0))
      declared.freeze("k", 1.0)
    }
  }

  var later = Vector.new(declared)
  renames = [rename("x", to)]
  sim.bytes_allocated(() => {
    match carry {
      :strict => later.carry_from(earlier)
      :lossy => _ = later.carry_from_lossy(earlier)
      :strict_with_renames => later.carry_with_renames(earlier, renames)
      :lossy_with_renames => _ = later.carry_with_renames_lossy(earlier, renames)
    } catch _ {}
  })
}

test "what a carry allocates doesn't depend on the size of the vector that it goes into" {
  carry = each(Carry.all)
  mark = each(Mark.all)

  // The first can always be kept. The others clash with each mark, or have an entry too many.
  values: List<F64> = each([1.0, 1.0, 1.0], [F64.nan(), 9.0, 2.0], [1.0, 1.0, 1.0, 1.0])
  to = each("y", "k", "nothing")
  growth = each(Growth.deep, :wide)
  expect bytes_to_carry(carry, mark, values, to, grown(growth, 100))
    == bytes_to_carry(carry, mark, values, to, grown(growth, 1))
}
