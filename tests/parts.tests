import flatvec { Declaration, Entry, Part, Vector, group, groups, matrix, scalar, series }
import ./helpers { center_and_width, refusal }
import ./samples { Sample, names_of, parts_of }

fn sample() -> Declaration {
  Declaration.new([series("x", 2), series("y", 2), matrix("m", 2, 2)])
}

test "parts are tied entry by entry" {
  var declared = sample()
  declared.tie_parts("m[1]", "x")
  declared.tie_parts("y", "y")
  var vector = Vector.new(declared)
  vector.unpack([1.0, 2.0, 3.0, 4.0, 5.0, 6.0])
  expect vector.get_part("m") == [5.0, 6.0, 1.0, 2.0]
}

test "freezing a part freezes the part that's tied to it" {
  var declared = sample()
  declared.tie_parts("x", "y")
  declared.freeze_part("y", [1.0, 2.0])
  vector = Vector.new(declared)
  expect vector.free_size() == 4 and vector.get_part("x") == [1.0, 2.0]
}

test "parts of one size and different shapes can't be tied" {
  var declared = Declaration.new([
    matrix("wide", 2, 3),
    matrix("tall", 3, 2),
    group("reference", center_and_width),
    groups("peaks", [2], center_and_width),
    group("reversed", center_and_width.reversed()),
  ])
  expect declared.tie_parts("wide", "tall") fails :different_shapes("wide", "tall")
  expect declared.tie_parts("reference", each("reversed", "tall[0]")) fails :different_shapes(_, _)
  expect declared.tie_parts("reference", "peaks[2]") fails :unknown_name("peaks[2]")

  declared.tie_parts("reference", "peaks[1]")
  vector = Vector.new(declared)
  expect vector.position_of("peaks[1].width") == vector.position_of("reference.width")
}

test "groups whose parts differ in any way, however deep, can't be tied" {
  (first, second) = each(
    (matrix("m", 2, 3), matrix("m", 3, 2)),
    (matrix("m", 2, 3), series("m", 6)),
    (matrix("m", 2, 3), matrix("n", 2, 3)),
    (matrix("m", 0, 3), matrix("m", 0, 2)),
    (scalar("k"), series("k", 1)),
    (scalar("k"), group("k", [scalar("k")])),
    (group("g", [scalar("a"), scalar("b")]), group("g", [scalar("b"), scalar("a")])),
    (group("g", [series("a", 1), series("b", 2)]), group("g", [series("a", 2), series("b", 1)])),
    (group("g", [scalar("a")]), group("g", [scalar("a"), series("b", 0)])),
  )
  var one = first, other = second
  for _ in 0..3 {
    var declared = Declaration.new([group("one", [one]), group("other", [other])])
    expect declared.tie_parts("one", "other") fails :different_shapes("one", "other")
    one = groups("outer", [2], [one])
    other = groups("outer", [2], [other])
  }
}

fn transposed(parts: [Part]) -> List<Part> {
  parts.map(part => {
    Part { ..part, shape: part.shape.reversed(), parts: part.parts.map(inner => transposed(inner)) }
  })
}

test "groups are tied name by name if they're declared alike, and otherwise not at all" (
  samples: List<Sample>,
) {
  parts = parts_of(samples)
  for others in [parts, transposed(parts), parts.reversed()] {
    var declared = Declaration.new([group("one", parts), group("other", others)])
    if others != parts {
      expect declared.tie_parts("one", "other") fails :different_shapes("one", "other")
      continue
    }

    declared.tie_parts("one", "other")
    vector = Vector.new(declared)
    for position, name in names_of(parts) {
      expect vector.position_of("one.{name}") == position
      expect vector.position_of("other.{name}") == position
    }
  }
}

test "a clash that only the earlier pairs cause leaves nothing tied" {
  var declared = sample()
  declared.freeze_part("x", [1.0, 2.0])
  declared.tie("y[0]", "y[1]")
  expect declared.tie_parts("x", "y") fails :frozen_apart(
    Entry { name: "x[1]", .. },
    Entry { name: "x[0]", .. },
  )
  expect Vector.new(declared).position_of("y[0]") == 0
}

test "a part that's refused isn't frozen at all" {
  var declared = sample()
  declared.tie("m[0,1]", "m[1,0]")
  declared.freeze("x[1]", 5.0)
  expect declared.freeze_part("m", [1.0, 2.0, 3.0, 4.0]) fails :tied(
    Entry { name: "m[0,1]", .. },
    Entry { name: "m[1,0]", .. },
  )
  expect declared.freeze_part("x", [1.0, 2.0]) fails :frozen(Entry { name: "x[1]", .. })
  expect declared.freeze_part("y", [1.0]) fails :wrong_size(2, 1)
  expect Vector.new(declared).free_size() == 6
}

test "the largest part can be tied to itself" {
  var declared = Declaration.new([series("x", 1 << 32)])
  declared.tie_parts("x", "x")
  expect declared.layout.size == 1 << 32
}

test "every entry of a long part is tied, frozen and thawed" {
  size = 1000
  values = List.filled_by(size, i => F64(i + 1))
  var declared = Declaration.new([series("x", size), scalar("between"), series("y", size)])
  declared.tie_parts("y", "x")
  expect Vector.new(declared).free_size() == size + 1

  declared.freeze_part("x", values)
  frozen = Vector.new(declared)
  expect frozen.free_names() == ["between"] and frozen.get_part("y") == values

  declared.thaw("y")
  var thawed = Vector.new(declared)
  thawed.unpack(values + [-1.0])
  expect thawed.values() == values + [-1.0] + values
}

test "freezing a part tells 0 from -0" {
  var declared = sample()
  declared.freeze("x[1]", 0.0)
  declared.tie("y[0]", "y[1]")
  expect declared.freeze_part("x", [1.0, -0.0]) fails :frozen(Entry { name: "x[1]", .. })
  expect declared.freeze_part("y", [0.0, -0.0]) fails :tied(_, _)
  expect 1.0 / Vector.new(declared).get("x[1]") == F64.infinity()
}

test "freezing a part takes a NaN to be the same as a NaN" {
  nan = 0.0 / 0.0
  var declared = sample()
  declared.freeze("x[1]", nan)
  declared.tie("y[0]", "y[1]")
  declared.freeze_part("x", [1.0, nan])
  declared.freeze_part("y", [nan, nan])
  expect Vector.new(declared).values().count(value => value.is_nan()) == 3
}

test "a refused tie of parts gives each name its own frozen value" {
  var declared = sample()
  declared.freeze("x[1]", 1.0)
  declared.freeze("y[1]", 2.0)
  expect refusal(() => declared.tie_parts("y", "x"))
    == "can't tie y[1], frozen at 2, to x[1], frozen at 1"
}

test "a refused tie of parts names the two frozen entries, and not a free one between them" {
  var declared = Declaration.new([matrix("measured", 2, 2), matrix("symmetric", 2, 2)])
  declared.freeze_part("measured", [1.0, 2.0, 3.0, 4.0])
  declared.tie("symmetric[0,1]", "symmetric[1,0]")
  expect refusal(() => declared.tie_parts("measured", "symmetric"))
    == "can't tie measured[1,0], frozen at 3, to measured[0,1], frozen at 2"

  declared.thaw(each("measured[1,0]", "measured[0,1]"))
  declared.tie_parts("measured", "symmetric")
}
