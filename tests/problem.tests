import flatvec { Declaration, Vector, group, matrix, scalar, series }
import ./helpers { refusal }

test "a refused declaration says which part is at fault, and why" {
  (part, message) = each(
    (scalar("a.b"), `"a.b" can't name a part, since it's empty or has a dot or a bracket`),
    (scalar("k"), "outer.inner.k is declared twice"),
    (series("x", -1), "outer.inner.x has an axis of negative size"),
    (series("x", 1 << 32), "outer.inner.x takes the vector past 2^32 entries"),
  )
  parts = [group("outer", [group("inner", [scalar("k"), part])])]
  expect refusal(() => { _ = Declaration.new(parts) }) == message
}

test "a refused call says which name or size is at fault, and why" {
  var declared = Declaration.new([scalar("k"), matrix("m", 2, 2)])
  expect refusal(() => declared.tie_parts("q", "m")) == `nothing is named "q"`
  expect refusal(() => declared.tie_parts("k", "m")) == "can't tie k to m, which has another shape"
  expect refusal(() => declared.tie("k", "m")) == "m is an array or a group, and not one entry"
  expect refusal(() => declared.freeze_part("k", [])) == "expected 1 value, but got 0"
  expect refusal(() => declared.freeze_part("m", [1.0])) == "expected 4 values, but got 1"

  var empty = Vector.new(Declaration.new([]))
  expect refusal(() => empty.carry_from(Vector.new(declared, -0.0)))
    == "a value would be lost: k was -0, and is no longer declared"
}
