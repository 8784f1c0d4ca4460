// Examples of carries without renames. renames.tests has those with them.

import flatvec { Declaration, Entry, Loss, Vector, group, matrix, scalar, series }
import ./helpers { bits, counting, holding, refusal, texts }

test "values follow their names when parts are moved, added and grown" {
  earlier = counting([scalar("k"), matrix("m", 2, 2)])
  var later = Vector.new(Declaration.new([matrix("m", 2, 3), scalar("new"), scalar("k")]), -1.0)
  later.carry_from(earlier)
  expect later.values() == [2.0, 3.0, -1.0, 4.0, 5.0, -1.0, -1.0, 1.0]
}

test "a thawed entry starts where it was frozen, and so does a new one that's tied to it" {
  var first = Declaration.new([scalar("k")])
  first.freeze("k", 4.0)
  var second = Declaration.new([scalar("new"), scalar("k")])
  second.tie("new", "k")
  var later = Vector.new(second)
  later.carry_from(Vector.new(first))
  expect later.values() == [4.0, 4.0] and later.pack() == [4.0]
}

test "a tie or a freeze that agrees with the earlier values loses nothing" {
  value = each(2.0, 0.0 / 0.0)
  var declared = Declaration.new([series("x", 3)])
  earlier = Vector.new(declared, value)
  declared.freeze("x[0]", value)
  declared.tie("x[1]", "x[2]")
  var later = Vector.new(declared)
  later.carry_from(earlier)
  expect later.values().all(carried => carried.bits() == value.bits())
}

test "a loss is refused, or else reported with its cause" {
  earlier = counting([series("x", 5)])
  var declared = Declaration.new([series("x", 4)])
  declared.freeze("x[1]", 9.0)
  declared.tie("x[3]", "x[2]")
  var later = Vector.new(declared)
  expect later.carry_from(earlier) fails :would_lose(Loss { cause: :frozen, .. })
  expect later.values() == [0.0, 9.0, 0.0, 0.0]

  losses = later.carry_from_lossy(earlier)
  expect later.values() == [1.0, 9.0, 3.0, 3.0]
  expect texts(losses) == [
    "x[1] was 2, and is now frozen at another value",
    "x[3] was 4, and is now tied to an entry with another value",
    "x[4] was 5, and is no longer declared",
  ]
}

test "a refused carry leaves a -0 and a NaN just as they were" {
  parts = [scalar("a"), scalar("b"), scalar("c")]
  earlier = counting(parts)
  var later = holding(parts[..2], [-0.0, F64.nan()])
  message = if each(false, true) {
    refusal(() => later.carry_with_renames(earlier, []))
  } else {
    refusal(() => later.carry_from(earlier))
  }

  expect message == "a value would be lost: c was 3, and is no longer declared"
  expect bits(later.values()) == bits([-0.0, F64.nan()])
}

test "a value outside its bounds is refused, or else moved to the nearest end and reported" {
  parts = ["a", "b", "c", "d"].map(name => scalar(name))
  earlier = holding(parts, [7.0, 3.0, -1.0, 2.0])
  var declared = Declaration.new(parts)
  declared.tie("a", "b")
  declared.bound("b", 0.0, 5.0)
  declared.bound("c", 0.0, F64.infinity())
  var later = Vector.new(declared)
  expect later.carry_from(earlier) fails :would_lose(Loss {
    entry: Entry { name: "a", .. },
    cause: :out_of_bounds,
    ..,
  })

  expect later.values() == [0.0; 4]

  losses = later.carry_from_lossy(earlier)
  expect later.values() == [5.0, 5.0, 0.0, 2.0]
  expect texts(losses) == [
    "a was 7, and is now out of bounds",
    "b was 3, and is now tied to an entry with another value",
    "c was -1, and is now out of bounds",
  ]
}

test "a bounded position whose first value is NaN keeps what it had, and not its second value" {
  parts = [series("x", 5)]
  var declared = Declaration.new(parts)
  declared.bound("x", 0.0, 5.0)
  for i in 1..4 { declared.tie("x[0]", "x[{i}]") }
  declared.freeze("x[4]", 1.0)
  var later = Vector.new(declared, 2.0)
  losses = later.carry_from_lossy(holding(parts, [F64.nan(), 3.0, 2.0, 9.0, 9.0]))
  expect later.pack() == [2.0]
  expect losses.map(loss => "{loss.entry.name} {loss.cause.name}")
    == ["x[0] out_of_bounds", "x[1] tied", "x[3] out_of_bounds", "x[4] frozen"]
}

test "bounds aren't carried" {
  var declared = Declaration.new([scalar("k")])
  declared.bound("k", 1.0, 2.0)
  var later = Vector.new(Declaration.new([scalar("k")]))
  later.carry_from(Vector.new(declared))
  expect later.pack() == [1.0] and later.upper_ends() == [F64.infinity()]
}

test "an entry isn't carried into an array or a group that has taken its name" {
  var later = Vector.new(Declaration.new([each(series("k", 1), group("k", [scalar("k")]))]))
  expect later.carry_from(counting([scalar("k")])) fails :would_lose(Loss { cause: :removed, .. })
}

test "a loss tells a name that's now an array's from one that's gone" {
  earlier = holding([scalar("k"), scalar("w")], [3.0, 3.0])
  var later = Vector.new(Declaration.new([series("k", 2)]))
  lost = "k was 3, and is no longer one entry"
  expect refusal(() => later.carry_from(earlier)) == "a value would be lost: {lost}"

  losses = later.carry_from_lossy(earlier)
  expect later.values() == [0.0, 0.0]
  expect texts(losses) == [lost, "w was 3, and is no longer declared"]
  expect losses.all(loss => loss.cause is :removed)
}
