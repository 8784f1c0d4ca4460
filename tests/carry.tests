import flatvec { Declaration, Loss, Part, Vector, group, matrix, scalar, series }
import ./samples { Sample, names_of, parts_of }

// A vector whose values are 1, 2, 3 and so on.
fn counting(parts: [Part]) -> Vector {
  var vector = Vector.new(Declaration.new(parts))
  vector.unpack(List.filled_by(vector.free_size(), i => F64(i + 1)))
  vector
}

test "values follow their names when parts are moved, added and grown" {
  earlier = counting([scalar("k"), matrix("m", 2, 2)])
  var later = Vector.new(Declaration.new([matrix("m", 2, 3), scalar("new"), scalar("k")]), -1.0)
  later.carry_from(earlier)
  expect later.values() == [2.0, 3.0, -1.0, 4.0, 5.0, -1.0, -1.0, 1.0]
}

test "a thawed entry starts where it was frozen, and so does a new one that's tied to it" {
  var first = Declaration.new([scalar("k")])
  first.freeze("k", 4.0)
  var second = Declaration.new([scalar("new"), scalar("k")])
  second.tie("new", "k")
  var later = Vector.new(second)
  later.carry_from(Vector.new(first))
  expect later.values() == [4.0, 4.0] and later.pack() == [4.0]
}

test "a tie or a freeze that agrees with the earlier values loses nothing" {
  value = each(2.0, 0.0 / 0.0)
  var declared = Declaration.new([series("x", 3)])
  earlier = Vector.new(declared, value)
  declared.freeze("x[0]", value)
  declared.tie("x[1]", "x[2]")
  var later = Vector.new(declared)
  later.carry_from(earlier)
  expect later.values().all(carried => carried.bits() == value.bits())
}

test "a loss is refused, or else reported with its cause" {
  earlier = counting([series("x", 5)])
  var declared = Declaration.new([series("x", 4)])
  declared.freeze("x[1]", 9.0)
  declared.tie("x[3]", "x[2]")
  var later = Vector.new(declared)
  expect later.carry_from(earlier) fails :would_lose(Loss { cause: :frozen, .. })
  expect later.values() == [0.0, 9.0, 0.0, 0.0]

  losses = later.carry_from_lossy(earlier)
  expect later.values() == [1.0, 9.0, 3.0, 3.0]
  expect losses.map(loss => "{loss}") == [
    "x[1] was 2, and is now frozen at another value",
    "x[3] was 4, and is now tied to an entry with another value",
    "x[4] was 5, and is no longer declared",
  ]
}

test "an entry isn't carried into an array or a group that has taken its name" {
  var later = Vector.new(Declaration.new([each(series("k", 1), group("k", [scalar("k")]))]))
  expect later.carry_from(counting([scalar("k")])) fails :would_lose(Loss { cause: :removed, .. })
}

test "every value stays with its name or is reported" (first: List<Sample>, second: List<Sample>) {
  old_names = names_of(parts_of(first))
  new_names = names_of(parts_of(second))
  var later = Vector.new(Declaration.new(parts_of(second)), -1.0)
  losses = later.carry_from_lossy(counting(parts_of(first)))
  expect later.values()
    == new_names.map(name => old_names.find(name).map(i => F64(i + 1)) else -1.0)
  expect losses.map(loss => loss.entry.name) == old_names.filter(name => not new_names.has(name))
}
