// Freezing values in a declaration and setting them in a vector follow one rule.

import flatvec { Declaration, Vector, series }
import ./helpers { refusal }

fn sample() -> Declaration {
  var declared = Declaration.new([series("x", 3)])
  declared.bound("x", 0.0, 5.0)
  declared.tie("x[0]", "x[1]")
  declared.freeze("x[2]", 1.0)
  declared
}

test "freezing a part and setting it are refused in the same words, and change nothing" {
  (values, message) = each(
    ([1.0, 9.0, 2.0], "x[1] can't be 9, since it's bounded from 0 to 5"),
    ([1.0, 2.0, 9.0], "x[0] and x[1] are tied, so they can't be 1 and 2"),
    ([1.0, 1.0, 9.0], "x[2] is frozen at 1"),
  )
  var declared = sample(), vector = Vector.new(declared)
  expect refusal(() => declared.freeze_part("x", values)) == message
  expect refusal(() => vector.set_part("x", values)) == message
  expect Vector.new(declared) == Vector.new(sample()) and vector == Vector.new(sample())
}

test "a refused freeze of one entry quotes its name as given, and other writes respell it" {
  (index, fault) = each((1, "can't be 9, since it's bounded from 0 to 5"), (2, "is frozen at 1"))
  name = "x[ 0{index} ]"
  var declared = sample(), vector = Vector.new(declared)
  expect refusal(() => declared.freeze(name, 9.0)) == "{name} {fault}"
  expect refusal(() => declared.freeze_part(name, [9.0])) == "x[{index}] {fault}"
  expect refusal(() => vector.set(name, 9.0)) == "x[{index}] {fault}"
}
