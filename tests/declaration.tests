import flatvec { Declaration, Entry, scalar, series }
import ./helpers { refusal }

fn sample() -> Declaration { Declaration.new([scalar("a"), scalar("b"), series("x", 3)]) }

test "tying entries that are frozen at different values is refused with both names" {
  var declared = sample()
  declared.freeze("a", 1.5)
  declared.freeze("x[2]", 2.0)
  expect refusal(() => declared.tie("x[2]", "a"))
    == "can't tie x[2], frozen at 2, to a, frozen at 1.5"
}

test "a clash is found at the ends of two chains" {
  var declared = sample()
  declared.freeze("a", 1.0)
  declared.tie("x[0]", "a")
  declared.tie("b", "x[1]")
  declared.tie("x[1]", "x[2]")
  declared.freeze("x[2]", 2.0)
  expect declared.tie("x[0]", "b") fails :frozen_apart(
    Entry { name: "x[0]", .. },
    Entry { name: "b", .. },
  )
}

test "entries that are frozen at the same value can be tied" {
  value = each(0.0, 2.5, F64.infinity(), 0.0 / 0.0)
  var declared = sample()
  declared.freeze("a", value)
  declared.freeze("b", value)
  declared.tie("a", "b")
  declared.tie("b", "a")
  declared.tie("a", "a")
  expect declared.freeze("b", 7.0) fails :frozen(_)
}

test "0 and -0 are different values" {
  var declared = sample()
  declared.freeze("a", 0.0)
  declared.freeze("b", -0.0)
  expect refusal(() => declared.tie("a", "b")) == "can't tie a, frozen at 0, to b, frozen at -0"
}

test "an entry has to be thawed before it's frozen at another value" {
  var declared = sample()
  declared.tie("a", "x[1]")
  declared.freeze("x[1]", 1.0)
  declared.freeze("a", 1.0)
  expect declared.freeze("a", 2.0) fails :frozen(Entry { name: "a", .. })
  declared.thaw("x")
  declared.freeze("a", 2.0)
  expect declared.freeze("x[1]", 1.0) fails :frozen(_)
}

test "only an entry that was declared can be marked" {
  var declared = sample()
  expect declared.tie("a", "c") fails :unknown_name("c")
  expect declared.tie("x", "a") fails :not_an_entry("x")
  expect declared.freeze("x[3]", 0.0) fails :unknown_name("x[3]")
  expect declared.freeze("x", 0.0) fails :not_an_entry("x")
  expect declared.freeze_part("c", []) fails :unknown_name("c")
  expect declared.thaw("c") fails :unknown_name("c")
}
