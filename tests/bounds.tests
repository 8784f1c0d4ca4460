import flatvec { Bounds, Declaration, Vector, groups, scalar, series }
import ./helpers { bits, center_and_width, refusal }

const infinity = F64.infinity()
const nan = F64.nan()

fn sample() -> Declaration {
  var declared = Declaration.new([series("x", 3), scalar("k"), scalar("w")])
  declared.bound("x", 0.0, 10.0)
  declared.bound("x[1]", -5.0, 4.0)
  declared.bound("k", 1.0, infinity)
  declared
}

fn scalars(names: [Str]) -> Declaration { Declaration.new(names.map(name => scalar(name))) }

fn peaks() -> Declaration { Declaration.new([groups("peaks", [2], center_and_width)]) }

test "bounding again narrows an entry, and a part that's refused isn't bounded at all" {
  var declared = sample()
  expect refusal(() => declared.bound("x", 5.0, 6.0))
    == "can't bound x[1] from 5 to 6, since it's already bounded from 0 to 4"
  vector = Vector.new(declared)
  expect vector.lower_ends() == [0.0, 0.0, 0.0, 1.0, -infinity]
  expect vector.upper_ends() == [10.0, 4.0, 10.0, infinity, infinity]
}

test "a vector gives the bounds of any entry, as they were when it was made" {
  var declared = sample()
  declared.freeze("x[1]", 2.0)
  vector = Vector.new(declared)
  declared.unbound("x")
  expect vector.bounds_of("x[1]") == Bounds { lower: 0.0, upper: 4.0 }
  expect vector.bounds_of("w") == Bounds { lower: -infinity, upper: infinity }
  expect Vector.new(declared).lower_ends() == [-infinity, -infinity, 1.0, -infinity]
}

test "with no bounds at all, every end is infinite" {
  vector = Vector.new(peaks())
  expect vector.lower_ends() == [-infinity; 4] and vector.upper_ends() == [infinity; 4]
  expect vector.bounds_of("peaks[1].width") == Bounds { lower: -infinity, upper: infinity }
}

test "an end can't be NaN, and the lower can't be above the upper" {
  (lower, upper) = each((2.0, 1.0), (nan, 1.0), (0.0, nan), (infinity, -infinity))
  var declared = peaks(), empty = Declaration.new([series("x", 0)])
  expect declared.bound("peaks[0]", lower, upper) fails :bad_ends("peaks[0]", _, _)
  expect empty.bound("x", lower, upper) fails :bad_ends("x", _, _)
  expect refusal(() => declared.bound("peaks", 2.0, 1.0))
    == "can't bound peaks from 2 to 1, since an end is NaN or they're out of order"
}

test "only what was declared has bounds" {
  var declared = peaks()
  expect declared.bound("peaks[2]", 0.0, 1.0) fails :unknown_name("peaks[2]")
  expect declared.unbound("peaks[2]") fails :unknown_name("peaks[2]")
  expect Vector.new(declared).bounds_of("q") fails :unknown_name("q")
  expect Vector.new(declared).bounds_of("peaks[0]") fails :not_an_entry("peaks[0]")
}

test "a frozen value stays within its bounds, which outlast a thaw" {
  var declared = scalars(["a", "b"])
  declared.bound("a", 0.0, 1.0)
  declared.freeze("b", 2.0)
  expect refusal(() => declared.freeze("a", 2.0)) == "a can't be 2, since it's bounded from 0 to 1"
  expect refusal(() => declared.bound("b", 0.0, 1.0))
    == "can't bound b from 0 to 1, since it's frozen at 2"

  declared.freeze("a", 1.0)
  frozen = Vector.new(declared)
  expect frozen.lower_ends().is_empty() and frozen.upper_ends().is_empty()

  declared.thaw("a")
  thawed = Vector.new(declared)
  expect thawed.lower_ends() == [0.0] and thawed.upper_ends() == [1.0]
}

test "a part with a value outside its bounds isn't frozen at all" {
  var declared = sample()
  expect refusal(() => declared.freeze_part("x", [1.0, 5.0, 11.0]))
    == "x[1] can't be 5, since it's bounded from 0 to 4"
  expect Vector.new(declared).free_size() == 5
}

test "an entry that's frozen at NaN can't have bounds, unless they leave out nothing" {
  var declared = sample()
  expect declared.freeze("k", nan) fails :out_of_bounds(_, _)
  declared.freeze("w", nan)
  expect declared.bound("w", 0.0, infinity) fails :excludes_frozen(_, _)
  declared.bound("w", -infinity, infinity)
}

test "tied entries share the overlap of their bounds, and lose it together" {
  var declared = scalars(["a", "b", "c"])
  declared.bound("a", 0.0, 5.0)
  declared.bound("b", 2.0, 9.0)
  declared.bound("c", 6.0, 8.0)
  declared.tie("a", "b")
  expect refusal(() => declared.tie("c", "b"))
    == "can't tie c, bounded from 6 to 8, to b, bounded from 2 to 5"
  apart = Vector.new(declared)
  expect apart.lower_ends() == [2.0, 6.0] and apart.upper_ends() == [5.0, 8.0]
  expect apart.bounds_of("b") == Bounds { lower: 2.0, upper: 5.0 }

  declared.unbound("a")
  declared.tie("c", "b")
  joined = Vector.new(declared)
  expect joined.lower_ends() == [6.0] and joined.upper_ends() == [8.0]
}

test "a tie can't freeze an entry outside its bounds" {
  (first, second) = each(("a", "b"), ("b", "a"))
  var declared = scalars(["a", "b"])
  declared.bound("a", 0.0, 1.0)
  declared.freeze("b", 2.0)
  expect refusal(() => declared.tie(first, second))
    == "can't tie b, frozen at 2, to a, bounded from 0 to 1"
  expect Vector.new(declared).free_names() == ["a"]
}

test "entries that are frozen apart are refused for that, whatever their bounds" {
  var declared = sample()
  declared.freeze("x[1]", 0.0)
  declared.freeze("k", 5.0)
  expect declared.tie("x[1]", "k") fails :frozen_apart(_, _)
}

test "a clash of bounds that only the earlier pairs cause leaves nothing tied" {
  var declared = Declaration.new([series("p", 2), series("q", 2)])
  declared.bound("p[0]", 0.0, 1.0)
  declared.bound("p[1]", 2.0, 3.0)
  declared.tie("q[0]", "q[1]")
  expect refusal(() => declared.tie_parts("p", "q"))
    == "can't tie p[1], bounded from 2 to 3, to p[0], bounded from 0 to 1"
  expect Vector.new(declared).lower_ends() == [0.0, 2.0, -infinity]
}

test "a frozen value that only the earlier pairs put out of bounds leaves nothing tied" {
  var declared = Declaration.new([series("p", 2), series("q", 2)])
  declared.bound("p[0]", 0.0, 1.0)
  declared.freeze("p[1]", 3.0)
  declared.tie("q[0]", "q[1]")
  expect refusal(() => declared.tie_parts("p", "q"))
    == "can't tie p[1], frozen at 3, to p[0], bounded from 0 to 1"
  vector = Vector.new(declared)
  expect vector.free_names() == ["p[0]", "q[0]"] and vector.upper_ends() == [1.0, infinity]
}

test "a refused tie of parts names the entry whose end is in the way" {
  var declared = Declaration.new([series("p", 3), series("q", 3)])
  declared.bound("p[0]", 0.0, 9.0)
  declared.bound("p[1]", -9.0, 5.0)
  declared.tie("q[0]", "q[1]")
  declared.tie("q[1]", "q[2]")
  (value, culprit) = each((-1.0, "p[0], bounded from 0 to 9"), (6.0, "p[1], bounded from -9 to 5"))
  declared.freeze("p[2]", value)
  expect refusal(() => declared.tie_parts("q", "p"))
    == "can't tie p[2], frozen at {value}, to {culprit}"
}

test "a free entry starts at the fill, or at the nearest end" {
  expect Vector.new(sample(), 0.0).pack() == [0.0, 0.0, 0.0, 1.0, 0.0]
  expect Vector.new(sample(), 7.0).pack() == [7.0, 4.0, 7.0, 7.0, 7.0]
  expect bits(Vector.new(sample(), nan).pack()) == bits([0.0, 0.0, 0.0, 1.0, nan])
  expect bits(Vector.new(sample(), -0.0).pack()) == bits([-0.0, -0.0, -0.0, 1.0, -0.0])
}

test "equal ends don't freeze an entry" {
  var declared = peaks()
  declared.bound("peaks[1]", 1.0, 1.0)
  expect Vector.new(declared).pack() == [0.0, 0.0, 1.0, 1.0]
}

test "values within their bounds are unpacked just as they are, and the first outside is refused" {
  var vector = Vector.new(sample())
  free = [10.0, 2.0, -0.0, 1.0, nan]
  vector.unpack(free)
  expect bits(vector.pack()) == bits(free)

  expect refusal(() => vector.unpack([1.0, 5.0, 11.0, 1.0, 0.0]))
    == "x[1] can't be 5, since it's bounded from 0 to 4"
  expect refusal(() => vector.set("k", nan))
    == "k can't be NaN, since it's bounded from 1 to Infinity"
  expect vector.unpack([nan, 0.0, 0.0, 1.0, 0.0]) fails :out_of_bounds(_, _)
  expect vector.unpack([-1.0]) fails :wrong_size(5, 1)
  expect bits(vector.pack()) == bits(free)
}

test "a refused unpack names the position, and a refused set names the entry that was set" {
  var declared = sample()
  declared.freeze("x[0]", 1.0)
  declared.tie("w", "x[1]")
  var vector = Vector.new(declared)
  expect refusal(() => vector.unpack([5.0, 0.0, 1.0]))
    == "x[1] can't be 5, since it's bounded from 0 to 4"
  expect refusal(() => vector.set("w", 5.0)) == "w can't be 5, since it's bounded from 0 to 4"
  expect refusal(() => vector.set_values([1.0, 2.0, 3.0, 4.0, 5.0]))
    == "w can't be 5, since it's bounded from 0 to 4"
  expect refusal(() => vector.set_part("x", [1.0, 2.0, 11.0]))
    == "x[2] can't be 11, since it's bounded from 0 to 10"
  expect refusal(() => vector.set("x[0]", 11.0)) == "x[0] is frozen at 1"
  expect vector.values() == [1.0, 0.0, 0.0, 1.0, 0.0]
}

test "a solver's vector is moved within bounds, and then unpacks" {
  var vector = Vector.new(sample())
  moved = vector.clamped([1.0, 5.0, 11.0, 1.0, 0.0])
  expect moved == [1.0, 4.0, 10.0, 1.0, 0.0]
  vector.unpack(moved)
  expect bits(vector.clamped([-infinity, -0.0, nan, infinity, nan]))
    == bits([0.0, -0.0, nan, infinity, nan])
  expect vector.clamped(List.filled(each(0, 4, 6), 1.0)) fails :wrong_size(5, _)
}

test "the positions that are at a finite end are listed in order" {
  var vector = Vector.new(sample())
  vector.unpack([10.0, 2.0, -0.0, 1.0, nan])
  expect vector.free_names_at_ends() == ["x[0]", "x[2]", "k"]
  vector.unpack([1.0, 2.0, 3.0, infinity, -infinity])
  expect vector.free_names_at_ends().is_empty()
}

test "tied entries at an end are listed once, and frozen ones not at all" {
  var declared = sample()
  declared.freeze("x[0]", 0.0)
  declared.tie("w", "x[2]")
  expect Vector.new(declared).free_names_at_ends() == ["x[1]", "x[2]", "k"]
}
