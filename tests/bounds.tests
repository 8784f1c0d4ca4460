import flatvec { Bounds, Declaration, Vector, groups, scalar, series }
import ./samples { refusal }

const infinity = F64.infinity()
const nan = F64.nan()

fn sample() -> Declaration {
  var declared = Declaration.new([series("x", 3), scalar("k"), scalar("w")])
  declared.bound("x", 0.0, 10.0)
  declared.bound("x[1]", -5.0, 4.0)
  declared.bound("k", 1.0, infinity)
  declared
}

fn scalars(names: [Str]) -> Declaration { Declaration.new(names.map(name => scalar(name))) }

fn peaks() -> Declaration {
  Declaration.new([groups("peaks", [2], [scalar("center"), scalar("width")])])
}

test "bounding again narrows an entry, and a part that's refused isn't bounded at all" {
  var declared = sample()
  expect refusal(() => declared.bound("x", 5.0, 6.0))
    == "can't bound x[1] from 5 to 6, since it's already bounded from 0 to 4"
  vector = Vector.new(declared)
  expect vector.lower_ends() == [0.0, 0.0, 0.0, 1.0, -infinity]
  expect vector.upper_ends() == [10.0, 4.0, 10.0, infinity, infinity]
}

test "a vector gives the bounds of any entry, as they were when it was made" {
  var declared = sample()
  declared.freeze("x[1]", 2.0)
  vector = Vector.new(declared)
  declared.unbound("x")
  expect vector.bounds_of("x[1]") == Bounds { lower: 0.0, upper: 4.0 }
  expect vector.bounds_of("w") == Bounds { lower: -infinity, upper: infinity }
  expect Vector.new(declared).lower_ends() == [-infinity, -infinity, 1.0, -infinity]
}

test "with no bounds at all, every end is infinite" {
  vector = Vector.new(peaks())
  expect vector.lower_ends() == [-infinity; 4] and vector.upper_ends() == [infinity; 4]
  expect vector.bounds_of("peaks[1].width") == Bounds { lower: -infinity, upper: infinity }
}

test "an end can't be NaN, and the lower can't be above the upper" {
  (lower, upper) = each((2.0, 1.0), (nan, 1.0), (0.0, nan), (infinity, -infinity))
  var declared = peaks(), empty = Declaration.new([series("x", 0)])
  expect declared.bound("peaks[0]", lower, upper) fails :bad_ends("peaks[0]", _, _)
  expect empty.bound("x", lower, upper) fails :bad_ends("x", _, _)
  expect refusal(() => declared.bound("peaks", 2.0, 1.0))
    == "can't bound peaks from 2 to 1, since an end is NaN or they're out of order"
}

test "only what was declared has bounds" {
  var declared = peaks()
  expect declared.bound("peaks[2]", 0.0, 1.0) fails :unknown_name("peaks[2]")
  expect declared.unbound("peaks[2]") fails :unknown_name("peaks[2]")
  expect Vector.new(declared).bounds_of("q") fails :unknown_name("q")
  expect Vector.new(declared).bounds_of("peaks[0]") fails :not_an_entry("peaks[0]")
}

test "a frozen value stays within its bounds, which outlast a thaw" {
  var declared = scalars(["a", "b"])
  declared.bound("a", 0.0, 1.0)
  declared.freeze("b", 2.0)
  expect refusal(() => declared.freeze("a", 2.0)) == "a can't be 2, since it's bounded from 0 to 1"
  expect refusal(() => declared.bound("b", 0.0, 1.0))
    == "can't bound b from 0 to 1, since it's frozen at 2"

  declared.freeze("a", 1.0)
  frozen = Vector.new(declared)
  expect frozen.lower_ends().is_empty() and frozen.upper_ends().is_empty()

  declared.thaw("a")
  thawed = Vector.new(declared)
  expect thawed.lower_ends() == [0.0] and thawed.upper_ends() == [1.0]
}

test "a part with a value outside its bounds isn't frozen at all" {
  var declared = sample()
  expect refusal(() => declared.freeze_part("x", [1.0, 5.0, 11.0]))
    == "x[1] can't be 5, since it's bounded from 0 to 4"
  expect Vector.new(declared).free_size() == 5
}

test "an entry that's frozen at NaN can't have bounds, unless they leave out nothing" {
  var declared = sample()
  expect declared.freeze("k", nan) fails :out_of_bounds(_, _)
  declared.freeze("w", nan)
  expect declared.bound("w", 0.0, infinity) fails :excludes_frozen(_, _)
  declared.bound("w", -infinity, infinity)
}
