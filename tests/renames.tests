// Examples of carries with renames. carry_generated.tests has the generated ones.

import flatvec {
  Declaration, Entry, Loss, Rename, Vector, array, group, groups, matrix, rename, scalar, series,
}
import ./helpers { center_and_width, counting, holding, peak_parts, refusal, texts }

test "a scalar moves into a group" {
  earlier = holding([scalar("k"), scalar("w")], [3.0, 4.0])
  var later = Vector.new(Declaration.new([scalar("w"), group("rates", [scalar("k"), scalar("d")])]))
  lost = "a value would be lost: k was 3, and is no longer declared"
  expect refusal(() => later.carry_from(earlier)) == lost
  expect refusal(() => later.carry_with_renames(earlier, [])) == lost

  later.carry_with_renames(earlier, [rename("k", "rates.k")])
  expect later.values() == [4.0, 3.0, 0.0]
}

fn lone_peak() -> Vector { holding([group("peak", center_and_width)], [5.0, 2.0]) }

fn two_peaks() -> Vector {
  Vector.new(Declaration.new([groups("peaks", [2], center_and_width)]), 1.0)
}

test "a lone group becomes one of an array" {
  var later = two_peaks()
  later.carry_with_renames(lone_peak(), [rename("peak", "peaks[1]")])
  expect later.values() == [1.0, 1.0, 5.0, 2.0]
}

test "a series becomes a shorter row, and the entry with no counterpart is removed" {
  earlier = counting([series("x", 3)])
  renames = [rename("x", "m[1]")]
  var later = Vector.new(Declaration.new([matrix("m", 2, 2)]))
  expect later.carry_with_renames(earlier, renames) fails :would_lose(Loss {
    entry: Entry { name: "x[2]", .. },
    cause: :removed,
    removal: some(:no_counterpart("m[1,2]")),
  })

  expect later.values() == [0.0; 4]

  losses = later.carry_with_renames_lossy(earlier, renames)
  expect later.values() == [0.0, 0.0, 1.0, 2.0]
  expect texts(losses) == ["x[2] was 3, and the new vector has no entry m[1,2]"]
}

test "freezes, ties and bounds apply to renamed values, whose losses go by their earlier names" {
  earlier = holding([series("x", 4)], [7.0, 3.0, 1.0, -1.0])
  var declared = Declaration.new([series("y", 4)])
  declared.tie("y[0]", "y[1]")
  declared.bound("y[0]", 0.0, 5.0)
  declared.freeze("y[2]", 2.0)
  var later = Vector.new(declared)
  losses = later.carry_with_renames_lossy(earlier, [rename("x", "y")])
  expect later.values() == [5.0, 5.0, 2.0, -1.0]
  expect texts(losses) == [
    "x[0] was 7, and is now out of bounds",
    "x[1] was 3, and is now tied to an entry with another value",
    "x[2] was 1, and is now frozen at another value",
  ]
}

test "a renamed NaN that's out of bounds leaves its tied entries as they were, in both carries" {
  earlier = holding([series("p", 2)], [F64.nan(), 3.0])
  var declared = Declaration.new([series("q", 2)])
  declared.tie("q[0]", "q[1]")
  declared.bound("q", 0.0, 5.0)
  var later = Vector.new(declared, 1.0)
  renames = [rename("p", "q")]
  lost = "p[0] was NaN, and is now out of bounds"
  expect refusal(() => later.carry_with_renames(earlier, renames))
    == "a value would be lost: {lost}"
  expect later.values() == [1.0, 1.0]

  expect texts(later.carry_with_renames_lossy(earlier, renames))
    == [lost, "p[1] was 3, and is now tied to an entry with another value"]
  expect later.values() == [1.0, 1.0]
}

test "a small carry that's refused leaves even the entries that are tied to its own" {
  earlier = holding([group("peak", peak_parts)], [4.0, 9.0, 3.0])
  var declared = Declaration.new([groups("peaks", [3], peak_parts)])
  declared.bound("peaks", 0.0, 5.0)
  declared.tie("peaks[1].center", "peaks[2].center")
  var later = Vector.new(declared, 1.0)
  renames = [rename("peak", "peaks[1]")]
  lost = "peak.width was 9, and is now out of bounds"
  expect refusal(() => later.carry_with_renames(earlier, renames))
    == "a value would be lost: {lost}"
  expect later.values() == [1.0; 9]

  expect texts(later.carry_with_renames_lossy(earlier, renames)) == [lost]
  expect later.values() == [1.0, 1.0, 1.0, 4.0, 5.0, 3.0, 4.0, 1.0, 1.0]
}

test "a renamed value isn't also carried to its old name" {
  var later = Vector.new(Declaration.new([scalar("a"), scalar("b")]), 9.0)
  later.carry_with_renames(counting([scalar("a")]), [rename("a", "b")])
  expect later.values() == [9.0, 1.0]
}

test "an entry with no counterpart doesn't fall back on its old name" {
  var later = Vector.new(Declaration.new([series("x", 2), series("y", 1)]))
  losses = later.carry_with_renames_lossy(counting([series("x", 2)]), [rename("x", "y")])
  expect later.values() == [0.0, 0.0, 1.0]
  expect texts(losses) == ["x[1] was 2, and the new vector has no entry y[1]"]
}

test "a renamed entry's loss gives the new name that's missing, and not the old one that isn't" {
  earlier = counting([series("x", 3)])
  renames = [rename("x", "y")]
  var later = Vector.new(Declaration.new([series("x", 3), series("y", 2)]))
  lost = "x[2] was 3, and the new vector has no entry y[2]"
  expect refusal(() => later.carry_with_renames(earlier, renames))
    == "a value would be lost: {lost}"

  losses = later.carry_with_renames_lossy(earlier, renames)
  expect later.values() == [0.0, 0.0, 0.0, 1.0, 2.0]
  expect texts(losses) == [lost]
  expect losses[0].entry == Entry { name: "x[2]", value: 3.0 } and losses[0].cause is :removed
}

test "a new name isn't renamed again, in either order" {
  renames = [rename("w", "k[0]"), rename("k", "k[2]")]
  earlier = holding([scalar("k"), scalar("w")], [3.0, 4.0])
  var later = Vector.new(Declaration.new([series("k", 3)]))
  later.carry_with_renames(earlier, if each(false, true) { renames.reversed() } else { renames })
  expect later.values() == [4.0, 0.0, 3.0]
}

test "two names can be swapped" {
  parts = [scalar("a"), scalar("b")]
  var later = Vector.new(Declaration.new(parts))
  later.carry_with_renames(counting(parts), [rename("a", "b"), rename("b", "a")])
  expect later.values() == [2.0, 1.0]
}

test "two rows can be swapped in a copy of a vector" {
  earlier = counting([matrix("m", 2, 2)])
  var later = copy earlier
  later.carry_with_renames(earlier, [rename("m[0]", "m[1]"), rename("m[1]", "m[0]")])
  expect later.values() == [3.0, 4.0, 1.0, 2.0]
}

test "a series that's become a matrix is only carried if it's renamed to a row" {
  earlier = counting([series("x", 2)])
  var later = Vector.new(Declaration.new([matrix("x", 2, 2)]))
  expect texts(later.carry_from_lossy(earlier))
    == ["x[0] was 1, and is no longer one entry", "x[1] was 2, and is no longer one entry"]
  expect later.values() == [0.0; 4]

  later.carry_with_renames(earlier, [rename("x", "x[1]")])
  expect later.values() == [0.0, 0.0, 1.0, 2.0]
}

test "a missing new name is spelled without the rename's spaces and leading zeros" {
  earlier = counting([group("g", [scalar("k"), scalar("w")])])
  var later = Vector.new(Declaration.new([groups("h", [2], [scalar("k")])]))
  losses = later.carry_with_renames_lossy(earlier, [rename("g", "h[ 01 ]")])
  expect later.values() == [0.0, 1.0]
  expect texts(losses) == ["g.w was 2, and the new vector has no entry h[1].w"]
}

test "renamed parts are matched by indexes and inner names, however their own are written" {
  earlier = counting([groups("g", [2, 2], [scalar("k"), series("x", 1)])])
  var later = Vector.new(Declaration.new([groups("h", [1, 3], [series("x", 2), scalar("k")])]))
  losses = later.carry_with_renames_lossy(earlier, [rename("g[ 01 ]", "h[00]")])
  expect later.values() == [6.0, 0.0, 5.0, 8.0, 0.0, 7.0, 0.0, 0.0, 0.0]
  expect losses.map(loss => loss.entry.name) == earlier.layout.names()[..4]
}

test "an entry has no counterpart in a part of another kind" {
  kinds = [
    scalar("p"),
    series("p", 1),
    array("p", [1, 1]),
    group("p", [scalar("k")]),
    groups("p", [1], [scalar("k")]),
  ]
  one = each(0..kinds.size)
  other = each(0..kinds.size)
  var later = Vector.new(Declaration.new([group("g", [kinds[other]])]))
  losses = later.carry_with_renames_lossy(counting([kinds[one]]), [rename("p", "g.p")])
  expect later.values() == [if one == other { 1.0 } else { 0.0 }]
  expect losses.count(loss => loss.cause is :removed) == if one == other { 0 } else { 1 }
}

test "a part with no entries is found, and has none for two renames to share" {
  var later = Vector.new(Declaration.new([series("y", 0), scalar("k")]))
  renames = [rename("x", "y"), rename("x", "k")]
  later.carry_with_renames(counting([series("x", 0), scalar("k")]), renames)
  expect later.values() == [1.0]
}

test "both carries refuse a name that finds nothing, or an entry that's renamed twice" {
  whole = rename("peak", "peaks[0]")
  width = rename("peak.width", "peaks[1].width")
  cases: List<(List<Rename>, Str)> = [
    ([rename("pick", "peaks[0]")], `the earlier vector has nothing named "pick"`),
    ([rename("peak", "peaks[2]")], `the new vector has nothing named "peaks[2]"`),
    ([whole, width], "peak.width is covered by two renames"),
    ([width, whole], "peak.width is covered by two renames"),
    ([whole, whole], "peak.center is covered by two renames"),
    ([rename("peaks[0]", "peaks[1]")], `the earlier vector has nothing named "peaks[0]"`),
    ([rename("peak", "peak")], `the new vector has nothing named "peak"`),
  ]
  (renames, message) = cases[each(0..cases.size)]
  var later = two_peaks()
  expect refusal(() => later.carry_with_renames(lone_peak(), renames)) == message
  expect refusal(() => { _ = later.carry_with_renames_lossy(lone_peak(), renames) }) == message
  expect later.values() == [1.0; 4]
}

fn peaks(count: Int) -> Vector { counting([groups("peaks", [count], peak_parts)]) }

test "a refused rename says which vector lacks the name, and the earlier one if both do" {
  (had, has, from, to, message) = each(
    (3, 2, "peaks[2]", "peaks[2]", `the new vector has nothing named "peaks[2]"`),
    (2, 3, "peaks[2]", "peaks[2]", `the earlier vector has nothing named "peaks[2]"`),
    (3, 2, "peaks[3]", "peaks[4]", `the earlier vector has nothing named "peaks[3]"`),
  )
  renames = [rename(from, to)]
  earlier = peaks(had)
  var later = peaks(has)
  expect refusal(() => later.carry_with_renames(earlier, renames)) == message
  expect refusal(() => { _ = later.carry_with_renames_lossy(earlier, renames) }) == message
  for vector in [earlier, later] {
    expect refusal(() => { _ = vector.get_part("peaks[3]") }) == `nothing is named "peaks[3]"`
  }
}

test "a renamed value replaces the one that had its new name, wherever that came" {
  gone = each(0, 1)
  earlier = counting([series("x", 2)])
  renames = [rename("x[{1 - gone}]", "x[{gone}]")]
  var later = Vector.new(Declaration.new([series("x", 2)]))
  expect later.carry_with_renames(earlier, renames) fails :would_lose(Loss { cause: :replaced, .. })
  expect later.values() == [0.0, 0.0]

  losses = later.carry_with_renames_lossy(earlier, renames)
  expect later.values() == if gone == 0 { [2.0, 0.0] } else { [0.0, 1.0] }
  expect texts(losses) == ["x[{gone}] was {gone + 1}, and is now replaced by a renamed entry"]
}

test "a renamed value replaces another even if it can't arrive itself" {
  earlier = holding([scalar("a"), scalar("b")], [F64.nan(), 2.0])
  var declared = Declaration.new([scalar("b")])
  declared.bound("b", 0.0, 5.0)
  var later = Vector.new(declared, 1.0)
  losses = later.carry_with_renames_lossy(earlier, [rename("a", "b")])
  expect later.values() == [1.0]
  expect texts(losses)
    == ["a was NaN, and is now out of bounds", "b was 2, and is now replaced by a renamed entry"]
}

test "a replaced value isn't lost if its entry is frozen at it" {
  var declared = Declaration.new([scalar("b")])
  declared.freeze("b", 2.0)
  var later = Vector.new(declared)
  losses = later.carry_with_renames_lossy(counting([scalar("a"), scalar("b")]), [rename("a", "b")])
  expect later.values() == [2.0]
  expect texts(losses) == ["a was 1, and is now frozen at another value"]
}

test "of two values that are renamed to one entry, the first in the earlier vector stands" {
  renames = [rename("a", "c"), rename("b", "c")]
  var later = Vector.new(Declaration.new([scalar("c")]))
  losses = later.carry_with_renames_lossy(
    counting([scalar("b"), scalar("a")]),
    if each(false, true) { renames.reversed() } else { renames },
  )
  expect later.values() == [1.0]
  expect texts(losses) == ["a was 2, and is now replaced by a renamed entry"]
}

test "entries that have the same value can be merged without a loss" {
  earlier = Vector.new(Declaration.new([scalar("a"), scalar("b"), scalar("c")]), 4.0)
  var later = Vector.new(Declaration.new([scalar("a")]))
  later.carry_with_renames(earlier, [rename("b", "a"), rename("c", "a")])
  expect later.values() == [4.0]
}

test "a replaced value has no say among tied entries" {
  parts = [scalar("a"), scalar("b"), scalar("c")]
  var declared = Declaration.new(parts[..2])
  declared.tie("a", "b")
  var later = Vector.new(declared)
  losses = later.carry_with_renames_lossy(counting(parts), [rename("c", "a")])
  expect later.values() == [2.0, 2.0]
  expect losses.map(loss => "{loss.entry.name} {loss.cause.name}") == ["a replaced", "c tied"]
}

test "of several faults, the first rename's is reported, and before any loss" {
  earlier = counting([scalar("gone"), scalar("a")])
  renames = [rename("a", "b"), rename("a", "nowhere"), rename("a", "b"), rename("nothing", "b")]
  var later = Vector.new(Declaration.new([scalar("b")]))
  expect later.carry_with_renames(earlier, renames) fails :unknown_new_name("nowhere")
  expect later.carry_with_renames(earlier, renames.reversed()) fails :unknown_earlier_name(
    "nothing"
  )
}

// This only compiles as long as carry_from_lossy can't fail.
fn without_failures(work: fn()) { work() }

test "a lossy carry without renames still has no failure to handle" {
  var later = two_peaks()
  without_failures(() => { _ = later.carry_from_lossy(lone_peak()) })
  expect later.values() == [1.0; 4]
}
