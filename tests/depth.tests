// README.md says that 100 levels work on every target. This tries five times that, to leave room
// for a browser's smaller stack. Run it with --js and --wasm too.

import flatvec { Declaration, Layout, Part, Vector, group, groups, rename, scalar, series }
import sim
import ./helpers { refusal, texts }

const depth = 500

fn nested(name: Str, size: Int) -> Part {
  var part = series("x", size)
  for _ in 1..depth { part = groups("g", [1], [part]) }
  groups(name, [1], [part])
}

fn innermost(name: Str) -> Text { "{name}[0].{"g[0].".repeat(depth - 1)}x" }

test "groups that are nested 500 deep can be declared, marked, named and carried" {
  a = innermost("a")
  b = innermost("b")
  var declared = Declaration.new([nested("a", 2), nested("b", 2)])
  declared.tie_parts("a", "b")
  declared.bound(a, 0.0, 5.0)
  declared.freeze("{b}[1]", 2.0)
  var earlier = Vector.new(declared)
  earlier.set("{b}[0]", 1.0)
  expect earlier.free_names() == ["{a}[0]"] and earlier.get_part(b) == [1.0, 2.0]

  var same = Vector.new(declared)
  same.carry_from(earlier)
  expect same == earlier

  var later = Vector.new(Declaration.new([nested("b", 2), nested("c", 1)]))
  renames = [if each(false, true) { rename("a", "c") } else { rename(a, innermost("c")) }]
  lost = "{a}[1] was 2, and the new vector has no entry {innermost("c")}[1]"
  expect refusal(() => later.carry_with_renames(earlier, renames))
    == "a value would be lost: {lost}"
  expect texts(later.carry_with_renames_lossy(earlier, renames)) == [lost]
  expect later.values() == [1.0, 2.0, 1.0]
}

test "groups can be nested deeply, and named in any script" {
  var part = scalar("σ max")
  for _ in 0..depth { part = group("g", [scalar("x"), part]) }
  layout = Layout.new([part])
  name = "g.".repeat(depth) + "σ max"
  expect layout.offset_of(name) == depth and layout.name_at(depth) == name
}

test "deeply nested groups can be tied" {
  var part = scalar("k")
  for _ in 0..depth { part = group("g", [scalar("x"), part]) }
  var declared = Declaration.new([group("one", [part]), group("other", [part])])
  declared.tie_parts("one", "other")
  expect Vector.new(declared).free_size() == depth + 1
}

// Only a native build counts what's allocated, and only its stack has room for this many.
test "10,000 nested groups are laid out in a few megabytes" {
  var part = scalar("k")
  for _ in 0..10_000 { part = group("g", [part]) }
  parts = [part]
  expect sim.bytes_allocated(() => { _ = Layout.new(parts) }) < 20_000_000
}
