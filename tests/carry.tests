import flatvec { Cause, Declaration, Entry, Loss, Part, Vector, group, matrix, scalar, series }
import ./samples { End, Level, Sample, counting, holding, is_within, names_of, parts_of }

test "values follow their names when parts are moved, added and grown" {
  earlier = counting([scalar("k"), matrix("m", 2, 2)])
  var later = Vector.new(Declaration.new([matrix("m", 2, 3), scalar("new"), scalar("k")]), -1.0)
  later.carry_from(earlier)
  expect later.values() == [2.0, 3.0, -1.0, 4.0, 5.0, -1.0, -1.0, 1.0]
}

test "a thawed entry starts where it was frozen, and so does a new one that's tied to it" {
  var first = Declaration.new([scalar("k")])
  first.freeze("k", 4.0)
  var second = Declaration.new([scalar("new"), scalar("k")])
  second.tie("new", "k")
  var later = Vector.new(second)
  later.carry_from(Vector.new(first))
  expect later.values() == [4.0, 4.0] and later.pack() == [4.0]
}

test "a tie or a freeze that agrees with the earlier values loses nothing" {
  value = each(2.0, 0.0 / 0.0)
  var declared = Declaration.new([series("x", 3)])
  earlier = Vector.new(declared, value)
  declared.freeze("x[0]", value)
  declared.tie("x[1]", "x[2]")
  var later = Vector.new(declared)
  later.carry_from(earlier)
  expect later.values().all(carried => carried.bits() == value.bits())
}

test "a loss is refused, or else reported with its cause" {
  earlier = counting([series("x", 5)])
  var declared = Declaration.new([series("x", 4)])
  declared.freeze("x[1]", 9.0)
  declared.tie("x[3]", "x[2]")
  var later = Vector.new(declared)
  expect later.carry_from(earlier) fails :would_lose(Loss { cause: :frozen, .. })
  expect later.values() == [0.0, 9.0, 0.0, 0.0]

  losses = later.carry_from_lossy(earlier)
  expect later.values() == [1.0, 9.0, 3.0, 3.0]
  expect losses.map(loss => "{loss}") == [
    "x[1] was 2, and is now frozen at another value",
    "x[3] was 4, and is now tied to an entry with another value",
    "x[4] was 5, and is no longer declared",
  ]
}

test "a value outside its bounds is refused, or else moved to the nearest end and reported" {
  parts = ["a", "b", "c", "d"].map(name => scalar(name))
  earlier = holding(parts, [7.0, 3.0, -1.0, 2.0])
  var declared = Declaration.new(parts)
  declared.tie("a", "b")
  declared.bound("b", 0.0, 5.0)
  declared.bound("c", 0.0, F64.infinity())
  var later = Vector.new(declared)
  expect later.carry_from(earlier) fails :would_lose(Loss {
    entry: Entry { name: "a", .. },
    cause: :out_of_bounds,
  })

  expect later.values() == [0.0; 4]

  losses = later.carry_from_lossy(earlier)
  expect later.values() == [5.0, 5.0, 0.0, 2.0]
  expect losses.map(loss => "{loss}") == [
    "a was 7, and is now out of bounds",
    "b was 3, and is now tied to an entry with another value",
    "c was -1, and is now out of bounds",
  ]
}

test "a bounded position whose first value is NaN keeps what it had, and not its second value" {
  parts = [series("x", 5)]
  var declared = Declaration.new(parts)
  declared.bound("x", 0.0, 5.0)
  for i in 1..4 { declared.tie("x[0]", "x[{i}]") }
  declared.freeze("x[4]", 1.0)
  var later = Vector.new(declared, 2.0)
  losses = later.carry_from_lossy(holding(parts, [F64.nan(), 3.0, 2.0, 9.0, 9.0]))
  expect later.pack() == [2.0]
  expect losses.map(loss => "{loss.entry.name} {loss.cause.name}")
    == ["x[0] out_of_bounds", "x[1] tied", "x[3] out_of_bounds", "x[4] frozen"]
}

test "bounds aren't carried" {
  var declared = Declaration.new([scalar("k")])
  declared.bound("k", 1.0, 2.0)
  var later = Vector.new(Declaration.new([scalar("k")]))
  later.carry_from(Vector.new(declared))
  expect later.pack() == [1.0] and later.upper_ends() == [F64.infinity()]
}

test "an entry isn't carried into an array or a group that has taken its name" {
  var later = Vector.new(Declaration.new([each(series("k", 1), group("k", [scalar("k")]))]))
  expect later.carry_from(counting([scalar("k")])) fails :would_lose(Loss { cause: :removed, .. })
}

test "every value stays with its name or is reported" (first: List<Sample>, second: List<Sample>) {
  old_names = names_of(parts_of(first))
  new_names = names_of(parts_of(second))
  var later = Vector.new(Declaration.new(parts_of(second)), -1.0)
  losses = later.carry_from_lossy(counting(parts_of(first)))
  expect later.values()
    == new_names.map(name => old_names.find(name).map(i => F64(i + 1)) else -1.0)
  expect losses.map(loss => loss.entry.name) == old_names.filter(name => not new_names.has(name))
}

// Entries are picked by a small number, so that the marks often meet.
type Pick = Int where 0 <= it < 8
type Mark = tie(Pick, Pick) | freeze(Pick, Level) | bound(Pick, End, End)

// A vector with whichever of the marks aren't refused, whose free values run through the levels
// wherever their bounds allow.
fn marked(parts: [Part], marks: [Mark], levels: [Level; 5]) -> Vector {
  names = names_of(parts)
  var declared = Declaration.new(parts)
  for mark in marks {
    match mark {
      :tie(a, b) => if max(a, b) < names.size { declared.tie(names[a], names[b]) }
      :freeze(a, level) => if a < names.size { declared.freeze(names[a], level.value()) }
      :bound(a, lower, upper) => if a < names.size {
        declared.bound(
          names[a],
          min(lower.value(), upper.value()),
          max(lower.value(), upper.value()),
        )
      }
    } catch :frozen_apart(_, _)
      | :frozen(_)
      | :no_overlap(_, _)
      | :excludes_frozen(_, _)
      | :out_of_bounds(_, _)
      | :bounded_apart(_, _)
      | :frozen_outside(_, _) {}
  }

  var vector = Vector.new(declared)
  for i, name in vector.free_names() {
    vector.set(name, levels[i % levels.size].value()) catch :out_of_bounds(_, _) {}
  }

  vector
}

fn bits_of(vector: Vector) -> List<u64> { vector.values().map(value => value.bits()) }

// A plain carry, which sets one name at a time and lets the first value for a position stand.
fn carry_by_hand(edit later: Vector, later_names: [Text], entries: [Entry]) -> List<Loss> {
  var losses = List<Loss>(), taken = Set<Int>()
  for entry in entries {
    if not later_names.has(entry.name) {
      losses.push(Loss { entry, cause: :removed })
      continue
    }

    position = later.position_of(entry.name)
    bounds = later.bounds_of(entry.name)
    is_outside = not is_within(entry.value, bounds.lower, bounds.upper)
    if position is some(at) and not taken.has(at) {
      taken.add(at)
      if not is_outside { later.set(entry.name, entry.value) }
      if entry.value < bounds.lower { later.set(entry.name, bounds.lower) }
      if entry.value > bounds.upper { later.set(entry.name, bounds.upper) }
    }

    if later.get(entry.name).bits() != entry.value.bits() {
      cause: Cause = if position is none {
        :frozen
      } else if is_outside {
        :out_of_bounds
      } else {
        :tied
      }

      losses.push(Loss { entry, cause })
    }
  }

  losses
}

test "a carry between tied, frozen and bounded vectors agrees with one made by hand" (
  samples: [List<Sample>; 2],
  marks: [List<Mark>; 2],
  levels: [[Level; 5]; 2],
) {
  // Two generated declarations may have few names in common, so they're given some more.
  first = [series("x", 3), matrix("m", 2, 2)] + parts_of(samples[0])
  earlier = marked(first, marks[0], levels[0])
  values = earlier.values()
  names = names_of(first)
  entries = List.filled_by(names.size, i => Entry { name: names[i], value: values[i] })

  changed = [matrix("m", 2, 3), series("x", 2)] + parts_of(samples[1])
  for second in [first, first.reversed(), changed] {
    later = marked(second, marks[1], levels[1])
    var expected = copy later, lossy = copy later, strict = copy later
    losses = carry_by_hand(edit expected, names_of(second), entries).map(loss => "{loss}")
    expect lossy.carry_from_lossy(earlier).map(loss => "{loss}") == losses
    expect bits_of(lossy) == bits_of(expected)

    var refusal: Text? = none
    strict.carry_from(earlier) catch :would_lose(loss) { refusal = "{loss}" }
    expect refusal == losses.first()
    expect bits_of(strict) == bits_of(if losses.is_empty() { expected } else { later })
  }
}
