import flatvec {
  Cause, Declaration, Entry, Loss, Part, Rename, Vector, group, groups, matrix, rename, scalar,
  series,
}
import random
import ./helpers { bits, counting, holding, refusal, texts }
import ./samples { End, Level, Sample, is_within, names_of, parts_of }

test "values follow their names when parts are moved, added and grown" {
  earlier = counting([scalar("k"), matrix("m", 2, 2)])
  var later = Vector.new(Declaration.new([matrix("m", 2, 3), scalar("new"), scalar("k")]), -1.0)
  later.carry_from(earlier)
  expect later.values() == [2.0, 3.0, -1.0, 4.0, 5.0, -1.0, -1.0, 1.0]
}

test "a thawed entry starts where it was frozen, and so does a new one that's tied to it" {
  var first = Declaration.new([scalar("k")])
  first.freeze("k", 4.0)
  var second = Declaration.new([scalar("new"), scalar("k")])
  second.tie("new", "k")
  var later = Vector.new(second)
  later.carry_from(Vector.new(first))
  expect later.values() == [4.0, 4.0] and later.pack() == [4.0]
}

test "a tie or a freeze that agrees with the earlier values loses nothing" {
  value = each(2.0, 0.0 / 0.0)
  var declared = Declaration.new([series("x", 3)])
  earlier = Vector.new(declared, value)
  declared.freeze("x[0]", value)
  declared.tie("x[1]", "x[2]")
  var later = Vector.new(declared)
  later.carry_from(earlier)
  expect later.values().all(carried => carried.bits() == value.bits())
}

test "a loss is refused, or else reported with its cause" {
  earlier = counting([series("x", 5)])
  var declared = Declaration.new([series("x", 4)])
  declared.freeze("x[1]", 9.0)
  declared.tie("x[3]", "x[2]")
  var later = Vector.new(declared)
  expect later.carry_from(earlier) fails :would_lose(Loss { cause: :frozen, .. })
  expect later.values() == [0.0, 9.0, 0.0, 0.0]

  losses = later.carry_from_lossy(earlier)
  expect later.values() == [1.0, 9.0, 3.0, 3.0]
  expect texts(losses) == [
    "x[1] was 2, and is now frozen at another value",
    "x[3] was 4, and is now tied to an entry with another value",
    "x[4] was 5, and is no longer declared",
  ]
}

test "a value outside its bounds is refused, or else moved to the nearest end and reported" {
  parts = ["a", "b", "c", "d"].map(name => scalar(name))
  earlier = holding(parts, [7.0, 3.0, -1.0, 2.0])
  var declared = Declaration.new(parts)
  declared.tie("a", "b")
  declared.bound("b", 0.0, 5.0)
  declared.bound("c", 0.0, F64.infinity())
  var later = Vector.new(declared)
  expect later.carry_from(earlier) fails :would_lose(Loss {
    entry: Entry { name: "a", .. },
    cause: :out_of_bounds,
    ..,
  })

  expect later.values() == [0.0; 4]

  losses = later.carry_from_lossy(earlier)
  expect later.values() == [5.0, 5.0, 0.0, 2.0]
  expect texts(losses) == [
    "a was 7, and is now out of bounds",
    "b was 3, and is now tied to an entry with another value",
    "c was -1, and is now out of bounds",
  ]
}

test "a bounded position whose first value is NaN keeps what it had, and not its second value" {
  parts = [series("x", 5)]
  var declared = Declaration.new(parts)
  declared.bound("x", 0.0, 5.0)
  for i in 1..4 { declared.tie("x[0]", "x[{i}]") }
  declared.freeze("x[4]", 1.0)
  var later = Vector.new(declared, 2.0)
  losses = later.carry_from_lossy(holding(parts, [F64.nan(), 3.0, 2.0, 9.0, 9.0]))
  expect later.pack() == [2.0]
  expect losses.map(loss => "{loss.entry.name} {loss.cause.name}")
    == ["x[0] out_of_bounds", "x[1] tied", "x[3] out_of_bounds", "x[4] frozen"]
}

test "bounds aren't carried" {
  var declared = Declaration.new([scalar("k")])
  declared.bound("k", 1.0, 2.0)
  var later = Vector.new(Declaration.new([scalar("k")]))
  later.carry_from(Vector.new(declared))
  expect later.pack() == [1.0] and later.upper_ends() == [F64.infinity()]
}

test "an entry isn't carried into an array or a group that has taken its name" {
  var later = Vector.new(Declaration.new([each(series("k", 1), group("k", [scalar("k")]))]))
  expect later.carry_from(counting([scalar("k")])) fails :would_lose(Loss { cause: :removed, .. })
}

test "a loss tells a name that's now an array's from one that's gone" {
  earlier = holding([scalar("k"), scalar("w")], [3.0, 3.0])
  var later = Vector.new(Declaration.new([series("k", 2)]))
  lost = "k was 3, and is no longer one entry"
  expect refusal(() => later.carry_from(earlier)) == "a value would be lost: {lost}"

  losses = later.carry_from_lossy(earlier)
  expect later.values() == [0.0, 0.0]
  expect texts(losses) == [lost, "w was 3, and is no longer declared"]
  expect losses.all(loss => loss.cause is :removed)
}

test "every value stays with its name or is reported" (first: List<Sample>, second: List<Sample>) {
  old_names = names_of(parts_of(first))
  new_names = names_of(parts_of(second))
  var later = Vector.new(Declaration.new(parts_of(second)), -1.0)
  losses = later.carry_from_lossy(counting(parts_of(first)))
  expect later.values()
    == new_names.map(name => old_names.find(name).map(i => F64(i + 1)) else -1.0)
  expect losses.map(loss => loss.entry.name) == old_names.filter(name => not new_names.has(name))
}

// Entries are picked by a small number, so that the marks often meet.
type Pick = Int where 0 <= it < 8
type Mark = tie(Pick, Pick) | freeze(Pick, Level) | bound(Pick, End, End)

// A vector with whichever of the marks aren't refused, whose free values run through the levels
// wherever their bounds allow.
fn marked(parts: [Part], marks: [Mark], levels: [Level; 5]) -> Vector {
  names = names_of(parts)
  var declared = Declaration.new(parts)
  for mark in marks {
    match mark {
      :tie(a, b) => if max(a, b) < names.size { declared.tie(names[a], names[b]) }
      :freeze(a, level) => if a < names.size { declared.freeze(names[a], level.value()) }
      :bound(a, lower, upper) => if a < names.size {
        declared.bound(
          names[a],
          min(lower.value(), upper.value()),
          max(lower.value(), upper.value()),
        )
      }
    } catch :frozen_apart(_, _)
      | :frozen(_)
      | :no_overlap(_, _)
      | :excludes_frozen(_, _)
      | :out_of_bounds(_, _)
      | :bounded_apart(_, _)
      | :frozen_outside(_, _) {}
  }

  var vector = Vector.new(declared)
  for i, name in vector.free_names() {
    vector.set(name, levels[i % levels.size].value()) catch :out_of_bounds(_, _) {}
  }

  vector
}

fn entries_of(vector: Vector, names: [Text]) -> List<Entry> {
  values = vector.values()
  List.filled_by(names.size, i => Entry { name: names[i], value: values[i] })
}

// The name that a rename gives an entry, by editing its text, or none if it doesn't cover it.
fn name_after(change: Rename, name: Str) -> Text? {
  if name == change.from { return change.to }
  if name.strip_prefix("{change.from}.") is some(inner) { return "{change.to}.{inner}" }
  rest = try name.strip_prefix(opened(change.from))
  opened(change.to) + rest
}

// A part's name, ready for another index, as `x[` or `m[1,` is.
fn opened(name: Str) -> Text {
  if name.strip_suffix("]") is some(start) { "{start}," } else { "{name}[" }
}

// A plain carry, which sets one name at a time and lets the first value for a position stand.
// It returns each loss's cause and sentence.
fn carry_by_hand(
  edit later: Vector,
  later_names: [Text],
  entries: [Entry],
  renames: [Rename] = [],
) -> List<(Cause, Text)> {
  var names = List<Text>(), first_renamed = Map<Text, Int>()
  for i, entry in entries {
    if renames.filter_map(change => name_after(change, entry.name)).first() is some(name) {
      names.push(name)
      _ = first_renamed.get_or_insert(name, i)
    } else {
      names.push(entry.name)
    }
  }

  are_replaced =
    List.filled_by(names.size, i => first_renamed.get(names[i]) is some(first) and first != i)
  var taken = Set<Int>()
  for i, name in names {
    if are_replaced[i] or not later_names.has(name) { continue }
    if later.position_of(name) is some(position) and not taken.has(position) {
      taken.add(position)
      value = entries[i].value
      bounds = later.bounds_of(name)
      if is_within(value, bounds.lower, bounds.upper) { later.set(name, value) }
      if value < bounds.lower { later.set(name, bounds.lower) }
      if value > bounds.upper { later.set(name, bounds.upper) }
    }
  }

  var losses = List<(Cause, Text)>()
  for i, entry in entries {
    value = if entry.value.bits() == (-0.0).bits() { "-0" } else { "{entry.value}" }
    if not later_names.has(names[i]) {
      phrase = if renames.any(change => name_after(change, entry.name) is not none) {
        "the new vector has no entry {names[i]}"
      } else if refusal(() => { _ = later.get_part(entry.name) }) == "not refused" {
        "is no longer one entry"
      } else {
        "is no longer declared"
      }

      losses.push((:removed, "{entry.name} was {value}, and {phrase}"))
    } else if later.get(names[i]).bits() != entry.value.bits() {
      bounds = later.bounds_of(names[i])
      cause: Cause = if later.position_of(names[i]) is none {
        :frozen
      } else if not is_within(entry.value, bounds.lower, bounds.upper) {
        :out_of_bounds
      } else if are_replaced[i] {
        :replaced
      } else {
        :tied
      }

      losses.push((cause, "{entry.name} was {value}, and {cause.phrase}"))
    }
  }

  losses
}

fn described(losses: [Loss]) -> List<(Cause, Text)> { losses.map(loss => (loss.cause, "{loss}")) }

// What a strict carry says, if a lossy one would have these losses.
fn refusal_for(losses: [(Cause, Text)]) -> Text {
  losses.first().map(loss => "a value would be lost: {loss.1}") else "not refused"
}

test "a carry between tied, frozen and bounded vectors agrees with one made by hand" (
  samples: [List<Sample>; 2],
  marks: [List<Mark>; 2],
  levels: [[Level; 5]; 2],
) {
  // Two generated declarations may have few names in common, so they're given some more.
  first = [series("x", 3), matrix("m", 2, 2)] + parts_of(samples[0])
  earlier = marked(first, marks[0], levels[0])
  entries = entries_of(earlier, names_of(first))

  changed = [matrix("m", 2, 3), series("x", 2)] + parts_of(samples[1])
  for second in [first, first.reversed(), changed] {
    later = marked(second, marks[1], levels[1])
    var expected = copy later, lossy = copy later, strict = copy later
    losses = carry_by_hand(edit expected, names_of(second), entries)
    expect described(lossy.carry_from_lossy(earlier)) == losses
    expect bits(lossy.values()) == bits(expected.values())

    expect refusal(() => strict.carry_from(earlier)) == refusal_for(losses)
    expect bits(strict.values())
      == bits(if losses.is_empty() { expected.values() } else { later.values() })
  }
}

// The name of every entry, and of every part, row and item that has one.
fn part_names_of(parts: [Part]) -> List<Text> {
  var names = Set<Text>()
  for name in names_of(parts) {
    for at, byte in name.bytes {
      if byte is '.' | '[' { names.add(name[..at]) }
      if byte == ',' { names.add("{name[..at]}]") }
    }

    names.add(name)
  }

  names.keys()
}

test "a carry with renames agrees with one made by hand, in any order" (
  samples: [List<Sample>; 2],
  marks: [List<Mark>; 2],
  levels: [[Level; 5]; 2],
  picks: [(u8, u8)?; 4],
  seed: u64,
) {
  peak = [scalar("k"), series("x", 2)]
  first = [series("x", 3), matrix("m", 2, 2), group("peak", peak)] + parts_of(samples[0])
  earlier = marked(first, marks[0], levels[0])
  entries = entries_of(earlier, names_of(first))
  old_names = part_names_of(first)

  changed = [matrix("m", 2, 3), series("x", 2), groups("peaks", [2], peak.reversed())]

  // The last has so few entries that renames often lead to the same one.
  for second in [first, changed + parts_of(samples[1]), [series("x", 2)]] {
    later = marked(second, marks[1], levels[1])
    new_names = part_names_of(second)
    renames = picks.filter_map(pick => {
      (from, to) = try pick
      rename(old_names[from % old_names.size], new_names[to % new_names.size])
    })

    var shuffled = copy renames, rng = random.new(seed)
    rng.shuffle(edit shuffled)
    var expected = copy later, lossy = copy later, strict = copy later
    overlaps = entries
      .filter(entry => renames.count(change => name_after(change, entry.name) is not none) > 1)
      .map(entry => "{entry.name} is covered by two renames")
    if overlaps.is_empty() {
      losses = carry_by_hand(edit expected, names_of(second), entries, renames)
      expect described(lossy.carry_with_renames_lossy(earlier, shuffled)) == losses
      expect refusal(() => strict.carry_with_renames(earlier, shuffled)) == refusal_for(losses)
      expect bits(strict.values())
        == bits(if losses.is_empty() { expected.values() } else { later.values() })
    } else {
      expect overlaps.has(refusal(() => { _ = lossy.carry_with_renames_lossy(earlier, shuffled) }))
      expect overlaps.has(refusal(() => strict.carry_with_renames(earlier, shuffled)))
      expect bits(strict.values()) == bits(later.values())
    }

    expect bits(lossy.values()) == bits(expected.values())
  }
}

// The same name, with spaces and a leading zero at each index.
fn padded(name: Str) -> Text {
  name.replace("[", "[ 0").replace(",", " ,0").replace("]", " ]")
}

test "whatever part is renamed to whatever other, what each loss says of a name is true" (
  samples: [List<Sample>; 2],
  picks: (u8, u8),
) {
  inner = [scalar("k"), matrix("m", 2, 2)]
  first = [groups("g", [2, 1], inner), series("x", 2)] + parts_of(samples[0])
  second =
    [groups("g", [1, 2], [groups("k", [2], inner)]), matrix("x", 1, 0)] + parts_of(samples[1])
  earlier = counting(first)
  entries = entries_of(earlier, names_of(first))
  old_names = part_names_of(first)
  new_names = part_names_of(second) + ["x", "x[0]"]
  from = old_names[picks.0 % old_names.size]
  to = new_names[picks.1 % new_names.size]

  var later = Vector.new(Declaration.new(second)), expected = copy later
  losses = carry_by_hand(edit expected, names_of(second), entries, [rename(from, to)])
  for change in [rename(from, to), rename(padded(from), padded(to))] {
    expect described(later.carry_with_renames_lossy(earlier, [change])) == losses
  }
}

test "renamed values arrive as if their entries had always had the new names" (
  samples: [List<Sample>; 2],
  marks: [List<Mark>; 2],
  levels: [[Level; 5]; 2],
) {
  inner = [series("x", 3), matrix("m", 2, 2)] + parts_of(samples[0])
  earlier = marked([scalar("k"), groups("one", [2], inner)], marks[0], levels[0])
  always = holding([scalar("k"), groups("many", [1, 2], inner)], earlier.values())

  changed = [matrix("m", 2, 3), series("x", 2)] + parts_of(samples[1])
  var renamed = marked([groups("many", [2, 3], changed), scalar("k")], marks[1], levels[1])
  var plain = copy renamed
  losses = renamed.carry_with_renames_lossy(earlier, [rename("one", "many[0]")])
  expect losses.map(loss => {
    (loss.entry.name.replace("one[", "many[0,"), loss.entry.value.bits(), loss.cause)
  })
    == plain.carry_from_lossy(always)
      .map(loss => (loss.entry.name, loss.entry.value.bits(), loss.cause))
  expect bits(renamed.values()) == bits(plain.values())
}
