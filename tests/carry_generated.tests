// Carries between generated vectors, with and without renames.

import flatvec { Declaration, Part, Vector, group, groups, matrix, rename, scalar, series }
import random
import ./carry_by_hand { carry_by_hand, described, entries_of, name_after, refusal_for }
import ./helpers { bits, counting, holding, refusal }
import ./samples { End, Level, Sample, names_of, parts_of }

test "every value stays with its name or is reported" (first: List<Sample>, second: List<Sample>) {
  old_names = names_of(parts_of(first))
  new_names = names_of(parts_of(second))
  var later = Vector.new(Declaration.new(parts_of(second)), -1.0)
  losses = later.carry_from_lossy(counting(parts_of(first)))
  expect later.values()
    == new_names.map(name => old_names.find(name).map(i => F64(i + 1)) else -1.0)
  expect losses.map(loss => loss.entry.name) == old_names.filter(name => not new_names.has(name))
}

// Entries are picked by a small number, so that the marks often meet.
type Pick = Int where 0 <= it < 8
type Mark = tie(Pick, Pick) | freeze(Pick, Level) | bound(Pick, End, End)

// A vector with whichever of the marks aren't refused, whose free values run through the levels
// wherever their bounds allow.
fn marked(parts: [Part], marks: [Mark], levels: [Level; 5]) -> Vector {
  names = names_of(parts)
  var declared = Declaration.new(parts)
  for mark in marks {
    match mark {
      :tie(a, b) => if max(a, b) < names.size { declared.tie(names[a], names[b]) }
      :freeze(a, level) => if a < names.size { declared.freeze(names[a], level.value()) }
      :bound(a, lower, upper) => if a < names.size {
        declared.bound(
          names[a],
          min(lower.value(), upper.value()),
          max(lower.value(), upper.value()),
        )
      }
    } catch :frozen_apart(_, _)
      | :frozen(_)
      | :no_overlap(_, _)
      | :excludes_frozen(_, _)
      | :out_of_bounds(_, _)
      | :bounded_apart(_, _)
      | :frozen_outside(_, _) {}
  }

  var vector = Vector.new(declared)
  for i, name in vector.free_names() {
    vector.set(name, levels[i % levels.size].value()) catch :out_of_bounds(_, _) {}
  }

  vector
}

test "a carry between tied, frozen and bounded vectors agrees with one made by hand" (
  samples: [List<Sample>; 2],
  marks: [List<Mark>; 2],
  levels: [[Level; 5]; 2],
) {
  // Two generated declarations may have few names in common, so they're given some more.
  first = [series("x", 3), matrix("m", 2, 2)] + parts_of(samples[0])
  earlier = marked(first, marks[0], levels[0])
  entries = entries_of(earlier, names_of(first))

  changed = [matrix("m", 2, 3), series("x", 2)] + parts_of(samples[1])
  for second in [first, first.reversed(), changed] {
    later = marked(second, marks[1], levels[1])
    var expected = copy later, lossy = copy later, strict = copy later
    losses = carry_by_hand(edit expected, names_of(second), entries)
    expect described(lossy.carry_from_lossy(earlier)) == losses
    expect bits(lossy.values()) == bits(expected.values())

    expect refusal(() => strict.carry_from(earlier)) == refusal_for(losses)
    expect bits(strict.values())
      == bits(if losses.is_empty() { expected.values() } else { later.values() })
  }
}

// The name of every entry, and of every part, row and item that has one.
fn part_names_of(parts: [Part]) -> List<Text> {
  var names = Set<Text>()
  for name in names_of(parts) {
    for at, byte in name.bytes {
      if byte is '.' | '[' { names.add(name[..at]) }
      if byte == ',' { names.add("{name[..at]}]") }
    }

    names.add(name)
  }

  names.keys()
}

test "a carry with renames agrees with one made by hand, in any order" (
  samples: [List<Sample>; 2],
  marks: [List<Mark>; 2],
  levels: [[Level; 5]; 2],
  picks: [(u8, u8)?; 4],
  seed: u64,
) {
  peak = [scalar("k"), series("x", 2)]
  first = [series("x", 3), matrix("m", 2, 2), group("peak", peak)] + parts_of(samples[0])
  earlier = marked(first, marks[0], levels[0])
  entries = entries_of(earlier, names_of(first))
  old_names = part_names_of(first)

  changed = [matrix("m", 2, 3), series("x", 2), groups("peaks", [2], peak.reversed())]

  // The last has so few entries that renames often lead to the same one.
  for second in [first, changed + parts_of(samples[1]), [series("x", 2)]] {
    later = marked(second, marks[1], levels[1])
    new_names = part_names_of(second)
    renames = picks.filter_map(pick => {
      (from, to) = try pick
      rename(old_names[from % old_names.size], new_names[to % new_names.size])
    })

    var shuffled = copy renames, rng = random.new(seed)
    rng.shuffle(edit shuffled)
    var expected = copy later, lossy = copy later, strict = copy later
    overlaps = entries
      .filter(entry => renames.count(change => name_after(change, entry.name) is not none) > 1)
      .map(entry => "{entry.name} is covered by two renames")
    if overlaps.is_empty() {
      losses = carry_by_hand(edit expected, names_of(second), entries, renames)
      expect described(lossy.carry_with_renames_lossy(earlier, shuffled)) == losses
      expect refusal(() => strict.carry_with_renames(earlier, shuffled)) == refusal_for(losses)
      expect bits(strict.values())
        == bits(if losses.is_empty() { expected.values() } else { later.values() })
    } else {
      expect overlaps.has(refusal(() => { _ = lossy.carry_with_renames_lossy(earlier, shuffled) }))
      expect overlaps.has(refusal(() => strict.carry_with_renames(earlier, shuffled)))
      expect bits(strict.values()) == bits(later.values())
    }

    expect bits(lossy.values()) == bits(expected.values())
  }
}

// The same name, with spaces and a leading zero at each index.
fn padded(name: Str) -> Text {
  name.replace("[", "[ 0").replace(",", " ,0").replace("]", " ]")
}

test "whatever part is renamed to whatever other, what each loss says of a name is true" (
  samples: [List<Sample>; 2],
  picks: (u8, u8),
) {
  inner = [scalar("k"), matrix("m", 2, 2)]
  first = [groups("g", [2, 1], inner), series("x", 2)] + parts_of(samples[0])
  second =
    [groups("g", [1, 2], [groups("k", [2], inner)]), matrix("x", 1, 0)] + parts_of(samples[1])
  earlier = counting(first)
  entries = entries_of(earlier, names_of(first))
  old_names = part_names_of(first)
  new_names = part_names_of(second) + ["x", "x[0]"]
  from = old_names[picks.0 % old_names.size]
  to = new_names[picks.1 % new_names.size]

  var later = Vector.new(Declaration.new(second)), expected = copy later
  losses = carry_by_hand(edit expected, names_of(second), entries, [rename(from, to)])
  for change in [rename(from, to), rename(padded(from), padded(to))] {
    expect described(later.carry_with_renames_lossy(earlier, [change])) == losses
  }
}

test "renamed values arrive as if their entries had always had the new names" (
  samples: [List<Sample>; 2],
  marks: [List<Mark>; 2],
  levels: [[Level; 5]; 2],
) {
  inner = [series("x", 3), matrix("m", 2, 2)] + parts_of(samples[0])
  earlier = marked([scalar("k"), groups("one", [2], inner)], marks[0], levels[0])
  always = holding([scalar("k"), groups("many", [1, 2], inner)], earlier.values())

  changed = [matrix("m", 2, 3), series("x", 2)] + parts_of(samples[1])
  var renamed = marked([groups("many", [2, 3], changed), scalar("k")], marks[1], levels[1])
  var plain = copy renamed
  losses = renamed.carry_with_renames_lossy(earlier, [rename("one", "many[0]")])
  expect losses.map(loss => {
    (loss.entry.name.replace("one[", "many[0,"), loss.entry.value.bits(), loss.cause)
  })
    == plain.carry_from_lossy(always)
      .map(loss => (loss.entry.name, loss.entry.value.bits(), loss.cause))
  expect bits(renamed.values()) == bits(plain.values())
}
