// Assigns offsets to a declaration's parts, and compares their shapes.

part names, routes, renames
part specs/accepting, specs/spelling, specs/reading, specs/renaming, specs/routing
part proofs/names, proofs/parts, proofs/routes, proofs/sizes, proofs/tails

import ./offset_set { OffsetSet }
import ./problem { Entry, Loss, Problem, Removal }

// graph.UnionFind, which keeps the ties, takes no more. That many values would fill 32 GiB.
const max_entries = 1 << 32

pub type Count = Int where 0 <= it <= max_entries

// An array whose items are groups of `parts`, or numbers if that's none. With no axes in its shape,
// it has one item.
pub data Part { name: Text, shape: List<Int>, parts: List<Part>? }

// The parts of a vector or of a group, one after another in the order of their declaration.
pub type Layout {
  // The number of entries.
  pub readonly size: Count = 0,
  members: List<Member> = [],
  member_numbers: Map<Text, Size> = Map(),
}
  claim fill(@members, @size)
  claim every i, member in @members { @member_numbers.get(member.name) == i }
  claim every name, i in @member_numbers { i < @members.size and @members[i].name == name }

// A part that has been given its place. `start` counts from the start of the group that it's in.
type Member { name: Text, shape: List<Int>, start: Count, size: Count, group: Layout? }
  claim is_valid_name(@name) and every length in @shape { length >= 0 }
  claim @size == volume(@shape, item_size(@group))

// The members take up the offsets below size, in order, with no gap and no overlap.
spec fn fill(members: [Member], size: Int) -> Bool {
  size == end_of(members, members.size) and every i, member in members {
    member.start == end_of(members, i)
      and member.start + member.size <= size
      and every k in 0..i { members[k].start + members[k].size <= member.start }
  }
}

// Where the first few members end.
spec fn end_of(members: [Member], count: Int) -> Int {
  if 0 < count <= members.size { members[count - 1].start + members[count - 1].size } else { 0 }
}

// The number of entries in an array.
spec fn volume(shape: [Int], item_size: Int) -> Int {
  claim if item_size >= 0 and (every length in shape { length >= 0 }) { result >= 0 }

  if shape.is_empty() { item_size } else { shape[0] * volume(shape[1..], item_size) }
}

spec fn item_size(group: Layout?) -> Int { group?.size else 1 }

// The layout has just these parts, in this order.
pub spec fn Layout.is_made_from(self, parts: [Part]) -> Bool {
  @members.size == parts.size and every i, member in @members {
    member.name == parts[i].name
      and member.shape == parts[i].shape
      and if member.group is some(group) {
        parts[i].parts is some(inner) and group.is_made_from(inner)
      } else {
        parts[i].parts is none
      }
  }
}

// The offsets `start..end`.
pub data Span { start: Size, end: Size } where start <= end

pub fn Span.size(self) -> Size { @end - @start }

internal fn Span.offsets(self) -> List<Size> { List.filled_by(@size(), i => @start + i) }

pub fn Layout.new(parts: [Part]) -> Layout fails Problem {
  claim succeeds == are_acceptable(parts)
  claim if succeeds { result.is_made_from(parts) }

  var path = List<Text>()
  lay_out(parts, edit path)
}

// The path has the names of the groups around these parts, for a refusal to name them in full.
fn lay_out(parts: [Part], edit path: List<Text>) -> Layout fails Problem {
  claim succeeds == are_acceptable(parts)
  claim if succeeds {
    result.is_made_from(parts) and result.size == entry_count(parts)
  }

  var layout = Layout {}
  for _done, part in parts {
    invariant layout.is_made_from(parts[.._done])
    invariant layout.size == entry_count(parts[.._done]) and are_acceptable(parts[.._done])

    proof first_parts_are_smaller(parts, _done + 1)
    path.push(part.name)
    if not is_valid_name(part.name) { fail :bad_name(part.name) }
    if layout.member_numbers.has(part.name) { fail :duplicate_name(path.join(".")) }
    if part.shape.any(length => length < 0) { fail :negative_size(path.join(".")) }

    group: Layout? = if part.parts is some(inner) { lay_out(inner, edit path) } else { none }
    size = array_size(part.shape, group?.size else 1) else fail :too_large(path.join("."))
    start = layout.size
    layout.size = Count.of(start + size) else fail :too_large(path.join("."))
    layout.member_numbers[part.name] = layout.members.size
    layout.members.push(Member { name: part.name, shape: part.shape, start, size, group })
    path.pop()
  }

  layout
}

// With any of these characters, two entries could have the same full name.
fn is_valid_name(name: Str) -> Bool {
  not name.is_empty() and not name.bytes.any(byte => byte is '.' | '[' | ']')
}

// Returns none if the array is too large.
fn array_size(shape: [Int], item_size: Count) -> Count? {
  claim if result is some(size) { size == volume(shape, item_size) }
  claim if result is none and (every length in shape { length >= 0 }) {
    volume(shape, item_size) > max_entries
  }

  proof empty_axis_empties(shape, item_size)
  if shape.has(0) { return 0 }
  var size = item_size
  for _axis, length in shape {
    invariant volume(shape[_axis..], size) == volume(shape, item_size)

    proof volume_scales(shape[_axis + 1..], size, length)
    proof axes_never_shrink(shape[_axis + 1..], size * length)
    size = try Count.of(try size.checked_mul(length))
  }

  size
}

// Whether two names have the same axes, and the same parts if they're groups.
internal fn Layout.have_same_shape(self, first: Str, second: Str) -> Bool fails Problem {
  claim if @part_named(first) is some(a) and @part_named(second) is some(b) {
    succeeds and result == (a.shape == b.shape and are_alike(a.group, b.group))
  } else {
    fails :unknown_name(_)
  }

  claim if succeeds and result { @span_of(first).size() == @span_of(second).size() }

  a = @select(first) else fail :unknown_name(first)
  b = @select(second) else fail :unknown_name(second)
  proof alike_means_one_size(a.group, b.group)
  if a.shape != b.shape { return false }
  group = a.group else return b.group is none
  b.group is some(other) and group.has_parts_of(other)
}

fn Layout.has_parts_of(self, other: Layout) -> Bool {
  claim result == are_alike(self, other)

  if @members.size != other.members.size { return false }
  for i, one in @members {
    twin = other.members[i]
    if one.name != twin.name or one.shape != twin.shape { return false }
    if one.group is some(group) and twin.group is some(twin_group) {
      if not group.has_parts_of(twin_group) { return false }
    } else if one.group is not none or twin.group is not none {
      return false
    }
  }

  true
}

// Neither is a group, or both have parts of the same names and shapes, in order and at every depth.
spec fn are_alike(first: Layout?, second: Layout?) -> Bool {
  a = first else return second is none
  b = second else return false
  a.members.size == b.members.size and every i, member in a.members {
    member.name == b.members[i].name
      and member.shape == b.members[i].shape
      and are_alike(member.group, b.members[i].group)
  }
}
