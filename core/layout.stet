// Assigns offsets to a declaration's parts, and translates between offsets and names.

import ./problem { Entry, Problem }

// graph.UnionFind, which keeps the ties, takes no more. That many values would fill 32 GiB.
const max_entries = 1 << 32

pub type Count = Int where 0 <= it <= max_entries

// An array whose items are groups of `parts`, or numbers if that's none. With no axes in its shape,
// it has one item.
pub data Part { name: Text, shape: List<Int>, parts: List<Part>? }

// The parts of a vector or of a group, one after another in the order of their declaration.
pub type Layout {
  // The number of entries.
  pub readonly size: Count = 0,
  members: List<Member> = [],
  member_numbers: Map<Text, Size> = Map(),
}

// A part that has been given its place. `start` counts from the start of the group that it's in.
type Member { name: Text, shape: List<Int>, start: Count, size: Count, group: Layout? }

// The offsets `start..end`.
pub data Span { start: Size, end: Size } where start <= end

pub fn Span.size(self) -> Size { @end - @start }

internal fn Span.offsets(self) -> List<Size> { List.filled_by(@size(), i => @start + i) }

// What a name refers to. The shape has the axes for which the name gave no index.
type Selection { start: Size, size: Size, shape: [Int], group: read Layout? }

fn Selection.is_entry(self) -> Bool { @shape.is_empty() and @group is none }

pub fn Layout.new(parts: [Part]) -> Layout fails Problem { lay_out(parts, "") }

// The prefix is the path to these parts, for a refusal to name them in full.
fn lay_out(parts: [Part], prefix: Str) -> Layout fails Problem {
  var layout = Layout {}
  for part in parts {
    path = prefix + part.name
    if not is_valid_name(part.name) { fail :bad_name(part.name) }
    if layout.member_numbers.has(part.name) { fail :duplicate_name(path) }
    if part.shape.any(length => length < 0) { fail :negative_size(path) }

    group: Layout? = if part.parts is some(inner) { lay_out(inner, "{path}.") } else { none }
    size = array_size(part.shape, group?.size else 1) else fail :too_large(path)
    start = layout.size
    layout.size = Count.of(start + size) else fail :too_large(path)
    layout.member_numbers[part.name] = layout.members.size
    layout.members.push(Member { name: part.name, shape: part.shape, start, size, group })
  }

  layout
}

// With any of these characters, two entries could have the same full name.
fn is_valid_name(name: Str) -> Bool {
  not name.is_empty() and not name.bytes.any(byte => byte is '.' | '[' | ']')
}

// Returns none if the array is too large.
fn array_size(shape: [Int], item_size: Count) -> Count? {
  if shape.has(0) { return 0 }
  var size = item_size
  for length in shape { size = try Count.of(try size.checked_mul(length)) }
  size
}

// Returns the full name of the entry at an offset, such as `bodies[1].position[2]`.
pub fn Layout.name_at(self, offset: Int) -> Text? {
  claim (result is not none) == (0 <= offset < @size)

  if 0 <= offset < @size { @entry_name(offset) } else { none }
}

// Returns the name of every entry, in order.
pub fn Layout.names(self) -> List<Text> { List.filled_by(@size, offset => @entry_name(offset)) }

// Like name_at, for an offset that's known to be in range.
internal fn Layout.entry_name(self, offset: Int) -> Text {
  member = @members[@members.partition_point(each => each.start + each.size <= offset)]
  var name = member.name, rest = offset - member.start, stride: Int = member.size
  for axis, length in member.shape {
    stride /= length
    name.push(if axis == 0 { '[' } else { ',' })
    name.add_int(rest / stride)
    rest %= stride
  }

  if not member.shape.is_empty() { name.push(']') }
  if member.group is some(group) { name.add(".{group.entry_name(rest)}") }
  name
}

// Describes an entry for a refusal.
internal fn Layout.entry(self, offset: Int, value: F64) -> Entry {
  Entry { name: @entry_name(offset), value }
}

// Returns the offset of one entry.
pub fn Layout.offset_of(self, name: Str) -> Size fails Problem {
  claim if succeeds { result < @size }

  found = @select(name) else fail :unknown_name(name)
  if not found.is_entry() { fail :not_an_entry(name) }
  if found.start >= @size { panic("a layout contains its members") }
  found.start
}

// Returns the offsets of all that a name covers: an entry, an array, a group, or the part of an
// array that has some first indexes, as `coupling[1]` is a row of a matrix.
pub fn Layout.span_of(self, name: Str) -> Span fails Problem {
  claim if succeeds { result.end <= @size }

  found = @select(name) else fail :unknown_name(name)
  if found.start + found.size > @size { panic("a layout contains its members") }
  Span { start: found.start, end: found.start + found.size }
}

// For each entry, returns the offset that its name has in another layout, if that has such an
// entry.
internal fn Layout.offsets_in(self, other: Layout) -> List<Size?> {
  claim result.size == @size

  List.filled_by(@size, offset => other.find_entry(@entry_name(offset)))
}

fn Layout.find_entry(self, name: Str) -> Size? {
  found = try @select(name)
  if found.is_entry() { found.start } else { none }
}

// Whether two names have the same axes, and the same parts if they're groups.
internal fn Layout.have_same_shape(self, first: Str, second: Str) -> Bool fails Problem {
  a = @select(first) else fail :unknown_name(first)
  b = @select(second) else fail :unknown_name(second)
  a.shape == b.shape and a.group == b.group
}

fn Layout.select(self, name: Str) -> Selection? {
  from self

  (step, rest) = name.cut('.')
  (member_name, indexes) = step.cut('[')
  member = @members[try @member_numbers.get(member_name)]
  var start: Size = member.start, size: Size = member.size, shape = member.shape[..]
  if indexes is some(list) {
    for digits in (try list.strip_suffix("]")).split(',') {
      index = try digits.trim().bytes.parse_digits(10)
      length = try shape.first()
      if index >= length { return none }
      size /= length
      start += index * size
      shape = shape[1..]
    }
  }

  inner_name = rest else return Selection { start, size, shape, group: member.group }

  // A name such as `bodies.mass` would refer to entries that aren't next to each other.
  if not shape.is_empty() { return none }
  inner = try (try member.group).select(inner_name)
  Selection { ..inner, start: start + inner.start }
}
