// Spells the name of the entry at an offset, and finds what a name refers to.

part of layout

// What a name refers to. The shape has the axes for which the name gave no index.
type Selection { start: Size, size: Size, shape: [Int], group: read Layout? }

fn Selection.is_entry(self) -> Bool { @shape.is_empty() and @group is none }

spec fn Selection.is_within(self, end: Int) -> Bool {
  @size == volume(@shape, item_size(@group)) and @start + @size <= end
}

spec fn Selection.is_array(self) -> Bool {
  @size == volume(@shape, item_size(@group)) and every length in @shape { length >= 0 }
}

// Returns the full name of the entry at an offset, such as `bodies[1].position[2]`.
pub fn Layout.name_at(self, offset: Int) -> Text? {
  claim (result is not none) == (0 <= offset < @size)
  claim if result is some(name) { name == @spelled(offset) }

  if 0 <= offset < @size { @entry_name(offset) } else { none }
}

// Returns the name of every entry, in order.
pub fn Layout.names(self) -> List<Text> {
  claim result.size == @size and every offset, name in result { name == @spelled(offset) }

  List.filled_by(@size, offset => @entry_name(offset))
}

// Like name_at, for an offset that's known to be in range.
internal fn Layout.entry_name(self, offset: Int) -> Text {
  claim if 0 <= offset < @size { result == @spelled(offset) }

  var name = ""
  @add_name(edit name, offset)
  name
}

// This spells each index as it works it out. Listing them for add_indexes would take an allocation
// for every name.
fn Layout.add_name(self, edit name: Text, offset: Int) {
  claim if 0 <= offset < @size { name == old name + @spelled(offset) }

  member = @members[@find_member(offset)]
  name.add(member.name)
  spec stem = name
  var rest = offset - member.start, stride: Int = member.size
  spec item = item_size(member.group)
  for axis, length in member.shape {
    invariant if member.covers(offset) {
      stride == volume(member.shape[axis..], item)
        and 0 <= rest < stride
        and offset_in_item(member.shape[axis..], item, rest)
          == offset_in_item(member.shape, item, offset - member.start)
        and name + spelled_from(axis, indexes_at(member.shape[axis..], item, rest))
          == stem + spelled_from(0, indexes_at(member.shape, item, offset - member.start))
    }

    proof if length > 0 {
      row_is_inside(0, length, volume(member.shape[axis + 1..], item))
    }

    stride /= length
    add_index(edit name, rest / stride, axis, member.shape.size)
    rest %= stride
  }

  if member.group is some(group) {
    name.push('.')
    group.add_name(edit name, rest)
  }
}

fn add_indexes(edit name: Text, indexes: [Int]) {
  claim name == old name + spelled_step([], indexes)

  for axis, index in indexes {
    invariant name + spelled_from(axis, indexes[axis..]) == old name + spelled_from(0, indexes)

    add_index(edit name, index, axis, indexes.size)
  }
}

// Spells one of the indexes in a name such as `m[1,2]`, with the brackets or the comma beside it.
inline fn add_index(edit name: Text, index: Int, axis: Size, axis_count: Size) {
  name.push(if axis == 0 { '[' } else { ',' })
  name.add_int(index)
  if axis == axis_count - 1 { name.push(']') }
}

// Describes an entry for a refusal.
internal fn Layout.entry(self, offset: Int, value: F64) -> Entry {
  Entry { name: @entry_name(offset), value }
}

// Returns the number of the member that has the entry at an offset.
fn Layout.find_member(self, offset: Int) -> Size {
  claim if 0 <= offset < @size {
    result < @members.size and @members[result].covers(offset) and @member_at(offset) == result
  }

  @members.partition_point(each => each.start + each.size <= offset)
}

// Returns the offset of one entry.
pub fn Layout.offset_of(self, name: Str) -> Size fails Problem {
  claim if succeeds { result < @size }
  claim if @entry_named(name) is some(offset) { succeeds and result == offset } else { fails }

  // A name never finds an entry that's called something else.
  claim if succeeds { @spelled(result) == tidied(name) } by { @found_entry_has_the_name(name) }

  found = @select(name) else fail :unknown_name(name)
  if not found.is_entry() { fail :not_an_entry(name) }
  found.start
}

// Returns the offsets of all that a name covers: an entry, an array, a group, or the part of an
// array that has some first indexes, as `coupling[1]` is a row of a matrix.
pub fn Layout.span_of(self, name: Str) -> Span fails Problem {
  claim if succeeds {
    result.start + result.size() == result.end and result.end <= @size
  }

  claim if @part_named(name) is some(place) {
    succeeds and result.start == place.start and result.end == place.end()
  } else {
    fails :unknown_name(_)
  }

  // It has every entry whose name starts that way, and no other.
  claim if succeeds {
    every offset in 0..@size {
      (result.start <= offset < result.end) == is_under(@spelled(offset), name)
    }
  } by {
    @part_has_its_entries(name, offset)
  }

  found = @select(name) else fail :unknown_name(name)
  Span { start: found.start, end: found.start + found.size }
}

fn Layout.find_entry(self, name: Str) -> Size? {
  found = try @select(name)
  if found.is_entry() { found.start } else { none }
}

fn Layout.select(self, name: Str) -> Selection? {
  from self

  claim if result is some(found) { found.is_within(@size) }
  claim if result is some(found) {
    @part_named(name) is some(place)
      and place.start == found.start
      and place.shape == found.shape
      and identical(place.group, found.group)
  } else {
    @part_named(name) is none
  }

  (step, rest) = name.cut('.')
  (member_name, indexes) = step.cut('[')
  member = @members[try @member_numbers.get(member_name)]
  prove @members.find_where(each => each.name == member_name) == @member_numbers.get(member_name)
  outer = if indexes is some(list) {
    try member.index(try list.strip_suffix("]"))
  } else {
    member.whole()
  }

  inner_name = rest else return outer

  // A name such as `bodies.mass` would refer to entries that aren't next to each other.
  if not outer.shape.is_empty() { return none }
  inner = try (try member.group).select(inner_name)
  Selection { ..inner, start: outer.start + inner.start }
}

fn Member.whole(self) -> Selection {
  Selection { start: @start, size: @size, shape: @shape, group: @group }
}

// Selects the items that have some first indexes, which are separated by commas. This uses each
// index as it reads it. Listing them with indexes_in would take an allocation for every lookup.
fn Member.index(self, list: Str) -> Selection? {
  from self

  spec indexes = read_indexes(list.bytes.parts(','))
  spec item = item_size(@group)

  claim (result is not none) == fit(indexes, @shape)
  claim if result is some(found) {
    found.is_within(@start + @size)
      and identical(found.group, @group)
      and found.start == @start + start_of(indexes, @shape, item)
      and indexes.size <= @shape.size
      and found.shape == @shape[indexes.size..]
  }

  var start: Size = @start, size: Size = @size, shape = @shape[..]
  for digits in list.split(',') {
    invariant size == volume(shape, item) and start + size <= @start + @size
    invariant every length in shape { length >= 0 }
    invariant fit(read_indexes(_rest.remaining()), shape) == fit(indexes, @shape)
    invariant start + start_of(read_indexes(_rest.remaining()), shape, item)
      == @start + start_of(indexes, @shape, item)
    invariant shape.size - _rest.remaining().size == @shape.size - indexes.size
    invariant shape.size <= @shape.size and shape == @shape[@shape.size - shape.size..]

    index = try read_index(digits)
    length = try shape.first()
    if index >= length { return none }
    proof row_is_inside(index, length, volume(shape[1..], item))
    size /= length
    start += index * size
    shape = shape[1..]
  }

  Selection { start, size, shape, group: @group }
}

// Reads the indexes of what's between two dots of a name that has been found.
fn indexes_in(step: Str) -> List<Int> {
  claim read_step(step) is some(read) and read.indexes == result

  rest = step.cut('[').1 else return []
  list = rest.strip_suffix("]") else panic("a name that's found closes its brackets")
  var indexes = List<Int>()
  for digits in list.split(',') {
    invariant indexes + read_indexes(_rest.remaining()) == read_indexes(list.bytes.parts(','))

    indexes.push(read_index(digits) else panic("a found index is a number"))
  }

  indexes
}

// An index may have leading zeros, and spaces around it.
inline fn read_index(digits: Str) -> Int? { digits.trim().bytes.parse_digits(10) }
