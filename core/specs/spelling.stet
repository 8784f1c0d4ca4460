// Says how an entry's name is spelled. It's only here for claims.

part of layout

// The full name of the entry at an offset.
pub spec fn Layout.spelled(self, offset: Int) -> [u8] {
  number = @member_at(offset) else return []
  member = @members[number]
  item = item_size(member.group)
  step = spelled_step(member.name, indexes_at(member.shape, item, offset - member.start))
  group = member.group else return step
  step + ['.'] + group.spelled(offset_in_item(member.shape, item, offset - member.start))
}

// The entry has the offset's name, and this value.
pub spec fn Layout.describes(self, entry: Entry, offset: Int, value: F64) -> Bool {
  entry.name == @spelled(offset) and identical(entry.value, value)
}

// `found` is the one offset that has this name, or is none if no offset has it.
pub spec fn Layout.matches(self, found: Int?, name: [u8]) -> Bool {
  (if found is some(offset) { 0 <= offset < @size })
    and every offset in 0..@size { (found == offset) == (@spelled(offset) == name) }
}

spec fn Layout.member_at(self, offset: Int) -> Int? {
  @members.find_where(member => member.covers(offset))
}

spec fn Member.covers(self, offset: Int) -> Bool { @start <= offset < @start + @size }

// What's between two dots of a name, such as `mass` or `coupling[1,2]`.
spec fn spelled_step(name: [u8], indexes: [Int]) -> [u8] {
  if indexes.is_empty() { name } else { name + after('[', indexes) + [']'] }
}

// What's left of a step to spell, when these are its indexes from some axis on.
spec fn spelled_from(axis: Int, indexes: [Int]) -> [u8] {
  if indexes.is_empty() {
    []
  } else {
    after(if axis == 0 { '[' } else { ',' }, indexes) + [']']
  }
}

// The indexes in decimal, with `opener` before the first and a comma before each of the rest.
spec fn after(opener: u8, indexes: [Int]) -> [u8] {
  if indexes.is_empty() { return [] }
  [opener] + signed_decimal(indexes[0]) + after(',', indexes[1..])
}

// The indexes of the item that holds an offset, which counts from the start of the array.
spec fn indexes_at(shape: [Int], item_size: Int, offset: Int) -> [Int] {
  claim result.size == shape.size

  if shape.is_empty() { return [] }
  stride = max(volume(shape[1..], item_size), 1)
  [offset / stride] + indexes_at(shape[1..], item_size, offset % stride)
}

// How far into that item the offset is.
spec fn offset_in_item(shape: [Int], item_size: Int, offset: Int) -> Int {
  if shape.is_empty() { return offset }
  offset_in_item(shape[1..], item_size, offset % max(volume(shape[1..], item_size), 1))
}
