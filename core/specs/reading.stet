// Says which entries a name refers to. It's only here for claims.

part of layout

// What a name refers to. The shape has the axes for which the name gave no index.
spec data Place { start: Int, shape: List<Int>, group: Layout? }

spec fn Place.end(self) -> Int { @start + volume(@shape, item_size(@group)) }

spec fn Layout.part_named(self, name: [u8]) -> Place? {
  (text, rest) = name.cut('.')
  step = read_step(text) else return none
  number = @members.find_where(member => member.name == step.name) else return none
  member = @members[number]
  if step.indexes.size > member.shape.size or not fit(step.indexes, member.shape) { return none }
  start = member.start + start_of(step.indexes, member.shape, item_size(member.group))
  shape = member.shape[step.indexes.size..]
  inner_name = rest else return Place { start, shape, group: member.group }
  if not shape.is_empty() { return none }
  group = member.group else return none
  inner = group.part_named(inner_name) else return none
  Place { start: start + inner.start, shape: inner.shape, group: inner.group }
}

// The offset of the entry that a name refers to, if it refers to one.
spec fn Layout.entry_named(self, name: [u8]) -> Int? {
  place = @part_named(name) else return none
  if place.shape.is_empty() and place.group is none { place.start } else { none }
}

// An entry's name starts with a part's, as `peaks[1].m[0,2]` does with `peaks` or `peaks[1].m[0]`.
spec fn is_under(entry_name: [u8], part_name: [u8]) -> Bool {
  decreases part_name.size

  (entry_text, entry_rest) = entry_name.cut('.')
  (part_text, part_rest) = part_name.cut('.')
  entry = read_step(entry_text) else return false
  part = read_step(part_text) else return false
  if part.name != entry.name { return false }
  inner_part = part_rest else return part.indexes.is_prefix_of(entry.indexes)
  inner_entry = entry_rest else return false
  part.indexes == entry.indexes and is_under(inner_entry, inner_part)
}

// A name without the spaces and leading zeros that its indexes may have.
spec fn tidied(name: [u8]) -> [u8] {
  decreases name.size

  (text, rest) = name.cut('.')
  step = read_step(text) else return name
  inner_name = rest else return spelled_step(step.name, step.indexes)
  spelled_step(step.name, step.indexes) + ['.'] + tidied(inner_name)
}

// What's between two dots of a name, once it's been read.
spec data Step { name: List<u8>, indexes: List<Int> }

spec fn read_step(text: [u8]) -> Step? {
  (name, rest) = text.cut('[')
  list = rest else return Step { name, indexes: [] }
  if not list.ends_with("]") { return none }
  Step { name, indexes: read_indexes(list[..list.size - 1].parts(',')) }
}

// A word that isn't a number is read as -1, which fits no axis.
spec fn read_indexes(words: [List<u8>]) -> [Int] {
  claim result.size == words.size

  if words.is_empty() { return [] }
  [words[0].trim().parse_digits(10) else -1] + read_indexes(words[1..])
}

// Each index is within its axis. There may be axes left over.
spec fn fit(indexes: [Int], shape: [Int]) -> Bool {
  indexes.is_empty()
    or (not shape.is_empty() and 0 <= indexes[0] < shape[0] and fit(indexes[1..], shape[1..]))
}

// Where the items that have these first indexes start, counting from the start of the array.
spec fn start_of(indexes: [Int], shape: [Int], item_size: Int) -> Int {
  if indexes.is_empty() or shape.is_empty() { return 0 }
  indexes[0] * volume(shape[1..], item_size) + start_of(indexes[1..], shape[1..], item_size)
}
