// Says which entry a name refers to. It's only here for claims.

part of layout

// The offset of the entry that a name refers to, if it refers to one.
pub spec fn Layout.entry_named(self, name: [u8]) -> Int? {
  (text, rest) = name.cut('.')
  step = read_step(text) else return none
  number = @members.find_where(member => member.name == step.name) else return none
  member = @members[number]
  if step.indexes.size != member.shape.size or not fit(step.indexes, member.shape) { return none }
  start = member.start + start_of(step.indexes, member.shape, item_size(member.group))
  group = member.group else return if rest is none { start } else { none }
  inner_name = rest else return none
  inner = group.entry_named(inner_name) else return none
  start + inner
}

// A name without the spaces and leading zeros that its indexes may have.
pub spec fn tidied(name: [u8]) -> [u8] {
  decreases name.size

  (text, rest) = name.cut('.')
  step = read_step(text) else return name
  inner_name = rest else return spelled_step(step.name, step.indexes)
  spelled_step(step.name, step.indexes) + ['.'] + tidied(inner_name)
}

// What's between two dots of a name, once it's been read.
spec data Step { name: List<u8>, indexes: List<Int> }

spec fn read_step(text: [u8]) -> Step? {
  (name, rest) = text.cut('[')
  list = rest else return Step { name, indexes: [] }
  if not list.ends_with("]") { return none }
  Step { name, indexes: read_indexes(list[..list.size - 1].parts(',')) }
}

// A word that isn't a number is read as -1, which fits no axis.
spec fn read_indexes(words: [List<u8>]) -> [Int] {
  claim result.size == words.size

  if words.is_empty() { return [] }
  [words[0].trim().parse_digits(10) else -1] + read_indexes(words[1..])
}

// Each index is within its axis. There may be axes left over.
spec fn fit(indexes: [Int], shape: [Int]) -> Bool {
  indexes.is_empty()
    or (not shape.is_empty() and 0 <= indexes[0] < shape[0] and fit(indexes[1..], shape[1..]))
}

// Where the items that have these first indexes start, counting from the start of the array.
spec fn start_of(indexes: [Int], shape: [Int], item_size: Int) -> Int {
  if indexes.is_empty() or shape.is_empty() { return 0 }
  indexes[0] * volume(shape[1..], item_size) + start_of(indexes[1..], shape[1..], item_size)
}
