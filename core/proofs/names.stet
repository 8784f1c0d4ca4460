// Lemmas that show that reading a name and spelling one undo each other.

part of layout

pub proof fn Layout.name_leads_back(self, offset: Int) {
  require 0 <= offset < @size

  claim @entry_named(@spelled(offset)) == offset

  some_member_covers(@members, @members.size, offset)
  if @member_at(offset) is some(number) {
    member = @members[number]
    item = item_size(member.group)
    indexes = indexes_at(member.shape, item, offset - member.start)
    inner = offset_in_item(member.shape, item, offset - member.start)
    indexes_lead_back(member.shape, item, offset - member.start)
    step_reads_back(member.name, indexes)
    prove @members.find_where(each => each.name == member.name) == number
    if member.group is some(group) { group.name_leads_back(inner) }
  }
}

proof fn Layout.found_entry_has_the_name(self, name: [u8]) {
  decreases name.size

  claim if @entry_named(name) is some(offset) {
    0 <= offset < @size and @spelled(offset) == tidied(name)
  }

  (text, rest) = name.cut('.')
  if @entry_named(name) is some(offset)
      and read_step(text) is some(step)
      and @members.find_where(member => member.name == step.name) is some(number) {
    member = @members[number]
    item = item_size(member.group)
    if member.group is some(group) and rest is some(inner_name) {
      group.found_entry_has_the_name(inner_name)
    }

    inner = offset - member.start - start_of(step.indexes, member.shape, item)
    offset_leads_back(step.indexes, member.shape, item, inner)
  }
}

// A name that one layout gives out finds just the entry that has the same name in another.
proof fn Layout.names_match(self, offset: Int, other: Layout) {
  require 0 <= offset < @size

  claim other.matches(other.entry_named(@spelled(offset)), @spelled(offset))

  name = @spelled(offset)

  // The name leads back to its own entry, so it's tidy already.
  @name_leads_back(offset)
  @found_entry_has_the_name(name)

  // So what it finds in the other layout has that very name.
  other.found_entry_has_the_name(name)

  // And any entry there that has the name is the one that's found.
  prove every each in 0..other.size {
    if other.spelled(each) == name { other.entry_named(name) == each }
  } by {
    other.name_leads_back(each)
  }
}

proof fn some_member_covers(members: [Member], count: Int, offset: Int) {
  require every i, member in members { member.start == end_of(members, i) }
  require 0 <= offset < end_of(members, count)
  decreases count

  claim any member in members { member.covers(offset) }

  if offset < members[count - 1].start { some_member_covers(members, count - 1, offset) }
}

proof fn indexes_lead_back(shape: [Int], item_size: Int, offset: Int) {
  require item_size >= 0, every length in shape { length >= 0 }
  require 0 <= offset < volume(shape, item_size)

  spec indexes = indexes_at(shape, item_size, offset)
  spec inner = offset_in_item(shape, item_size, offset)

  claim fit(indexes, shape) and every index in indexes { 0 <= index <= offset }
  claim 0 <= inner < item_size and start_of(indexes, shape, item_size) + inner == offset

  if not shape.is_empty() {
    stride = volume(shape[1..], item_size)
    indexes_lead_back(shape[1..], item_size, offset % stride)
  }
}

proof fn offset_leads_back(indexes: [Int], shape: [Int], item_size: Int, inner: Int) {
  require indexes.size == shape.size, fit(indexes, shape), 0 <= inner < item_size

  spec offset = start_of(indexes, shape, item_size) + inner

  claim 0 <= offset < volume(shape, item_size)
  claim indexes_at(shape, item_size, offset) == indexes
  claim offset_in_item(shape, item_size, offset) == inner

  if not shape.is_empty() {
    offset_leads_back(indexes[1..], shape[1..], item_size, inner)
  }
}

proof fn step_reads_back(name: Str, indexes: [Int]) {
  require is_valid_name(name), every index in indexes { 0 <= index <= Int.max_value() }

  spec text = spelled_step(name, indexes)

  claim not text.has('.')
  claim read_step(text) is some(step) and step.name == name and step.indexes == indexes

  if not indexes.is_empty() {
    list = signed_decimal(indexes[0]) + after(',', indexes[1..])
    indexes_read_back(indexes)
    prove text == name + ['['] + (list + [']'])
  }
}

proof fn indexes_read_back(indexes: [Int]) {
  require not indexes.is_empty(), every index in indexes { 0 <= index <= Int.max_value() }

  spec digits = signed_decimal(indexes[0])
  spec list = digits + after(',', indexes[1..])

  claim not list.has('.') and read_indexes(list.parts(',')) == indexes

  index_reads_back(indexes[0])
  if indexes.size > 1 { indexes_read_back(indexes[1..]) }
}

proof fn index_reads_back(index: Int) {
  require 0 <= index <= Int.max_value()

  spec digits = signed_decimal(index)

  claim not digits.has(',') and not digits.has('.') and digits.trim().parse_digits(10) == index

  number_reads_back(index, 0)
}
