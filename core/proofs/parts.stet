// Lemmas about the entries that a part's name covers.

part of layout

proof fn Layout.part_has_its_entries(self, name: [u8], offset: Int) {
  require 0 <= offset < @size
  decreases name.size

  claim if @part_named(name) is some(place) {
    (place.start <= offset < place.end()) == is_under(@spelled(offset), name)
  }

  some_member_covers(@members, @members.size, offset)
  (text, rest) = name.cut('.')
  if @part_named(name) is some(place)
      and read_step(text) is some(step)
      and @members.find_where(member => member.name == step.name) is some(named)
      and @member_at(offset) is some(number) {
    member = @members[number]
    item = item_size(member.group)
    indexes = indexes_at(member.shape, item, offset - member.start)
    inner = offset_in_item(member.shape, item, offset - member.start)
    indexes_lead_back(member.shape, item, offset - member.start)
    step_reads_back(member.name, indexes)

    @part_is_inside(name)
    if named == number {
      rows_have_their_items(step.indexes, member.shape, item, offset - member.start)
      if member.group is some(group) and rest is some(inner_name) {
        group.part_is_inside(inner_name)
        group.part_has_its_entries(inner_name, inner)
      }
    }
  }
}

proof fn Layout.part_is_inside(self, name: [u8]) {
  decreases name.size

  claim if @part_named(name) is some(place) {
    0 <= place.start
      and place.end() <= @size
      and read_step(name.cut('.').0) is some(step)
      and @members.find_where(member => member.name == step.name) is some(number)
      and @members[number].start <= place.start
      and place.end() <= @members[number].start + @members[number].size
  }

  (text, rest) = name.cut('.')
  if @part_named(name) is not none
      and read_step(text) is some(step)
      and @members.find_where(member => member.name == step.name) is some(number) {
    member = @members[number]
    rows_are_inside(step.indexes, member.shape, item_size(member.group))
    if member.group is some(group) and rest is some(inner_name) { group.part_is_inside(inner_name) }
  }
}

proof fn rows_are_inside(indexes: [Int], shape: [Int], item_size: Int) {
  require item_size >= 0, every length in shape { length >= 0 }
  require indexes.size <= shape.size, fit(indexes, shape)

  spec start = start_of(indexes, shape, item_size)

  claim 0 <= start and start + volume(shape[indexes.size..], item_size) <= volume(shape, item_size)

  if not indexes.is_empty() { rows_are_inside(indexes[1..], shape[1..], item_size) }
}

proof fn rows_have_their_items(indexes: [Int], shape: [Int], item_size: Int, offset: Int) {
  require item_size >= 0, every length in shape { length >= 0 }
  require indexes.size <= shape.size, fit(indexes, shape), 0 <= offset < volume(shape, item_size)

  spec start = start_of(indexes, shape, item_size)

  claim (start <= offset < start + volume(shape[indexes.size..], item_size))
    == indexes.is_prefix_of(indexes_at(shape, item_size, offset))

  if not indexes.is_empty() {
    stride = volume(shape[1..], item_size)
    rows_are_inside(indexes[1..], shape[1..], item_size)
    rows_have_their_items(indexes[1..], shape[1..], item_size, offset % stride)
  }
}

proof fn alike_means_one_size(first: Layout?, second: Layout?) {
  claim if are_alike(first, second) { item_size(first) == item_size(second) }

  if are_alike(first, second) and first is some(a) and second is some(b) {
    prove every i, member in a.members { member.size == b.members[i].size } by {
      alike_means_one_size(member.group, b.members[i].group)
    }

    same_sizes_same_ends(a.members, b.members, a.members.size)
  }
}

proof fn same_sizes_same_ends(a: [Member], b: [Member], count: Int) {
  require a.size == b.size, 0 <= count <= a.size
  require every i in 0..a.size {
    a[i].size == b[i].size and a[i].start == end_of(a, i) and b[i].start == end_of(b, i)
  }

  decreases count

  claim every i in 0..=count { end_of(a, i) == end_of(b, i) }

  if count > 0 { same_sizes_same_ends(a, b, count - 1) }
}
