// Lemmas that show that an entry's counterpart in another part has the name that a rename gives it.

part of layout

proof fn Layout.counterpart_has_new_name(self, other: Layout, rename: Rename, offset: Int) {
  require @part_named(rename.from) is some(earlier) and earlier.start <= offset < earlier.end()
  require other.part_named(rename.to) is not none

  claim if @part_named(rename.from) is some(earlier)
      and other.part_named(rename.to) is some(later) {
    tail = tail_at(earlier.shape, earlier.group, offset - earlier.start)
    other.matches(
      if offset_of_tail(later.shape, later.group, tail) is some(at) {
        later.start + at
      } else {
        none
      },
      rename.applied_to(@spelled(offset)),
    )
  }

  if @part_named(rename.from) is some(earlier) and other.part_named(rename.to) is some(later) {
    tail = tail_at(earlier.shape, earlier.group, offset - earlier.start)
    @part_is_well_formed(rename.from)
    @entry_has_its_tail(rename.from, offset)
    indexes_lead_back(earlier.shape, item_size(earlier.group), offset - earlier.start)
    @part_is_inside(rename.from)
    if earlier.group is some(group) {
      inner = offset_in_item(earlier.shape, group.size, offset - earlier.start)
      group.name_leads_back(inner)
      group.found_entry_has_the_name(group.spelled(inner))
    }

    other.tail_finds_its_entry(rename.to, tail)
  }
}

// An entry keeps its name just if it has a counterpart in the member that has its member's name.
proof fn Layout.namesake_is_counterpart(self, other: Layout, number: Int, offset: Int) {
  require 0 <= offset < @size, @member_at(offset) == number

  spec member = @members[number]
  spec tail = tail_at(member.shape, member.group, offset - member.start)

  claim other.matches(
    if other.member_numbers.get(member.name) is some(own)
        and offset_of_tail(other.members[own].shape, other.members[own].group, tail) is some(at) {
      other.members[own].start + at
    } else {
      none
    },
    @spelled(offset),
  )

  @names_match(offset, other)
  indexes_lead_back(member.shape, item_size(member.group), offset - member.start)
  step_reads_back(member.name, tail.indexes)
}

// Looking a tail up in a part finds just the entry whose name is the part's with that tail.
proof fn Layout.tail_finds_its_entry(self, name: [u8], tail: Tail) {
  require @part_named(name) is not none
  require every index in tail.indexes { 0 <= index <= Int.max_value() }
  require if tail.inner is some(inner) { tidied(inner) == inner }

  claim if @part_named(name) is some(place) {
    @matches(
      if offset_of_tail(place.shape, place.group, tail) is some(at) {
        place.start + at
      } else {
        none
      },
      with_tail(name, tail),
    )
  }

  if @part_named(name) is some(place) {
    @part_is_well_formed(name)
    @tail_reads_back(name, tail)
    if offset_of_tail(place.shape, place.group, tail) is some(at) {
      found_entry_has_the_tail(place.shape, place.group, tail)
      @entry_has_its_tail(name, place.start + at)
    }

    prove every offset in 0..@size {
      if @spelled(offset) == with_tail(name, tail) {
        offset_of_tail(place.shape, place.group, tail) == offset - place.start
      }
    } by {
      @part_has_its_entries(name, offset)
      @entry_has_its_tail(name, offset)
      tail_leads_back(place.shape, place.group, offset - place.start)
    }
  }
}

proof fn tail_leads_back(shape: [Int], group: Layout?, offset: Int) {
  require every length in shape { length >= 0 }

  claim if 0 <= offset < volume(shape, item_size(group)) {
    offset_of_tail(shape, group, tail_at(shape, group, offset)) == offset
  }

  if 0 <= offset < volume(shape, item_size(group)) {
    indexes_lead_back(shape, item_size(group), offset)
    if group is some(inner) {
      inner.name_leads_back(offset_in_item(shape, inner.size, offset))
    }
  }
}

proof fn found_entry_has_the_tail(shape: [Int], group: Layout?, tail: Tail) {
  require if tail.inner is some(inner) { tidied(inner) == inner }

  claim if offset_of_tail(shape, group, tail) is some(offset) {
    0 <= offset < volume(shape, item_size(group)) and tail_at(shape, group, offset) == tail
  }

  if offset_of_tail(shape, group, tail) is some(offset) {
    if group is some(inner) and tail.inner is some(name) { inner.found_entry_has_the_name(name) }
    item = item_size(group)
    offset_leads_back(tail.indexes, shape, item, offset - start_of(tail.indexes, shape, item))
  }
}

proof fn Layout.part_is_well_formed(self, name: [u8]) {
  decreases name.size

  claim if @part_named(name) is some(place) {
    every length in place.shape { length >= 0 }
  }

  (text, rest) = name.cut('.')
  if read_step(text) is some(step)
      and @members.find_where(member => member.name == step.name) is some(number)
      and @members[number].group is some(group)
      and rest is some(inner_name) {
    group.part_is_well_formed(inner_name)
  }
}

// An entry's name is its part's followed by its tail, and can be taken apart again.
proof fn Layout.entry_has_its_tail(self, name: [u8], offset: Int) {
  claim if @part_named(name) is some(place) and place.start <= offset < place.end() {
    tail = tail_at(place.shape, place.group, offset - place.start)
    @spelled(offset) == with_tail(name, tail) and tail_after(@spelled(offset), name) == tail
  }

  if @part_named(name) is some(place) and place.start <= offset < place.end() {
    @part_is_well_formed(name)
    @part_is_inside(name)
    @name_ends_with_tail(name, offset)
    indexes_lead_back(place.shape, item_size(place.group), offset - place.start)
    @tail_reads_back(name, tail_at(place.shape, place.group, offset - place.start))
  }
}

proof fn Layout.name_ends_with_tail(self, name: [u8], offset: Int) {
  decreases name.size

  claim if @part_named(name) is some(place) and place.start <= offset < place.end() {
    @spelled(offset) == with_tail(name, tail_at(place.shape, place.group, offset - place.start))
  }

  (text, rest) = name.cut('.')
  if @part_named(name) is some(place)
      and place.start <= offset < place.end()
      and read_step(text) is some(step)
      and @members.find_where(member => member.name == step.name) is some(number) {
    member = @members[number]
    item = item_size(member.group)
    inner = offset - member.start - start_of(step.indexes, member.shape, item)
    if member.group is some(group) and rest is some(inner_name) {
      group.part_is_inside(inner_name)
      group.name_ends_with_tail(inner_name, inner)
      offset_leads_back(step.indexes, member.shape, item, inner)
    } else {
      row_keeps_its_indexes(step.indexes, member.shape, item, inner)
    }
  }
}

proof fn row_keeps_its_indexes(indexes: [Int], shape: [Int], item_size: Int, inner: Int) {
  require item_size >= 0, every length in shape { length >= 0 }
  require indexes.size <= shape.size, fit(indexes, shape)
  require 0 <= inner < volume(shape[indexes.size..], item_size)

  spec offset = start_of(indexes, shape, item_size) + inner
  spec row = shape[indexes.size..]

  claim indexes_at(shape, item_size, offset) == indexes + indexes_at(row, item_size, inner)
  claim offset_in_item(shape, item_size, offset) == offset_in_item(row, item_size, inner)

  if not indexes.is_empty() {
    rows_are_inside(indexes[1..], shape[1..], item_size)
    row_keeps_its_indexes(indexes[1..], shape[1..], item_size, inner)
  }
}

proof fn Layout.tail_reads_back(self, name: [u8], tail: Tail) {
  require @part_named(name) is not none
  require every index in tail.indexes { 0 <= index <= Int.max_value() }
  decreases name.size

  claim tail_after(with_tail(name, tail), name) == tail

  (text, rest) = name.cut('.')
  if read_step(text) is some(step)
      and @members.find_where(member => member.name == step.name) is some(number) {
    member = @members[number]
    fitting_indexes_are_small(step.indexes, member.shape)
    if member.group is some(group) and rest is some(inner_name) {
      step_reads_back(member.name, step.indexes)
      group.tail_reads_back(inner_name, tail)
    } else {
      step_reads_back(member.name, step.indexes + tail.indexes)
    }
  }
}

proof fn fitting_indexes_are_small(indexes: [Int], shape: [Int]) {
  require fit(indexes, shape), every length in shape { length <= Int.max_value() }

  claim every index in indexes { 0 <= index <= Int.max_value() }

  if not indexes.is_empty() { fitting_indexes_are_small(indexes[1..], shape[1..]) }
}
