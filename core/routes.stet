// Works out where a carry sends each entry of an earlier layout, with or without renames.

part of layout

// For each entry of an earlier layout, its offset in a later one, and the number of the rename that
// covers it.
internal data Routes { targets: List<Size?>, renamed_by: List<Size?> }
  where targets.size == renamed_by.size

fn Routes.is_renamed(self, offset: Int) -> Bool { @renamed_by[offset] is not none }

// For each entry, returns the offset that its name has in another layout, if that has such an
// entry.
internal fn Layout.offsets_in(self, other: Layout) -> List<Size?> {
  claim result.size == @size
  claim every offset, found in result { other.matches(found, @spelled(offset)) }

  List.filled_by(@size, offset => @offset_in(other, offset))
}

// Like offsets_in, for one entry. Matching its indexes is quicker than spelling and reading them.
fn Layout.offset_in(self, other: Layout, offset: Size) -> Size? {
  require offset < @size

  claim other.matches(result, @spelled(offset))

  number = @find_member(offset)
  member = @members[number]
  proof @namesake_is_counterpart(other, number, offset)
  namesake = other.members[try other.member_numbers.get(member.name)]
  member.whole().counterpart(offset, namesake.whole())
}

// Like offsets_in, but an entry that a rename covers is looked for under its new name.
internal fn Layout.routes_to(self, other: Layout, renames: [Rename]) -> Routes fails Problem {
  claim succeeds == @can_rename(other, renames)
  claim if fails problem { @faults_renames(problem, other, renames) }
  claim if succeeds {
    result.targets.size == @size and every offset in 0..@size {
      other.matches(result.targets[offset], new_name(@spelled(offset), renames))
        and result.renamed_by[offset]
          == renames.find_where(rename => rename.covers(@spelled(offset)))
    }
  }

  var targets = List<Size?>.filled(@size, none), renamed_by = List<Size?>.filled(@size, none)
  for number, rename in renames {
    invariant @can_rename(other, renames[..number])
    invariant every i in 0..@size {
      renamed_by[i] == renames[..number].find_where(each => each.covers(@spelled(i)))
    }

    invariant every i in 0..@size {
      if renamed_by[i] is not none { other.matches(targets[i], new_name(@spelled(i), renames)) }
    }

    earlier = @select(rename.from) else fail :unknown_earlier_name(rename.from)
    later = other.select(rename.to) else fail :unknown_new_name(rename.to)
    prove every i in 0..@size {
      rename.covers(@spelled(i)) == (earlier.start <= i < earlier.start + earlier.size)
    } by {
      @part_has_its_entries(rename.from, i)
    }

    proof @part_is_well_formed(rename.from)
    spec before = renamed_by
    for offset in earlier.start..earlier.start + earlier.size {
      invariant every i in 0..@size {
        if earlier.start <= i < offset {
          renamed_by[i] == number and before[i] is none
        } else {
          renamed_by[i] == before[i]
        }
      }

      if renamed_by[offset] is not none { fail :renamed_twice(@entry_name(offset)) }
      proof @counterpart_has_new_name(other, rename, offset)
      renamed_by[offset] = number
      targets[offset] = earlier.counterpart(offset, later)
    }
  }

  for offset in 0..@size {
    if renamed_by[offset] is none { targets[offset] = @offset_in(other, offset) }
  }

  Routes { targets, renamed_by }
}

// Renames can send several entries to one target. This returns the targets with none for each entry
// that's replaced there by another, which is the first of them that's renamed.
internal fn Routes.without_replaced(self) -> List<Size?> {
  claim result.size == @targets.size and every offset, target in @targets {
    result[offset] == if @is_replaced(offset) { none } else { target }
  }

  // No target is left without an entry.
  claim every target in @targets {
    if target is not none { result.has(target) }
  }

  // The renamed entries claim their targets first, and then the others get what's left.
  var taken = copy @targets, claimed = OffsetSet.new()
  for offset, target in @targets {
    invariant every own: Size {
      claimed.has(own) == any i in 0..offset { @is_renamed(i) and @targets[i] == own }
    }

    invariant every i in 0..taken.size {
      taken[i] == if i < offset and @is_renamed(i) and @is_replaced(i) { none } else { @targets[i] }
    }

    invariant every own: Size {
      if claimed.has(own) {
        any i in 0..offset { @is_renamed(i) and taken[i] == own }
      }
    }

    if @is_renamed(offset) and target is some(own) {
      if claimed.has(own) { taken[offset] = none } else { claimed.add(own) }
    }
  }

  for offset, target in @targets {
    if not @is_renamed(offset) and target is some(own) and claimed.has(own) { taken[offset] = none }
  }

  taken
}

// For one of this part's entries, returns the offset of the entry that has the same indexes and
// inner name in another part, if there is one.
fn Selection.counterpart(self, offset: Size, other: Selection) -> Size? {
  proved require @start <= offset < @start + @size, @is_array(), other.is_array()

  spec tail = tail_at(@shape, @group, offset - @start)
  spec item = item_size(@group)
  spec other_item = item_size(other.group)

  claim if offset_of_tail(other.shape, other.group, tail) is some(at) {
    result == other.start + at
  } else {
    result is none
  }

  if @shape.size != other.shape.size { return none }
  var rest = offset - @start, stride: Int = @size
  var start: Size = other.start, other_stride: Size = other.size
  for axis, length in @shape {
    invariant stride == volume(@shape[axis..], item) and 0 <= rest < stride
    invariant other_stride == volume(other.shape[axis..], other_item)
    invariant offset_in_item(@shape[axis..], item, rest)
      == offset_in_item(@shape, item, offset - @start)
    invariant fit(indexes_at(@shape[axis..], item, rest), other.shape[axis..])
      == fit(tail.indexes, other.shape)
    invariant start
        + start_of(indexes_at(@shape[axis..], item, rest), other.shape[axis..], other_item)
      == other.start + start_of(tail.indexes, other.shape, other_item)

    proof row_is_inside(0, length, volume(@shape[axis + 1..], item))
    stride /= length
    index = rest / stride
    if index >= other.shape[axis] { return none }
    proof row_is_inside(index, other.shape[axis], volume(other.shape[axis + 1..], other_item))
    rest %= stride
    other_stride /= other.shape[axis]
    start += index * other_stride
  }

  group = @group else return if other.group is none { start } else { none }
  start + try (try other.group).find_entry(group.entry_name(rest))
}
