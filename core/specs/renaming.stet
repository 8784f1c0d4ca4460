// Says what name an entry has after some renames. It's only here for claims.

part of layout

// What follows a part's name in an entry's. In `g[1,2].x[0]`, `g[1]` is followed by the index 2 and
// the inner name `x[0]`.
spec data Tail { indexes: List<Int>, inner: List<u8>? }

spec fn Tail.is_made_of(self, indexes: [Int], inner: Str?) -> Bool {
  @indexes == indexes
    and if inner is some(name) { @inner is some(own) and own == name } else { @inner is none }
}

spec fn tail_after(entry_name: [u8], part_name: [u8]) -> Tail? {
  decreases part_name.size

  claim (result is not none) == is_under(entry_name, part_name)

  (entry_text, entry_rest) = entry_name.cut('.')
  (part_text, part_rest) = part_name.cut('.')
  entry = read_step(entry_text) else return none
  part = read_step(part_text) else return none
  if part.name != entry.name { return none }
  if part_rest is some(inner_part) {
    inner_entry = entry_rest else return none
    return if part.indexes == entry.indexes { tail_after(inner_entry, inner_part) } else { none }
  }

  if not part.indexes.is_prefix_of(entry.indexes) { return none }
  Tail { indexes: entry.indexes[part.indexes.size..], inner: entry_rest }
}

// The entry's name that's made of a part's name and a tail.
spec fn with_tail(part_name: [u8], tail: Tail) -> [u8] {
  decreases part_name.size

  (text, rest) = part_name.cut('.')
  step = read_step(text) else return []
  if rest is some(inner_part) {
    return spelled_step(step.name, step.indexes) + ['.'] + with_tail(inner_part, tail)
  }

  last = spelled_step(step.name, step.indexes + tail.indexes)
  inner = tail.inner else return last
  last + ['.'] + inner
}

pub spec fn Rename.covers(self, name: [u8]) -> Bool { is_under(name, @from) }

spec fn is_renamed(name: [u8], renames: [Rename]) -> Bool {
  any rename in renames { rename.covers(name) }
}

// The name with `to` in place of the `from` that it starts with.
pub spec fn Rename.applied_to(self, name: [u8]) -> [u8] {
  tail = tail_after(name, @from) else return name
  with_tail(@to, tail)
}

// An entry's name in the later layout.
pub spec fn new_name(name: [u8], renames: [Rename]) -> [u8] {
  number = renames.find_where(rename => rename.covers(name)) else return name
  renames[number].applied_to(name)
}

// Each name finds something, and no two renames cover the same entry.
pub spec fn Layout.can_rename(self, other: Layout, renames: [Rename]) -> Bool {
  (every rename in renames {
    @part_named(rename.from) is not none and other.part_named(rename.to) is not none
  }) and every offset in 0..@size { not is_covered_twice(@spelled(offset), renames) }
}

spec fn is_covered_twice(name: [u8], renames: [Rename]) -> Bool {
  any i in 0..renames.size {
    renames[i].covers(name) and any k in 0..i { renames[k].covers(name) }
  }
}

// The problem gives a rename's name and the layout that lacks it, which is the earlier one if both
// lack theirs, or an entry that two renames cover.
pub spec fn Layout.faults_renames(
  self,
  problem: Problem,
  other: Layout,
  renames: [Rename],
) -> Bool {
  match problem {
    :unknown_earlier_name(name) => @part_named(name) is none
      and any rename in renames { name == rename.from }
    :unknown_new_name(name) => other.part_named(name) is none
      and any rename in renames { name == rename.to and @part_named(rename.from) is not none }
    :renamed_twice(name) => is_covered_twice(name, renames)
      and any offset in 0..@size { name == @spelled(offset) }
    else => false
  }
}

// What the loss says of a name is true of this layout, which is the later one.
pub spec fn Layout.bears_out(self, loss: Loss, renames: [Rename]) -> Bool {
  if loss.cause is :removed {
    @matches(none, new_name(loss.entry.name, renames))
      and @is_removal(loss.removal, loss.entry.name, renames)
  } else {
    loss.removal is none
  }
}

// This is what's to be said of an earlier entry that has no place in this layout.
spec fn Layout.is_removal(self, removal: Removal?, name: [u8], renames: [Rename]) -> Bool {
  if is_renamed(name, renames) {
    removal is some(:no_counterpart(missing)) and missing == new_name(name, renames)
  } else if @part_named(name) is not none {
    removal is some(:not_one_entry)
  } else {
    removal is none
  }
}

// The tail of the entry at an offset in a part, which counts from the start of the part.
spec fn tail_at(shape: [Int], group: Layout?, offset: Int) -> Tail {
  indexes = indexes_at(shape, item_size(group), offset)
  inner = group else return Tail { indexes, inner: none }
  Tail { indexes, inner: inner.spelled(offset_in_item(shape, inner.size, offset)) }
}

// Where a part has the entry with a tail, counting from the start of the part.
spec fn offset_of_tail(shape: [Int], group: Layout?, tail: Tail) -> Int? {
  if tail.indexes.size != shape.size or not fit(tail.indexes, shape) { return none }
  start = start_of(tail.indexes, shape, item_size(group))
  inner_name = tail.inner else return if group is none { start } else { none }
  inner = group else return none
  offset = inner.entry_named(inner_name) else return none
  start + offset
}
