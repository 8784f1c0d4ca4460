// Matches a layout's entries with those of another, in which some parts have new names.

part of layout

// The name of an entry or a part in an earlier layout, and its name in a later one.
pub data Rename { from: Text, to: Text }

// For each entry of an earlier layout, its offset in a later one, and whether a rename covers it.
internal data Routes { targets: List<Size?>, is_renamed: List<Bool> }

// Like offsets_in, but an entry that a rename covers is looked for under its new name.
internal fn Layout.routes_to(self, other: Layout, renames: [Rename]) -> Routes fails Problem {
  var targets = @offsets_in(other), is_renamed = List.filled(@size, false)
  for rename in renames {
    earlier = @select(rename.from) else fail :unknown_name(rename.from)
    later = other.select(rename.to) else fail :unknown_name(rename.to)
    for offset in earlier.start..earlier.start + earlier.size {
      if is_renamed[offset] { fail :renamed_twice(@entry_name(offset)) }
      is_renamed[offset] = true
      targets[offset] = earlier.counterpart(offset, later)
    }
  }

  Routes { targets, is_renamed }
}

// Renames can send several entries to one target. This returns the targets with none for each entry
// that's replaced there by another, which is the first of them that's renamed. `size` is the later
// layout's.
internal fn Routes.without_replaced(self, size: Size) -> List<Size?> {
  var first_renamed = List<Size?>.filled(size, none)
  for offset, target in reverse @targets {
    if @is_renamed[offset] and target is some(own) { first_renamed[own] = offset }
  }

  List.filled_by(@targets.size, offset => {
    own = try @targets[offset]
    if first_renamed[own] is some(first) and first != offset { none } else { own }
  })
}

// For one of this part's entries, returns the offset of the entry that has the same indexes and
// inner name in another part, if there is one.
fn Selection.counterpart(self, offset: Size, other: Selection) -> Size? {
  if @shape.size != other.shape.size { return none }
  var rest = offset - @start, stride: Int = @size
  var start: Size = other.start, other_stride: Size = other.size
  for axis, length in @shape {
    stride /= length
    index = rest / stride
    if index >= other.shape[axis] { return none }
    rest %= stride
    other_stride /= other.shape[axis]
    start += index * other_stride
  }

  group = @group else return if other.group is none { start } else { none }
  start + try (try other.group).find_entry(group.entry_name(rest))
}
