// Matches a layout's entries with those of another, in which some parts have new names.

part of layout

// The name of an entry or a part in an earlier layout, and its name in a later one.
pub data Rename { from: Text, to: Text }

// Like offsets_in, but an entry that a rename covers is looked for under its new name.
internal fn Layout.renamed_offsets_in(self, other: Layout, renames: [Rename]) -> List<Size?>
    fails Problem {
  var targets = @offsets_in(other), is_renamed = List.filled(@size, false)
  for rename in renames {
    earlier = @select(rename.from) else fail :unknown_name(rename.from)
    later = other.select(rename.to) else fail :unknown_name(rename.to)
    for offset in earlier.start..earlier.start + earlier.size {
      if is_renamed[offset] { fail :renamed_twice(@entry_name(offset)) }
      is_renamed[offset] = true
      targets[offset] = earlier.counterpart(offset, later)
    }
  }

  targets
}

// For one of this part's entries, returns the offset of the entry that has the same indexes and
// inner name in another part, if there is one.
fn Selection.counterpart(self, offset: Size, other: Selection) -> Size? {
  if @shape.size != other.shape.size { return none }
  var rest = offset - @start, stride: Int = @size
  var start: Size = other.start, other_stride: Size = other.size
  for axis, length in @shape {
    stride /= length
    index = rest / stride
    if index >= other.shape[axis] { return none }
    rest %= stride
    other_stride /= other.shape[axis]
    start += index * other_stride
  }

  group = @group else return if other.group is none { start } else { none }
  start + try (try other.group).find_entry(group.entry_name(rest))
}
