// Lemmas about the sizes of arrays.

part of layout

proof fn empty_axis_empties(shape: [Int], item_size: Int) {
  claim if shape.has(0) { volume(shape, item_size) == 0 }

  if not shape.is_empty() { empty_axis_empties(shape[1..], item_size) }
}

proof fn volume_scales(shape: [Int], item_size: Int, factor: Int) {
  claim volume(shape, item_size * factor) == factor * volume(shape, item_size)

  if not shape.is_empty() { volume_scales(shape[1..], item_size, factor) }
}

proof fn row_is_inside(index: Int, length: Int, stride: Int) {
  require 0 <= index < length, 0 <= stride

  claim length * stride / length == stride
  claim 0 <= index * stride and index * stride + stride <= length * stride
}

proof fn axes_never_shrink(shape: [Int], item_size: Int) {
  claim if item_size >= 0 and (every length in shape { length > 0 }) {
    volume(shape, item_size) >= item_size
  }

  if not shape.is_empty() { axes_never_shrink(shape[1..], item_size) }
}

proof fn first_parts_are_smaller(parts: [Part], count: Int) {
  require 0 <= count <= parts.size
  decreases parts.size - count

  claim entry_count(parts[..count]) <= entry_count(parts)

  if count < parts.size { first_parts_are_smaller(parts, count + 1) }
}
