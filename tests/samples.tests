// Generated declarations, and a plain way to list their entries that does no sums with offsets.

import flatvec { Part, array, groups }

// A few values, among them those that `==` gets wrong.
pub type Level = one | two | zero | minus_zero | nan

pub table Level.value(self) -> F64 {
  :one        => 1.0
  :two        => 2.0
  :zero       => 0.0
  :minus_zero => -0.0
  :nan        => 0.0 / 0.0
}

// Ends of bounds, which fall on the levels and between them.
pub type End = minus_infinity | minus_zero | zero | one | one_and_a_half | two | infinity

pub table End.value(self) -> F64 {
  :minus_infinity => -F64.infinity()
  :minus_zero     => -0.0
  :zero           => 0.0
  :one            => 1.0
  :one_and_a_half => 1.5
  :two            => 2.0
  :infinity       => F64.infinity()
}

pub fn is_within(value: F64, lower: F64, upper: F64) -> Bool {
  if value.is_nan() { return lower == -F64.infinity() and upper == F64.infinity() }
  not (value < lower or value > upper)
}

// There are few names and lengths, so that two declarations often have entries in common.
pub type Label = a | b | ab
pub type Length = Int where 0 <= it <= 3
pub data Sample { label: Label, axes: [Length?; 3], inner: List<Sample>? }

// The groups nest as the samples do. So that there aren't too many entries to list, a part and the
// groups around it have no more than `spare_axes` between them.
pub fn parts_of(samples: [Sample], spare_axes: Int = 5) -> List<Part> {
  without_duplicates(samples.map(sample => {
    lengths = sample.axes.filter_map(axis => Int(try axis))
    shape = lengths.first_items(spare_axes)
    inner = sample.inner else return array(sample.label.name, shape)
    groups(sample.label.name, shape, parts_of(inner, spare_axes - shape.size))
  }))
}

fn without_duplicates(parts: [Part]) -> List<Part> {
  Map.of(parts, part => (part.name, part)).values()
}

// The name of every entry, in order.
pub fn names_of(parts: [Part]) -> List<Text> {
  var names = List<Text>()
  for part in parts {
    for indexes in index_lists(part.shape) {
      item = if indexes.is_empty() { part.name } else { "{part.name}[{indexes.join(",")}]" }
      if part.parts is some(inner) {
        for name in names_of(inner) { names.push("{item}.{name}") }
      } else {
        names.push(item)
      }
    }
  }

  names
}

fn index_lists(shape: [Int]) -> List<List<Text>> {
  var lists: List<List<Text>> = [[]]
  for length in shape {
    lists = lists.flat_map(list => List.filled_by(length, index => list + ["{index}"]))
  }

  lists
}
