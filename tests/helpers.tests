// Short ways to make vectors and to compare what calls return.

import flatvec { Declaration, Loss, Part, Problem, Vector, scalar }

pub const peak_parts: List<Part> = [scalar("center"), scalar("width"), scalar("height")]
pub const center_and_width: List<Part> = peak_parts[..2]

// The words that a call is refused with.
pub fn refusal(call: fn() fails Problem) -> Text {
  call() catch problem { return "{problem}" }
  "not refused"
}

// A vector whose values are 1, 2, 3 and so on.
pub fn counting(parts: [Part]) -> Vector {
  var vector = Vector.new(Declaration.new(parts))
  vector.unpack(List.filled_by(vector.free_size(), i => F64(i + 1)))
  vector
}

pub fn holding(parts: [Part], values: [F64]) -> Vector {
  var vector = Vector.new(Declaration.new(parts))
  vector.unpack(values)
  vector
}

// Unlike the values, their bits tell 0 from -0, and match a NaN.
pub fn bits(values: [F64]) -> List<u64> { values.map(value => value.bits()) }

pub fn texts(losses: [Loss]) -> List<Text> { losses.map(loss => "{loss}") }
