import flatvec { Declaration, Entry, Vector, group, matrix, scalar, series }
import ./helpers { bits, refusal }

fn sample() -> Declaration {
  var declared = Declaration.new([
    series("position", 2),
    group("rates", [scalar("birth"), scalar("death")]),
    matrix("coupling", 2, 2),
  ])
  declared.freeze("position[0]", 9.0)
  declared.tie("coupling[1,0]", "coupling[0,1]")
  declared.tie("coupling[0,1]", "rates.death")
  declared
}

test "a solver sees no frozen entry, and only the first of a chain" {
  vector = Vector.new(sample())
  expect vector.free_size() == 5
  expect vector.free_names()
    == ["position[1]", "rates.birth", "rates.death", "coupling[0,0]", "coupling[1,1]"]
  expect vector.position_of("position[0]") is none
  expect vector.position_of("coupling[1,0]") == 2 and vector.free_name_at(2) == "rates.death"
  expect vector.free_name_at(each(-1, 5)) is none and vector.position_at(each(-1, 8)) is none
}

test "an offset outside the vector has no position" {
  vector = Vector.new(Declaration.new([series("x", 2)]))
  expect vector.position_at(each(-1, 2, Int.min_value(), Int.max_value())) is none
}

test "free entries start at the fill" {
  expect Vector.new(sample()).get_part("position") == [9.0, 0.0]
  expect Vector.new(sample(), fill: 0.5).get_part("position") == [9.0, 0.5]
}

test "unpacked values are read by name" {
  var vector = Vector.new(sample())
  vector.unpack([1.0, 2.0, 3.0, 4.0, 5.0])
  expect vector.values() == [9.0, 1.0, 2.0, 3.0, 4.0, 3.0, 3.0, 5.0]
  expect vector.get("rates.birth") == 2.0
  expect vector.get_part("coupling[1]") == [3.0, 5.0]
  expect vector.get("rates") fails :not_an_entry("rates")
}

test "unpacking and then packing keeps every bit" (patterns: [u64; 5]) {
  var vector = Vector.new(sample())
  free = patterns.map(pattern => F64.from_bits(pattern))
  vector.unpack(free)
  expect bits(vector.pack()) == bits(free)
}

test "a free vector of the wrong size is refused" {
  var vector = Vector.new(sample())
  expect vector.unpack(List.filled(each(0, 4, 6, 8), 1.0)) fails :wrong_size(5, _)
  expect vector.pack() == [0.0; 5]
}

test "freezing any entry of a chain freezes them all" {
  var declared = sample()
  declared.freeze(each("rates.death", "coupling[0,1]", "coupling[1,0]"), 7.0)
  var vector = Vector.new(declared)
  vector.unpack([1.0, 2.0, 4.0, 5.0])
  expect vector.values() == [9.0, 1.0, 2.0, 7.0, 4.0, 7.0, 7.0, 5.0]
}

test "a vector may have nothing free, or no entries at all" {
  var declared = Declaration.new([scalar("only")])
  declared.freeze("only", 3.0)
  var vector = Vector.new(declared)
  vector.unpack([])
  expect vector.pack().is_empty() and vector.values() == [3.0]
  expect Vector.new(Declaration.new([])).values().is_empty()
}

test "setting an entry sets those that are tied to it" {
  var vector = Vector.new(sample())
  vector.set("coupling[1,0]", 3.0)
  expect vector.values() == [9.0, 0.0, 0.0, 3.0, 0.0, 3.0, 3.0, 0.0]
  vector.set_part("rates", [1.0, 2.0])
  expect vector.pack() == [0.0, 1.0, 2.0, 0.0, 0.0]
  vector.set_values([9.0, 1.0, 2.0, 3.0, 4.0, 3.0, 3.0, 5.0])
  expect vector.pack() == [1.0, 2.0, 3.0, 4.0, 5.0]
}

test "a frozen entry can only be set to the value that it has" {
  var vector = Vector.new(sample())
  vector.set_part("position", [9.0, 1.0])
  expect vector.set("position[0]", 8.0) fails :frozen(Entry { name: "position[0]", .. })
  expect refusal(() => vector.set_part("position", [8.0, 2.0])) == "position[0] is frozen at 9"
  expect vector.get_part("position") == [9.0, 1.0]
}

test "a refused set names the frozen entry, wherever it is" {
  var declared = sample()
  declared.freeze("coupling[1,1]", 7.0)
  var vector = Vector.new(declared)
  expect refusal(() => vector.set_part("coupling[1]", [1.0, 2.0])) == "coupling[1,1] is frozen at 7"
}

test "tied entries can't be given different values" {
  var vector = Vector.new(sample())
  expect refusal(() => vector.set_part("coupling", [1.0, 2.0, 3.0, 4.0]))
    == "coupling[0,1] and coupling[1,0] are tied, so they can't be 2 and 3"
  expect vector.pack() == [0.0; 5]
}

test "a part needs a value for each of its entries" {
  var vector = Vector.new(sample())
  expect vector.set_part("rates", [1.0]) fails :wrong_size(2, 1)
  expect vector.set_part("rates", [1.0, 2.0, 3.0]) fails :wrong_size(2, 3)
  expect vector.set_values(vector.pack()) fails :wrong_size(8, 5)
}

test "only what was declared can be read or set" {
  var vector = Vector.new(sample())
  expect vector.get("q") fails :unknown_name("q")
  expect vector.get_part("q") fails :unknown_name("q")
  expect vector.position_of("q") fails :unknown_name("q")
  expect vector.position_of("rates") fails :not_an_entry("rates")
  expect vector.set("q", 1.0) fails :unknown_name("q")
  expect vector.set("rates", 1.0) fails :not_an_entry("rates")
  expect vector.set_part("q", []) fails :unknown_name("q")
}

test "a gradient is summed over ties, and left out for frozen entries" {
  vector = Vector.new(sample())
  gradient = [1.0, 2.0, 4.0, 8.0, 16.0, 32.0, 64.0, 128.0]
  expect vector.pack_gradient(gradient) == [2.0, 4.0, 104.0, 16.0, 128.0]
  expect vector.pack_gradient(gradient[..5]) fails :wrong_size(8, 5)
}

fn cost(vector: Vector, slopes: [F64]) -> F64 {
  var total = 0.0
  for offset, value in vector.values() { total += slopes[offset] * value }
  total
}

test "a packed gradient is what a step in each free value does to the cost" (eighths: [i32; 8]) {
  // These add up exactly, in any order.
  slopes = eighths.map(count => F64(count) / 8.0)
  start = Vector.new(sample())
  expect start.pack_gradient(slopes) == start.free_names().map(name => {
    var moved = copy start
    moved.set(name, 1.0)
    cost(moved, slopes) - cost(start, slopes)
  })
}

test "a frozen entry's derivative is left out, even if it isn't finite" {
  gradient = [each(F64.infinity(), 0.0 / 0.0)] + List.filled(7, 1.0)
  expect Vector.new(sample()).pack_gradient(gradient) == [1.0, 1.0, 3.0, 1.0, 1.0]
}

test "a long chain has one position, whichever end it's tied from" {
  size = 50_000
  is_backward = each(false, true)
  var declared = Declaration.new([series("x", size)])
  for step in 1..size {
    i = if is_backward { size - step } else { step }
    declared.tie("x[{i}]", "x[{i - 1}]")
  }

  expect Vector.new(declared).free_names() == ["x[0]"]
  declared.freeze("x[{size - 1}]", 2.0)
  expect Vector.new(declared).values().all(value => value == 2.0)
}
