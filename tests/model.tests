// Compares the package with a plain model, which keeps each tie as it was made and follows chains
// by searching.

import flatvec { Declaration, Vector, matrix }

const entry_count = 6

// The entries are those of a 3 by 2 matrix, whose rows serve as parts.
type Offset = Int where 0 <= it < entry_count
type Row = Int where 0 <= it < 3
type Level = Int where 1 <= it <= 3

type Step =
  | tie(Offset, Offset)
  | tie_rows(Row, Row)
  | freeze(Offset, Level)
  | freeze_row(Row, Level, Level)
  | thaw(Offset)
  | thaw_row(Row)

data Model { ties: List<(Int, Int)> = [], frozen: List<Int?> = List.filled(entry_count, none) }

fn Model.chain(self, offset: Int) -> Set<Int> {
  var found = Set.of([offset])
  for _ in 0..entry_count {
    for (a, b) in @ties {
      if found.has(a) or found.has(b) { found.extend([a, b]) }
    }
  }

  found
}

// Returns none if the step is refused.
fn Model.after(self, step: Step) -> Model? {
  var next = self
  match step {
    :tie(a, b) => {
      next.ties.push((a, b))
      if @frozen[a] is some(level) { return next.after(:freeze(a, level)) }
      if @frozen[b] is some(level) { return next.after(:freeze(b, level)) }
    }
    :freeze(offset, level) => for other in @chain(offset) {
      if @frozen[other] is some(held) and held != level { return none }
      next.frozen[other] = level
    }
    :thaw(offset) => for other in @chain(offset) { next.frozen[other] = none }
    :tie_rows(a, b) => return (try @after(:tie(2 * a, 2 * b))).after(:tie(2 * a + 1, 2 * b + 1))
    :freeze_row(row, x, y) =>
      return (try @after(:freeze(2 * row, x))).after(:freeze(2 * row + 1, y))
    :thaw_row(row) => return (try @after(:thaw(2 * row))).after(:thaw(2 * row + 1))
  }

  next
}

fn name(offset: Int) -> Text { "m[{offset / 2},{offset % 2}]" }

fn apply(edit declared: Declaration, step: Step) -> Bool {
  match step {
    :tie(a, b) => declared.tie(name(a), name(b))
    :tie_rows(a, b) => declared.tie_parts("m[{a}]", "m[{b}]")
    :freeze(offset, level) => declared.freeze(name(offset), F64(level))
    :freeze_row(row, x, y) => declared.freeze_part("m[{row}]", [F64(x), F64(y)])
    :thaw(offset) => declared.thaw(name(offset))
    :thaw_row(row) => declared.thaw("m[{row}]")
  } catch _ {
    return false
  }

  true
}

fn compare(declared: Declaration, model: Model) {
  leaders = List.filled_by(entry_count, offset => offset).filter(offset => {
    model.frozen[offset] is none and model.chain(offset).all(other => other >= offset)
  })

  var vector = Vector.new(declared)
  expect vector.free_names() == leaders.map(offset => name(offset))

  free = leaders.map(offset => F64(100 + offset))
  vector.unpack(free)
  expect vector.pack() == free
  for offset, value in vector.values() {
    position = leaders.find_where(leader => model.chain(leader).has(offset))
    expect vector.position_of(name(offset)) == position
    if position is some(at) { expect value == free[at] }
    if model.frozen[offset] is some(level) { expect value == F64(level) }
  }
}

test "any run of ties, freezes and thaws agrees with the model" (steps: List<Step>) {
  var declared = Declaration.new([matrix("m", 3, 2)]), model = Model {}
  for step in steps {
    next = model.after(step)
    expect apply(edit declared, step) == (next is not none)
    model = next else model
    compare(declared, model)
  }
}
