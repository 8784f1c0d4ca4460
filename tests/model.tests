// Compares the package with a plain model, which keeps each tie as it was made and follows chains
// by searching.

import flatvec { Declaration, Entry, Problem, Vector, matrix }
import ./samples { Level }

const side = 3
const entry_count = side * side

// The entries are those of a square matrix, whose rows serve as parts.
type Offset = Int where 0 <= it < entry_count
type Row = Int where 0 <= it < side

type Step =
  | tie(Offset, Offset)
  | tie_rows(Row, Row)
  | freeze(Offset, Level)
  | freeze_row(Row, [Level; side])
  | thaw(Offset)
  | thaw_row(Row)

data Model { ties: List<(Int, Int)> = [], frozen: List<Level?> = List.filled(entry_count, none) }

fn Model.chain(self, offset: Int) -> Set<Int> {
  var found = Set.of([offset])
  for _ in 0..entry_count {
    for (a, b) in @ties {
      if found.has(a) or found.has(b) { found.extend([a, b]) }
    }
  }

  found
}

fn Model.mark(edit self, offset: Int, level: Level?) {
  for other in @chain(offset) { @frozen[other] = level }
}

fn Model.tie(edit self, firsts: [Int], seconds: [Int]) fails Problem {
  were_frozen = (firsts + seconds).filter(offset => @frozen[offset] is not none)
  for i, a in firsts {
    b = seconds[i]
    if @frozen[a] is some(x) and @frozen[b] is some(y) and x != y {
      fail :frozen_apart(entry(@source(a, were_frozen), x), entry(@source(b, were_frozen), y))
    }

    @ties.push((a, b))
    @mark(a, @frozen[a] else @frozen[b])
  }
}

fn Model.source(self, offset: Int, were_frozen: [Int]) -> Int {
  if were_frozen.has(offset) { return offset }
  were_frozen.filter(other => @chain(offset).has(other))[0]
}

fn Model.freeze(edit self, start: Int, levels: [Level]) fails Problem {
  for i, level in levels {
    if @frozen[start + i] is some(held) and held != level { fail :frozen(entry(start + i, held)) }
    for k in 0..i {
      if @chain(start + k).has(start + i) and levels[k] != level {
        fail :tied(entry(start + k, levels[k]), entry(start + i, level))
      }
    }
  }

  for i, level in levels { @mark(start + i, level) }
}

fn Model.after(self, step: Step) -> Model fails Problem {
  var next = self
  match step {
    :tie(a, b) => next.tie([a], [b])
    :tie_rows(a, b) => next.tie(offsets_in(a), offsets_in(b))
    :freeze(offset, level) => next.freeze(offset, [level])
    :freeze_row(row, levels) => next.freeze(side * row, levels)
    :thaw(offset) => next.mark(offset, none)
    :thaw_row(row) => for i in 0..side { next.mark(side * row + i, none) }
  }

  next
}

fn offsets_in(row: Row) -> List<Int> { List.filled_by(side, i => side * row + i) }

fn name(offset: Int) -> Text { "m[{offset / side},{offset % side}]" }

fn entry(offset: Int, level: Level) -> Entry { Entry { name: name(offset), value: level.value() } }

fn apply(edit declared: Declaration, step: Step) fails Problem {
  match step {
    :tie(a, b) => declared.tie(name(a), name(b))
    :tie_rows(a, b) => declared.tie_parts("m[{a}]", "m[{b}]")
    :freeze(offset, level) => declared.freeze(name(offset), level.value())
    :freeze_row(row, levels) => declared.freeze_part("m[{row}]", levels.map(each => each.value()))
    :thaw(offset) => declared.thaw(name(offset))
    :thaw_row(row) => declared.thaw("m[{row}]")
  }
}

fn compare(declared: Declaration, model: Model) {
  leaders = List.filled_by(entry_count, offset => offset).filter(offset => {
    model.frozen[offset] is none and model.chain(offset).all(other => other >= offset)
  })

  var vector = Vector.new(declared)
  expect vector.free_names() == leaders.map(offset => name(offset))
  for position, offset in leaders { expect vector.free_name_at(position) == name(offset) }

  // With a power of two for each entry, a sum shows which ones went into it.
  gradient = List.filled_by(entry_count, offset => F64(1 << offset))
  expect vector.pack_gradient(gradient)
    == leaders.map(leader => F64(model.chain(leader).keys().sum(offset => 1 << offset)))

  free = leaders.map(offset => F64(100 + offset))
  vector.unpack(free)
  expect vector.pack() == free
  for offset, value in vector.values() {
    position = leaders.find_where(leader => model.chain(leader).has(offset))
    expect vector.position_of(name(offset)) == position
    if position is some(at) { expect value == free[at] }
    if model.frozen[offset] is some(level) { expect value.bits() == level.value().bits() }
  }
}

test "any run of ties, freezes and thaws agrees with the model" (steps: List<Step>) {
  var declared = Declaration.new([matrix("m", side, side)]), model = Model {}
  for step in steps {
    // Refusals are compared as text, since `==` can't tell 0 from -0, or match a NaN.
    var refusal = "", expected = ""
    apply(edit declared, step) catch problem { refusal = "{problem}" }
    model = model.after(step) catch problem {
      expected = "{problem}"
      model
    }

    expect refusal == expected
    compare(declared, model)
  }
}

test "an entry that a refusal calls frozen is frozen at that value" (steps: List<Step>) {
  var declared = Declaration.new([matrix("m", side, side)])
  for step in steps {
    apply(edit declared, step) catch problem {
      named: List<Entry> = match problem {
        :frozen(one) => [one]
        :frozen_apart(one, other) => [one, other]
        else => []
      }

      vector = Vector.new(declared)
      for one in named {
        expect vector.position_of(one.name) is none
        expect vector.get(one.name).bits() == one.value.bits()
      }
    }
  }
}
