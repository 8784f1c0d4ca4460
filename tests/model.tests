// Compares the package with a plain model, which keeps each tie and bound as it was made and
// follows chains by searching.

import flatvec { BoundedEntry, Bounds, Declaration, Entry, Problem, Vector, matrix }
import ./helpers { refusal }
import ./samples { End, Level, is_within }

const side = 3
const entry_count = side * side

// The entries are those of a square matrix, whose rows serve as parts.
type Offset = Int where 0 <= it < entry_count
type Row = Int where 0 <= it < side

type Step =
  | tie(Offset, Offset)
  | tie_rows(Row, Row)
  | freeze(Offset, Level)
  | freeze_row(Row, [Level; side])
  | thaw(Offset)
  | thaw_row(Row)
  | bound(Offset, End, End)
  | bound_row(Row, End, End)
  | unbound(Offset)
  | unbound_row(Row)

data Model {
  ties: List<(Int, Int)> = [],
  frozen: List<Level?> = List.filled(entry_count, none),
  given_bounds: List<(Int, Bounds)> = [],
}

fn Model.chain(self, offset: Int) -> Set<Int> {
  var found = Set.of([offset])
  for _ in 0..entry_count {
    for (a, b) in @ties {
      if found.has(a) or found.has(b) { found.extend([a, b]) }
    }
  }

  found
}

fn Model.mark(edit self, offset: Int, level: Level?) {
  for other in @chain(offset) { @frozen[other] = level }
}

// The overlap of all the bounds that were given to the entry's chain.
fn Model.bounds(self, offset: Int) -> Bounds {
  var lower = -F64.infinity(), upper = F64.infinity()
  chain = @chain(offset)
  for (other, given) in @given_bounds {
    if chain.has(other) {
      lower = max(lower, given.lower)
      upper = min(upper, given.upper)
    }
  }

  Bounds { lower, upper }
}

fn allows(bounds: Bounds, level: Level) -> Bool {
  is_within(level.value(), bounds.lower, bounds.upper)
}

fn are_apart(a: Bounds, b: Bounds) -> Bool { max(a.lower, b.lower) > min(a.upper, b.upper) }

fn Model.tie(edit self, firsts: [Int], seconds: [Int]) fails Problem {
  before = copy self
  were_frozen = (firsts + seconds).filter(offset => @frozen[offset] is not none)
  for i, a in firsts {
    b = seconds[i]
    if @frozen[a] is some(x) and @frozen[b] is some(y) and x != y {
      fail :frozen_apart(entry(@source(a, were_frozen), x), entry(@source(b, were_frozen), y))
    }

    // The entries that may be named for an entry's bounds, with the bounds that they really have.
    suspects = [a, b].map(offset => {
      ([offset] + firsts + seconds)
        .filter(other => @chain(offset).has(other))
        .map(other => BoundedEntry { name: name(other), bounds: before.bounds(other) })
    })

    if are_apart(@bounds(a), @bounds(b)) {
      one = suspects[0].filter(suspect => are_apart(suspect.bounds, @bounds(b)))[0]
      other = suspects[1].filter(suspect => are_apart(suspect.bounds, one.bounds))[0]
      fail :bounded_apart(one, other)
    }

    for k, offset in [b, a] {
      level = @frozen[offset] else continue
      if suspects[k].first_where(suspect => not allows(suspect.bounds, level)) is some(bounded) {
        fail :frozen_outside(entry(@source(offset, were_frozen), level), bounded)
      }
    }

    @ties.push((a, b))
    @mark(a, @frozen[a] else @frozen[b])
  }
}

fn Model.bound(edit self, part_name: Str, offsets: [Int], lower: End, upper: End) fails Problem {
  if lower.value() > upper.value() { fail :bad_ends(part_name, lower.value(), upper.value()) }
  given = Bounds { lower: lower.value(), upper: upper.value() }
  for offset in offsets {
    if are_apart(@bounds(offset), given) {
      fail :no_overlap(BoundedEntry { name: name(offset), bounds: @bounds(offset) }, given)
    }

    if @frozen[offset] is some(held) and not allows(given, held) {
      fail :excludes_frozen(entry(offset, held), given)
    }
  }

  for offset in offsets { @given_bounds.push((offset, given)) }
}

fn Model.unbound(edit self, offset: Int) {
  chain = @chain(offset)
  @given_bounds.retain(((other, _)) => not chain.has(other))
}

fn Model.source(self, offset: Int, were_frozen: [Int]) -> Int {
  if were_frozen.has(offset) { return offset }
  were_frozen.filter(other => @chain(offset).has(other))[0]
}

fn Model.freeze(edit self, start: Int, levels: [Level]) fails Problem {
  for i, level in levels {
    if @frozen[start + i] is some(held) and held != level { fail :frozen(entry(start + i, held)) }
    if not allows(@bounds(start + i), level) {
      fail :out_of_bounds(entry(start + i, level), @bounds(start + i))
    }

    for k in 0..i {
      if @chain(start + k).has(start + i) and levels[k] != level {
        fail :tied(entry(start + k, levels[k]), entry(start + i, level))
      }
    }
  }

  for i, level in levels { @mark(start + i, level) }
}

fn Model.after(self, step: Step) -> Model fails Problem {
  var next = self
  match step {
    :tie(a, b) => next.tie([a], [b])
    :tie_rows(a, b) => next.tie(offsets_in(a), offsets_in(b))
    :freeze(offset, level) => next.freeze(offset, [level])
    :freeze_row(row, levels) => next.freeze(side * row, levels)
    :thaw(offset) => next.mark(offset, none)
    :thaw_row(row) => for i in 0..side { next.mark(side * row + i, none) }
    :bound(offset, lower, upper) => next.bound(name(offset), [offset], lower, upper)
    :bound_row(row, lower, upper) => next.bound("m[{row}]", offsets_in(row), lower, upper)
    :unbound(offset) => next.unbound(offset)
    :unbound_row(row) => for offset in offsets_in(row) { next.unbound(offset) }
  }

  next
}

fn offsets_in(row: Row) -> List<Int> { List.filled_by(side, i => side * row + i) }

fn name(offset: Int) -> Text { "m[{offset / side},{offset % side}]" }

fn entry(offset: Int, level: Level) -> Entry { Entry { name: name(offset), value: level.value() } }

fn apply(edit declared: Declaration, step: Step) fails Problem {
  match step {
    :tie(a, b) => declared.tie(name(a), name(b))
    :tie_rows(a, b) => declared.tie_parts("m[{a}]", "m[{b}]")
    :freeze(offset, level) => declared.freeze(name(offset), level.value())
    :freeze_row(row, levels) => declared.freeze_part("m[{row}]", levels.map(each => each.value()))
    :thaw(offset) => declared.thaw(name(offset))
    :thaw_row(row) => declared.thaw("m[{row}]")
    :bound(offset, lower, upper) => declared.bound(name(offset), lower.value(), upper.value())
    :bound_row(row, lower, upper) => declared.bound("m[{row}]", lower.value(), upper.value())
    :unbound(offset) => declared.unbound(name(offset))
    :unbound_row(row) => declared.unbound("m[{row}]")
  }
}

fn compare(declared: Declaration, model: Model) {
  leaders = List.filled_by(entry_count, offset => offset).filter(offset => {
    model.frozen[offset] is none and model.chain(offset).all(other => other >= offset)
  })

  var vector = Vector.new(declared)
  expect vector.free_names() == leaders.map(offset => name(offset))
  for position, offset in leaders { expect vector.free_name_at(position) == name(offset) }

  // With a power of two for each entry, a sum shows which ones went into it.
  gradient = List.filled_by(entry_count, offset => F64(1 << offset))
  expect vector.pack_gradient(gradient)
    == leaders.map(leader => F64(model.chain(leader).keys().sum(offset => 1 << offset)))

  for offset in 0..entry_count {
    actual = vector.bounds_of(name(offset))
    expect actual.lower.bits() == model.bounds(offset).lower.bits()
    expect actual.upper.bits() == model.bounds(offset).upper.bits()
  }

  expect vector.lower_ends() == leaders.map(offset => model.bounds(offset).lower)
  expect vector.upper_ends() == leaders.map(offset => model.bounds(offset).upper)

  free = leaders.map(
    offset => F64(100 + offset).clamp(model.bounds(offset).lower, model.bounds(offset).upper)
  )
  vector.unpack(free)
  expect vector.pack() == free
  for offset, value in vector.values() {
    position = leaders.find_where(leader => model.chain(leader).has(offset))
    expect vector.position_of(name(offset)) == position
    if position is some(at) { expect value == free[at] }
    if model.frozen[offset] is some(level) { expect value.bits() == level.value().bits() }
  }
}

test "any run of ties, freezes, thaws and bounds agrees with the model" (steps: List<Step>) {
  var declared = Declaration.new([matrix("m", side, side)]), model = Model {}
  for step in steps {
    // Refusals are compared as text, since `==` can't tell 0 from -0, or match a NaN.
    actual = refusal(() => apply(edit declared, step))
    expected = refusal(() => { model = model.after(step) })
    expect actual == expected
    compare(declared, model)
  }
}

test "an entry that a refusal calls frozen is frozen at that value" (steps: List<Step>) {
  var declared = Declaration.new([matrix("m", side, side)])
  for step in steps {
    apply(edit declared, step) catch problem {
      named: List<Entry> = match problem {
        :frozen(one) | :excludes_frozen(one, _) | :frozen_outside(one, _) => [one]
        :frozen_apart(one, other) => [one, other]
        else => []
      }

      vector = Vector.new(declared)
      for one in named {
        expect vector.position_of(one.name) is none
        expect vector.get(one.name).bits() == one.value.bits()
      }
    }
  }
}

// A long run of steps leaves little free, so these two start from a few bounds and ties.
fn declared_by(ends: [(End, End)?], steps: [Step]) -> (Declaration, Model) {
  var declared = Declaration.new([matrix("m", side, side)]), model = Model {}
  var all = List<Step>()
  for offset, pair in ends {
    if pair is some((lower, upper)) { all.push(:bound(offset, lower, upper)) }
  }

  for step in all + steps {
    apply(edit declared, step) catch _ { continue }
    model = model.after(step)
  }

  (declared, model)
}

test "rows whose bounds clash through their earlier pairs are refused as in the model" (
  ends: [(End, End)?; 6],
  frozen: (Offset, Level)?,
) {
  (a, b) = each((0, 1), (1, 0))
  var steps: List<Step> = [:tie(3, 5), :tie(each(3, 1), each(4, 2))]
  if frozen is some((offset, level)) { steps.push(:freeze(offset, level)) }
  (start, model) = declared_by(ends, steps)
  var declared = start
  expect refusal(() => apply(edit declared, :tie_rows(a, b)))
    == refusal(() => { _ = model.after(:tie_rows(a, b)) })
  compare(declared, model.after(:tie_rows(a, b)) catch _ { model })
}

test "a free vector unpacks just when it's within the solver's lists" (
  ends: [(End, End)?; entry_count],
  steps: [Step; 3],
  fill: Level,
  proposed: [End; entry_count],
) {
  (declared, model) = declared_by(ends, steps)
  var vector = Vector.new(declared, fill.value())
  for offset, value in vector.values() {
    expect is_within(value, model.bounds(offset).lower, model.bounds(offset).upper)
  }

  lower = vector.lower_ends()
  upper = vector.upper_ends()
  names = vector.free_names()
  free = proposed[..names.size].map(end => end.value())
  positions = List.filled_by(names.size, position => position)
  var refused: Text? = none
  vector.unpack(free) catch :out_of_bounds(entry, _) { refused = entry.name }
  expect refused
    == positions.find_where(p => not (lower[p] <= free[p] <= upper[p])).map(p => names[p])

  moved = vector.clamped(free)
  expect moved == positions.map(p => free[p].clamp(lower[p], upper[p]))
  vector.unpack(moved)
  expect vector.free_names_at_ends()
    == positions
      .filter(p => [lower[p], upper[p]].any(end => end.is_finite() and end == moved[p]))
      .map(p => names[p])
}
