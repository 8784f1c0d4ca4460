// Lets the user tie, freeze and bound entries by name.

part proofs/ties

import ./bounds { Bounds }
import ./layout { Layout, Part, are_acceptable }
import ./marks { Conflict, Limit, Marks, Pairs, pairs_of }
import ./problem { BoundedEntry, Entry, Problem, check_size }
import ./writes { Write }

// A vector's parts, and which of their entries are tied, frozen or bounded.
pub type Declaration { pub readonly layout: Layout, internal readonly marks: Marks }

// Declares the parts, with nothing tied, frozen or bounded.
pub fn Declaration.new(parts: [Part]) -> Declaration fails Problem {
  claim succeeds == are_acceptable(parts)
  claim if succeeds {
    result.layout.is_made_from(parts) and result.marks.is_blank()
  }

  Declaration { layout: Layout.new(parts), marks: Marks.new() }
}

// The entry of that name is frozen at that value.
spec fn Declaration.has_frozen(self, entry: Entry) -> Bool {
  any offset in 0..@layout.size { @is_frozen_entry(offset, entry) }
}

// The entry is frozen, and would be tied to the offset once the pairs were. If the offset is frozen
// already, it's the entry there.
spec fn Declaration.would_freeze(self, entry: Entry, offset: Int, pairs: Pairs) -> Bool {
  any source in 0..@layout.size {
    @is_frozen_entry(source, entry)
      and @marks.chain_after(pairs, source) == @marks.chain_after(pairs, offset)
      and (source == offset or @marks.frozen_at(offset) is none)
  }
}

spec fn Declaration.is_frozen_entry(self, offset: Int, entry: Entry) -> Bool {
  entry.name == @layout.spelled(offset) and identical(@marks.frozen_at(offset), some(entry.value))
}

// The entry of that name has those bounds.
spec fn Declaration.has_bounded(self, entry: BoundedEntry) -> Bool {
  any offset in 0..@layout.size { @is_bounded_entry(offset, entry) }
}

// The entry has those bounds, and would be tied to the offset once the pairs were.
spec fn Declaration.would_bound(self, entry: BoundedEntry, offset: Int, pairs: Pairs) -> Bool {
  any source in 0..@layout.size {
    @is_bounded_entry(source, entry)
      and @marks.chain_after(pairs, source) == @marks.chain_after(pairs, offset)
  }
}

spec fn Declaration.is_bounded_entry(self, offset: Int, entry: BoundedEntry) -> Bool {
  entry.name == @layout.spelled(offset) and identical(@marks.bounds_at(offset), entry.bounds)
}

// Makes two entries share a value, along with all that's already tied to either. If one is frozen,
// they all are, and they share the overlap of their bounds. It's refused if they're frozen at
// different values, their bounds don't overlap, or one is frozen outside the other's bounds.
pub fn Declaration.tie(edit self, first: Str, second: Str) fails Problem {
  spec before = old @marks

  claim identical(@layout, old @layout)
  claim if fails { @marks.means_the_same(before) }
  claim if @layout.offset_of(first) returns a and @layout.offset_of(second) returns b {
    if before.are_frozen_apart(a, b) {
      fails :frozen_apart(one, other)
        and one.name == first
        and other.name == second
        and identical(some(one.value), before.frozen_at(a))
        and identical(some(other.value), before.frozen_at(b))
    } else if before.are_bounded_apart(a, b) {
      fails problem and match problem {
        :bounded_apart(one, other) => one.name == first
          and other.name == second
          and identical(one.bounds, before.bounds_at(a))
          and identical(other.bounds, before.bounds_at(b))
          and not one.bounds.meets(other.bounds)
        :frozen_outside(one, other) => not other.bounds.contains(one.value)
          and ((one.name == first
              and other.name == second
              and identical(some(one.value), before.frozen_at(a))
              and identical(other.bounds, before.bounds_at(b)))
            or (one.name == second
              and other.name == first
              and identical(some(one.value), before.frozen_at(b))
              and identical(other.bounds, before.bounds_at(a))))
        else => false
      }
    } else {
      succeeds and @marks.adds_tie(before, a, b)
    }
  } else {
    fails
  }

  a = @layout.offset_of(first)
  b = @layout.offset_of(second)
  @marks.tie(a, b) catch clash { fail tie_refusal(first, clash.first, second, clash.second) }
}

fn tie_refusal(first: Str, first_limit: Limit, second: Str, second_limit: Limit) -> Problem {
  match (first_limit, second_limit) {
    (:frozen(a), :frozen(b)) =>
      :frozen_apart(Entry { name: first, value: a }, Entry { name: second, value: b })
    (:bounded(a), :bounded(b)) => :bounded_apart(
      BoundedEntry { name: first, bounds: a },
      BoundedEntry { name: second, bounds: b },
    )
    (:frozen(value), :bounded(bounds)) =>
      :frozen_outside(Entry { name: first, value }, BoundedEntry { name: second, bounds })
    (:bounded(bounds), :frozen(value)) =>
      :frozen_outside(Entry { name: second, value }, BoundedEntry { name: first, bounds })
  }
}

// Ties each entry of an array, a row or a group to its counterpart in another of the same shape. If
// that would join two entries whose frozen values or bounds clash, the refusal names those two, and
// no tie is made.
pub fn Declaration.tie_parts(edit self, first: Str, second: Str) fails Problem {
  spec before = old @marks

  claim identical(@layout, old @layout)
  claim if fails { @marks.means_the_same(before) }
  claim if @layout.have_same_shape(first, second) returns false { fails :different_shapes(_, _) }
  claim if @layout.have_same_shape(first, second) returns true
      and @layout.span_of(first) returns a
      and @layout.span_of(second) returns b {
    pairs = Pairs { a: a.start, b: b.start, count: a.size() }
    if before.can_tie(pairs) {
      succeeds and @marks.adds_ties(before, pairs)
    } else {
      fails problem and any k in 0..pairs.count {
        before.can_tie(pairs.first(k))
          and before.clashes_at(pairs, k)
          and (old self).explains_pair(problem, pairs, k)
      }
    }
  } else {
    fails
  }

  // However the pairs meet, each ends up tied, no tie is lost and no frozen value moves.
  claim if succeeds and @layout.span_of(first) returns a and @layout.span_of(second) returns b {
    every k in 0..a.size() { @marks.are_tied(a.start + k, b.start + k) }
  }

  claim @marks.keeps_ties(before) and @marks.keeps_frozen_values(before)

  // A refusal never sends the user to thaw an entry that isn't frozen.
  claim if fails :frozen_apart(one, other) {
    (old self).has_frozen(one)
      and (old self).has_frozen(other)
      and not identical(one.value, other.value)
  }

  // Nor does it give an entry bounds that it doesn't have.
  claim if fails :bounded_apart(one, other) {
    (old self).has_bounded(one) and (old self).has_bounded(other)
  }

  claim if fails :frozen_outside(one, other) {
    (old self).has_frozen(one) and (old self).has_bounded(other)
  }

  // Equal sizes aren't enough, since a 2 by 3 matrix would be tied to the wrong entries of a 3
  // by 2.
  if not @layout.have_same_shape(first, second) { fail :different_shapes(first, second) }

  one = @layout.span_of(first)
  other = @layout.span_of(second)
  spec declared = self
  @marks.tie_spans(one, other) catch conflict {
    name_a = @layout.entry_name(conflict.first.entry)
    name_b = @layout.entry_name(conflict.second.entry)
    problem = tie_refusal(name_a, conflict.first.limit, name_b, conflict.second.limit)
    proof declared.refusal_explains(problem, conflict, name_a, name_b, pairs_of(one, other))
    fail problem
  }
}

// The problem names two entries that pair k would join, with frozen values or bounds that clash.
spec fn Declaration.explains_pair(self, problem: Problem, pairs: Pairs, k: Int) -> Bool {
  earlier = pairs.first(k)
  a = pairs.a + k
  b = pairs.b + k
  if @marks.is_frozen_apart_at(pairs, k) {
    return problem is :frozen_apart(one, other)
      and @would_freeze(one, a, earlier)
      and @would_freeze(other, b, earlier)
      and identical(some(one.value), @marks.frozen_after(earlier, a))
      and identical(some(other.value), @marks.frozen_after(earlier, b))
  }

  match problem {
    :bounded_apart(one, other) => not one.bounds.meets(other.bounds)
      and @would_bound(one, a, earlier)
      and @would_bound(other, b, earlier)
    :frozen_outside(one, other) => not other.bounds.contains(one.value)
      and ((@would_freeze(one, a, earlier) and @would_bound(other, b, earlier))
        or (@would_freeze(one, b, earlier) and @would_bound(other, a, earlier)))
    else => false
  }
}

// Fixes an entry at a value, along with all that's tied to it. It's refused if the entry is already
// frozen at another value, which may have come through a tie that the caller has overlooked, or if
// the value is outside its bounds.
pub fn Declaration.freeze(edit self, name: Str, value: F64) fails Problem {
  spec before = old @marks

  claim identical(@layout, old @layout)
  claim if fails { @marks.means_the_same(before) }
  claim if @layout.offset_of(name) returns offset {
    if before.frozen_at(offset) is some(held) and not identical(held, value) {
      fails :frozen(entry) and entry.name == name and identical(entry.value, held)
    } else if not before.bounds_at(offset).contains(value) {
      fails :out_of_bounds(entry, bounds)
        and entry.name == name
        and identical(entry.value, value)
        and identical(bounds, before.bounds_at(offset))
    } else {
      succeeds and @marks.sets_frozen(before, offset, value)
    }
  } else {
    fails
  }

  offset = @layout.offset_of(name)
  @marks.find_access(offset).check(value, () => name)
  @marks.freeze(offset, value)
}

// Freezes each entry of an array, a row or a group at its own value. If any is refused, or tied
// entries are given different values, none is frozen.
pub fn Declaration.freeze_part(edit self, name: Str, values: [F64]) fails Problem {
  spec before = old @marks

  claim identical(@layout, old @layout)
  claim if fails { @marks.means_the_same(before) }
  claim if @layout.span_of(name) returns span {
    if values.size != span.size() {
      fails :wrong_size(_, _)
    } else if before.can_freeze(span.start, values) {
      succeeds and @marks.freezes_all(before, span.start, values)
    } else {
      fails problem and (old self).explains(problem, span.start, values)
    }
  } else {
    fails
  }

  claim @marks.keeps_frozen_values(before)

  span = @layout.span_of(name)
  check_size(values, span.size())

  var write = Write.new(@layout, span.start, values)
  for i in 0..values.size {
    invariant @marks.means_the_same(before) and before.can_freeze(span.start, values[..i])
    invariant every leader, index in write.first_values {
      index < i and before.leader(span.start + index) == leader
    }

    invariant every k in 0..i {
      before.frozen_at(span.start + k) is not none
        or (write.first_values.get(before.leader(span.start + k)) is some(index)
          and identical(values[index], values[k]))
    }

    write.check(i, @marks.find_access(span.start + i))
  }

  for i, value in values {
    invariant @marks.freezes_all(before, span.start, values[..i])
    invariant @marks.keeps_frozen_values(before)

    @marks.freeze(span.start + i, value)
  }
}

// The problem names a frozen entry that the values would change, one that they'd put out of bounds,
// or tied ones that they'd make differ.
spec fn Declaration.explains(self, problem: Problem, start: Int, values: [F64]) -> Bool {
  any i in 0..values.size {
    match problem {
      :frozen(entry) => @is_frozen_entry(start + i, entry) and not identical(entry.value, values[i])
      :out_of_bounds(entry, bounds) => @layout.describes(entry, start + i, values[i])
        and identical(bounds, @marks.bounds_at(start + i))
        and not bounds.contains(values[i])
      :tied(one, other) => any k in 0..i {
        @marks.are_tied(start + k, start + i)
          and @layout.describes(one, start + k, values[k])
          and @layout.describes(other, start + i, values[i])
          and not identical(values[k], values[i])
      }
      else => false
    }
  }
}

// Frees an entry or a whole part, along with all that's tied to it. The ties and bounds remain.
pub fn Declaration.thaw(edit self, name: Str) fails Problem {
  spec before = old @marks

  claim identical(@layout, old @layout)
  claim if fails { @marks.means_the_same(before) }
  claim if @layout.span_of(name) returns span {
    succeeds and @marks.thaws_all(before, span.start, span.end)
  } else {
    fails
  }

  span = @layout.span_of(name)
  for offset in span.start..span.end { @marks.thaw(offset) }
}

// Keeps an entry, or each entry of a part, between two ends, along with all that's tied to it. An
// entry that has bounds already is narrowed to the overlap. If any would be left with no overlap,
// or frozen outside its bounds, the refusal names the first, and none is bounded.
pub fn Declaration.bound(edit self, name: Str, lower: F64, upper: F64) fails Problem {
  spec before = old @marks

  claim identical(@layout, old @layout)
  claim if fails { @marks.means_the_same(before) }
  claim if @layout.span_of(name) returns span {
    if lower.is_nan() or upper.is_nan() or lower > upper {
      fails :bad_ends(_, _, _)
    } else {
      given = Bounds { lower, upper }
      if every offset in span.start..span.end { before.can_bound(offset, given) } {
        succeeds and @marks.bounds_all(before, span.start, span.end, given)
      } else {
        fails problem and any offset in span.start..span.end {
          (every earlier in span.start..offset { before.can_bound(earlier, given) })
            and (old self).explains_bound(problem, offset, given)
        }
      }
    }
  } else {
    fails
  }

  span = @layout.span_of(name)

  // A NaN fails this comparison too.
  if not (lower <= upper) { fail :bad_ends(name, lower, upper) }
  given = Bounds { lower, upper }

  for offset in span.start..span.end {
    invariant @marks.means_the_same(before)
    invariant every earlier in span.start..offset { before.can_bound(earlier, given) }

    bounds = @marks.find_bounds(offset)
    if not bounds.meets(given) {
      fail :no_overlap(BoundedEntry { name: @layout.entry_name(offset), bounds }, given)
    }

    if @marks.find_frozen(offset) is some(held) and not given.contains(held) {
      fail :excludes_frozen(@layout.entry(offset, held), given)
    }
  }

  for offset in span.start..span.end {
    invariant @marks.bounds_all(before, span.start, offset, given)

    @marks.narrow(offset, given)
  }
}

// The problem names the entry, with the bounds or the frozen value that the given bounds leave out.
spec fn Declaration.explains_bound(self, problem: Problem, offset: Int, given: Bounds) -> Bool {
  match problem {
    :no_overlap(entry, bounds) => identical(bounds, given)
      and @is_bounded_entry(offset, entry)
      and not entry.bounds.meets(given)
    :excludes_frozen(entry, bounds) => identical(bounds, given)
      and @is_frozen_entry(offset, entry)
      and not given.contains(entry.value)
    else => false
  }
}

// Removes the bounds of an entry or a whole part, and those of all that's tied to it.
pub fn Declaration.unbound(edit self, name: Str) fails Problem {
  spec before = old @marks

  claim identical(@layout, old @layout)
  claim if fails { @marks.means_the_same(before) }
  claim if @layout.span_of(name) returns span {
    succeeds and @marks.bounds_all(before, span.start, span.end, none)
  } else {
    fails
  }

  span = @layout.span_of(name)
  for offset in span.start..span.end { @marks.unbound(offset) }
}
