// Says what it means to tie two runs of entries pair by pair. It's only here for claims.

part of marks

// The ties of `a + k` to `b + k`, for each k below count, in that order.
pub spec data Pairs { a: Int, b: Int, count: Int }

pub spec fn Pairs.first(self, count: Int) -> Pairs { Pairs { a: @a, b: @b, count } }

pub spec fn pairs_of(one: Span, other: Span) -> Pairs {
  Pairs { a: one.start, b: other.start, count: one.size() }
}

// A number that two entries share just if they'd be tied once the pairs were.
pub spec fn Marks.chain_after(self, pairs: Pairs, entry: Int) -> Int {
  decreases pairs.count

  if pairs.count <= 0 { return @leader(entry) }
  last = pairs.count - 1
  earlier = pairs.first(last)
  own = @chain_after(earlier, entry)
  if own == @chain_after(earlier, pairs.b + last) {
    @chain_after(earlier, pairs.a + last)
  } else {
    own
  }
}

// The value at which an entry would be frozen once the pairs were tied.
pub spec fn Marks.frozen_after(self, pairs: Pairs, entry: Int) -> F64? {
  decreases pairs.count

  if pairs.count <= 0 { return @frozen_at(entry) }
  last = pairs.count - 1
  earlier = pairs.first(last)
  own = @chain_after(earlier, entry)
  if own == @chain_after(earlier, pairs.a + last) or own == @chain_after(earlier, pairs.b + last) {
    @frozen_after(earlier, pairs.a + last) else @frozen_after(earlier, pairs.b + last)
  } else {
    @frozen_after(earlier, entry)
  }
}

// The bounds that an entry would have once the pairs were tied.
pub spec fn Marks.bounds_after(self, pairs: Pairs, entry: Int) -> Bounds {
  decreases pairs.count

  if pairs.count <= 0 { return @bounds_at(entry) }
  last = pairs.count - 1
  earlier = pairs.first(last)
  own = @chain_after(earlier, entry)
  if own == @chain_after(earlier, pairs.a + last) or own == @chain_after(earlier, pairs.b + last) {
    @bounds_after(earlier, pairs.a + last).narrowed(@bounds_after(earlier, pairs.b + last))
  } else {
    @bounds_after(earlier, entry)
  }
}

// Once the pairs before it were tied, pair k would be frozen at different values, have no overlap
// or be frozen outside it.
pub spec fn Marks.clashes_at(self, pairs: Pairs, k: Int) -> Bool {
  earlier = pairs.first(k)
  @is_frozen_apart_at(pairs, k)
    or not can_share(
      @bounds_after(earlier, pairs.a + k),
      @bounds_after(earlier, pairs.b + k),
      @frozen_after(earlier, pairs.a + k) else @frozen_after(earlier, pairs.b + k),
    )
}

pub spec fn Marks.is_frozen_apart_at(self, pairs: Pairs, k: Int) -> Bool {
  @frozen_after(pairs.first(k), pairs.a + k) is some(x)
    and @frozen_after(pairs.first(k), pairs.b + k) is some(y)
    and not identical(x, y)
}

pub spec fn Marks.can_tie(self, pairs: Pairs) -> Bool {
  every k in 0..pairs.count { not @clashes_at(pairs, k) }
}

// The pairs have been tied, and nothing else has changed.
pub spec fn Marks.adds_ties(self, before: Marks, pairs: Pairs) -> Bool {
  (every i: Size {
    every j: Size {
      @are_tied(i, j) == (before.chain_after(pairs, i) == before.chain_after(pairs, j))
    }
  })
    and every i: Size { identical(@frozen_at(i), before.frozen_after(pairs, i)) }
    and every i: Size { identical(@bounds_at(i), before.bounds_after(pairs, i)) }
}

// The conflict is between entries of the two spans, and is to blame for the first pair that
// clashes.
pub spec fn Marks.stops_at(self, conflict: Conflict, one: Span, other: Span) -> Bool {
  pairs = pairs_of(one, other)
  conflict.first.entry < max(one.end, other.end)
    and conflict.second.entry < max(one.end, other.end)
    and any k in 0..pairs.count {
      @can_tie(pairs.first(k)) and @clashes_at(pairs, k) and @blames(conflict, pairs, k)
    }
}

// Pair k would join the two sources, and their limits clash. If it would be frozen at different
// values, they have those values, and otherwise at least one of the limits is bounds.
pub spec fn Marks.blames(self, conflict: Conflict, pairs: Pairs, k: Int) -> Bool {
  earlier = pairs.first(k)
  @is_source(conflict.first, pairs.a + k, earlier)
    and @is_source(conflict.second, pairs.b + k, earlier)
    and conflict.first.limit.clashes_with(conflict.second.limit)
    and if @is_frozen_apart_at(pairs, k) {
      conflict.first.limit is :frozen(x)
        and conflict.second.limit is :frozen(y)
        and identical(some(x), @frozen_after(earlier, pairs.a + k))
        and identical(some(y), @frozen_after(earlier, pairs.b + k))
    } else {
      conflict.first.limit is :bounded(_) or conflict.second.limit is :bounded(_)
    }
}

// The source has its limit, and would be tied to the entry once the pairs were. If both are frozen
// already, it's that very entry.
pub spec fn Marks.is_source(self, source: Source, entry: Int, pairs: Pairs) -> Bool {
  @has_limit(source.entry, source.limit)
    and @chain_after(pairs, source.entry) == @chain_after(pairs, entry)
    and (source.limit is :bounded(_) or source.entry == entry or @frozen_at(entry) is none)
}

// This is an excerpt of how the marks would be once the pairs were tied.
spec fn Marks.previews(self, marks: Marks, pairs: Pairs, entries: [Size]) -> Bool {
  (every p, one in entries {
    every q, other in entries {
      @are_tied(p, q) == (marks.chain_after(pairs, one) == marks.chain_after(pairs, other))
    }
  })
    and every p, entry in entries { identical(@frozen_at(p), marks.frozen_after(pairs, entry)) }
    and every p, entry in entries { identical(@bounds_at(p), marks.bounds_after(pairs, entry)) }
}

// This is an excerpt in which ties have spread the frozen values, and haven't changed or added any.
spec fn Marks.spreads(self, marks: Marks, entries: [Size]) -> Bool {
  every p, entry in entries {
    if marks.frozen_at(entry) is not none {
      identical(@frozen_at(p), marks.frozen_at(entry))
    } else {
      @frozen_at(p) is none
        or any q in 0..entries.size { @are_tied(p, q) and marks.frozen_at(entries[q]) is not none }
    }
  }
}

// This is an excerpt in which ties have only narrowed the bounds, and each end is that of an entry
// in the same chain.
spec fn Marks.narrows(self, marks: Marks, entries: [Size]) -> Bool {
  (every p in 0..entries.size {
    any q in 0..entries.size {
      @are_tied(p, q) and marks.bounds_at(entries[q]).lower == @bounds_at(p).lower
    }
  })
    and every p in 0..entries.size {
      any q in 0..entries.size {
        @are_tied(p, q) and marks.bounds_at(entries[q]).upper == @bounds_at(p).upper
      }
    }
}

proof fn Marks.self_ties_change_nothing(self, pairs: Pairs) {
  require pairs.a == pairs.b, 0 <= pairs.a, pairs.a + pairs.count <= 1 << 56
  decreases pairs.count

  claim @adds_ties(self, pairs) and @can_tie(pairs)

  if pairs.count > 0 { @self_ties_change_nothing(pairs.first(pairs.count - 1)) }
}
