// Keeps track of which offsets are tied, which are frozen and which are bounded.
//
// There are three ways to read an entry's frozen value or its bounds:
// - `find_frozen` and `find_bounds` take any entry, and are the usual ones to call. They edit the
//   marks, since finding a leader shortens the paths to it.
// - `frozen_under` and `bounds_under` only read, but have to be given the entry's leader.
// - `frozen_at` and `bounds_at` are only for claims.

part part_ties, specs/pairs

import graph { UnionFind }
import ./bounds { Bounds, unbounded }
import ./floats { is_same }
import ./layout { Span }
import ./writes { Access }

// The first of a set of tied entries is its leader. A frozen value and bounds are kept once, under
// the leader, so a set can't be partly frozen or partly bounded.
pub type Marks { ties: UnionFind, frozen: Map<Size, F64>, bounds: Map<Size, Bounds> }
  claim every leader, value in @frozen {
    if @bounds.get(leader) is some(bounds) { bounds.contains(value) }
  }

// What may keep an entry from sharing another's value.
pub type Limit = frozen(value: F64) | bounded(bounds: Bounds)

// The limits of two entries, which no one value can keep.
pub data Clash { first: Limit, second: Limit }

pub spec fn Marks.leader(self, entry: Int) -> Int { @ties.smallest_in_set(entry) }

pub spec fn Marks.are_tied(self, a: Int, b: Int) -> Bool { @leader(a) == @leader(b) }

pub spec fn Marks.frozen_at(self, entry: Int) -> F64? { @frozen.get(@leader(entry)) }

pub spec fn Marks.are_frozen_apart(self, a: Int, b: Int) -> Bool {
  @frozen_at(a) is some(x) and @frozen_at(b) is some(y) and not identical(x, y)
}

pub spec fn Marks.bounds_at(self, entry: Int) -> Bounds {
  @bounds.get(@leader(entry)) else unbounded
}

pub spec fn Marks.has_limit(self, entry: Int, limit: Limit) -> Bool {
  match limit {
    :frozen(value) => identical(@frozen_at(entry), some(value))
    :bounded(bounds) => identical(@bounds_at(entry), bounds)
  }
}

pub spec fn Limit.clashes_with(self, other: Limit) -> Bool {
  match (self, other) {
    (:frozen(x), :frozen(y)) => not identical(x, y)
    (:frozen(value), :bounded(bounds)) | (:bounded(bounds), :frozen(value)) =>
      not bounds.contains(value)
    (:bounded(x), :bounded(y)) => not x.meets(y)
  }
}

// Tying the two would leave an empty overlap, or a frozen value outside its bounds.
pub spec fn Marks.are_bounded_apart(self, a: Int, b: Int) -> Bool {
  not can_share(@bounds_at(a), @bounds_at(b), @frozen_at(a) else @frozen_at(b))
}

// The bounds overlap, and both have room for the frozen value if there is one.
pub spec fn can_share(one: Bounds, other: Bounds, frozen: F64?) -> Bool {
  one.meets(other) and if frozen is some(value) { one.contains(value) and other.contains(value) }
}

pub spec fn Marks.is_blank(self) -> Bool {
  every i: Size {
    @leader(i) == i and @frozen_at(i) is none and identical(@bounds_at(i), unbounded)
  }
}

// Everything that was tied to a is now tied to everything that was tied to b, is frozen if
// either was, and has the overlap of their bounds. Nothing else has changed.
pub spec fn Marks.adds_tie(self, before: Marks, a: Int, b: Int) -> Bool {
  (every i: Size {
    every j: Size {
      @are_tied(i, j)
        == (before.are_tied(i, j)
          or (before.is_tied_to_either(i, a, b) and before.is_tied_to_either(j, a, b)))
    }
  })
    and every i: Size {
      identical(
        @frozen_at(i),
        if before.is_tied_to_either(i, a, b) {
          before.frozen_at(a) else before.frozen_at(b)
        } else {
          before.frozen_at(i)
        },
      )
    }
    and every i: Size {
      identical(
        @bounds_at(i),
        if before.is_tied_to_either(i, a, b) {
          before.bounds_at(a).narrowed(before.bounds_at(b))
        } else {
          before.bounds_at(i)
        },
      )
    }
}

spec fn Marks.is_tied_to_either(self, entry: Int, a: Int, b: Int) -> Bool {
  @are_tied(entry, a) or @are_tied(entry, b)
}

// The entry and all that's tied to it are now frozen at the value, or are free if that's none.
// Nothing else has changed.
pub spec fn Marks.sets_frozen(self, before: Marks, entry: Int, value: F64?) -> Bool {
  @keeps_bounds(before) and every i: Size {
    @leader(i) == before.leader(i)
      and identical(
        @frozen_at(i),
        if before.are_tied(i, entry) { value } else { before.frozen_at(i) },
      )
  }
}

// The offsets `start..end` and all that's tied to them are now free. Nothing else has changed.
pub spec fn Marks.thaws_all(self, before: Marks, start: Int, end: Int) -> Bool {
  @keeps_bounds(before) and every i: Size {
    @leader(i) == before.leader(i)
      and identical(
        @frozen_at(i),
        if before.is_tied_into(i, start, end) { none } else { before.frozen_at(i) },
      )
  }
}

// The entries from start on are now frozen at these values, and so is all that's tied to them.
// Nothing else has changed.
pub spec fn Marks.freezes_all(self, before: Marks, start: Int, values: [F64]) -> Bool {
  @keeps_bounds(before)
    and (every k, value in values { identical(@frozen_at(start + k), some(value)) })
    and every i: Size {
      @leader(i) == before.leader(i)
        and (identical(@frozen_at(i), before.frozen_at(i))
          or before.is_tied_into(i, start, start + values.size))
    }
}

// The offsets `start..end` and all that's tied to them are now narrowed to the given bounds, or
// have no bounds if that's none. Nothing else has changed.
pub spec fn Marks.bounds_all(self, before: Marks, start: Int, end: Int, given: Bounds?) -> Bool {
  every i: Size {
    @leader(i) == before.leader(i)
      and identical(@frozen_at(i), before.frozen_at(i))
      and identical(
        @bounds_at(i),
        if not before.is_tied_into(i, start, end) {
          before.bounds_at(i)
        } else if given is some(bounds) {
          before.bounds_at(i).narrowed(bounds)
        } else {
          unbounded
        },
      )
  }
}

// The given bounds would leave the entry with an overlap, and with any frozen value inside it.
pub spec fn Marks.can_bound(self, entry: Int, given: Bounds) -> Bool {
  can_share(@bounds_at(entry), given, @frozen_at(entry))
}

// The values, given to the entries from start on, would be within their bounds, and would leave
// frozen entries as they are and tied entries equal.
pub spec fn Marks.can_freeze(self, start: Int, values: [F64]) -> Bool {
  every i, value in values {
    (if @frozen_at(start + i) is some(held) { identical(held, value) })
      and @bounds_at(start + i).contains(value)
      and every k in 0..i {
        if @are_tied(start + k, start + i) { identical(values[k], value) }
      }
  }
}

pub spec fn Marks.is_tied_into(self, entry: Int, start: Int, end: Int) -> Bool {
  any other in start..end { @are_tied(entry, other) }
}

// Entries that were tied still are.
pub spec fn Marks.keeps_ties(self, before: Marks) -> Bool {
  every i: Size {
    every j: Size {
      if before.are_tied(i, j) { @are_tied(i, j) }
    }
  }
}

// No entry has been thawed, and no frozen value has moved.
pub spec fn Marks.keeps_frozen_values(self, before: Marks) -> Bool {
  every i: Size {
    before.frozen_at(i) is none or identical(@frozen_at(i), before.frozen_at(i))
  }
}

pub spec fn Marks.keeps_bounds(self, before: Marks) -> Bool {
  every i: Size { identical(@bounds_at(i), before.bounds_at(i)) }
}

// Looking up a leader shortens the paths to it, so marks can mean the same and not be identical.
pub spec fn Marks.means_the_same(self, other: Marks) -> Bool {
  @keeps_bounds(other) and every i: Size {
    @leader(i) == other.leader(i) and identical(@frozen_at(i), other.frozen_at(i))
  }
}

pub fn Marks.new() -> Marks {
  claim result.is_blank()

  Marks { ties: UnionFind.new(), frozen: Map(), bounds: Map() }
}

pub fn Marks.tie(edit self, a: Size, b: Size) fails Clash {
  claim fails == ((old self).are_frozen_apart(a, b) or (old self).are_bounded_apart(a, b))
  claim if succeeds { @adds_tie(old self, a, b) } else { @means_the_same(old self) }
  claim @keeps_frozen_values(old self)
  claim if fails clash {
    @has_limit(a, clash.first)
      and @has_limit(b, clash.second)
      and clash.first.clashes_with(clash.second)
  }

  claim if fails clash and (old self).are_frozen_apart(a, b) {
    clash.first is :frozen(_) and clash.second is :frozen(_)
  }

  leader_a = @ties.find(a)
  leader_b = @ties.find(b)
  if @frozen.get(leader_a) is some(first) and @frozen.get(leader_b) is some(second) {
    if not is_same(first, second) {
      fail Clash { first: :frozen(first), second: :frozen(second) }
    }
  }

  if @has_bounds() { @share_bounds(leader_a, leader_b) }
  _ = @ties.union(a, b)
  if @frozen.swap_remove(max(leader_a, leader_b)) is some(value) {
    @frozen[min(leader_a, leader_b)] = value
  }
}

// Puts the overlap of two leaders' bounds under the one that will lead them both.
fn Marks.share_bounds(edit self, leader_a: Size, leader_b: Size) fails Clash {
  bounds_a = @bounds_under(leader_a)
  bounds_b = @bounds_under(leader_b)
  shared = bounds_a.overlap(bounds_b)
    else fail Clash { first: :bounded(bounds_a), second: :bounded(bounds_b) }
  if @frozen.get(leader_a) is some(value) and not bounds_b.contains(value) {
    fail Clash { first: :frozen(value), second: :bounded(bounds_b) }
  }

  if @frozen.get(leader_b) is some(value) and not bounds_a.contains(value) {
    fail Clash { first: :bounded(bounds_a), second: :frozen(value) }
  }

  if @bounds.swap_remove(max(leader_a, leader_b)) is not none {
    @bounds[min(leader_a, leader_b)] = shared
  }
}

pub fn Marks.freeze(edit self, entry: Size, value: F64) {
  proved require @bounds_at(entry).contains(value)

  claim @sets_frozen(old self, entry, value)

  leader = @ties.find(entry)
  @frozen[leader] = value
}

pub fn Marks.thaw(edit self, entry: Size) {
  claim @sets_frozen(old self, entry, none)

  leader = @ties.find(entry)
  _ = @frozen.swap_remove(leader)
}

pub fn Marks.narrow(edit self, entry: Size, bounds: Bounds) {
  proved require @can_bound(entry, bounds)

  claim @bounds_all(old self, entry, entry + 1, bounds)

  leader = @ties.find(entry)
  @bounds[leader] = @bounds_under(leader).overlap(bounds) else panic("the bounds meet")
}

pub fn Marks.unbound(edit self, entry: Size) {
  claim @bounds_all(old self, entry, entry + 1, none)

  leader = @ties.find(entry)
  _ = @bounds.swap_remove(leader)
}

pub fn Marks.find_leader(edit self, entry: Size) -> Size {
  claim result == @leader(entry) and @means_the_same(old self)

  @ties.find(entry)
}

pub fn Marks.find_frozen(edit self, entry: Size) -> F64? {
  claim identical(result, @frozen_at(entry)) and @means_the_same(old self)

  leader = @ties.find(entry)
  @frozen.get(leader)
}

pub fn Marks.find_bounds(edit self, entry: Size) -> Bounds {
  claim identical(result, @bounds_at(entry)) and @means_the_same(old self)

  if not @has_bounds() { return unbounded }
  leader = @ties.find(entry)
  @bounds_under(leader)
}

pub inline fn Marks.find_access(edit self, entry: Size) -> Access {
  claim @means_the_same(old self)
  claim match result {
    :frozen(value) => identical(@frozen_at(entry), some(value))
    :free(bounds, chain) =>
      @frozen_at(entry) is none and identical(bounds, @bounds_at(entry)) and chain == @leader(entry)
  }

  leader = @ties.find(entry)
  if @frozen_under(leader) is some(value) { return :frozen(value) }
  :free(if @has_bounds() { @bounds_under(leader) } else { unbounded }, chain: leader)
}

// Returns the leader of each entry below size.
pub fn Marks.leaders(self, size: Size) -> List<Size> {
  claim result.size == size
  claim every i in 0..size { result[i] == @leader(i) and result[i] <= i }
  claim every i in 0..size { result[result[i]] == result[i] }

  @ties.labels(size)
}

// The value at which a leader's set is frozen.
pub fn Marks.frozen_under(self, leader: Size) -> F64? { @frozen.get(leader) }

// The bounds of a leader's set.
pub fn Marks.bounds_under(self, leader: Size) -> Bounds { @bounds.get(leader) else unbounded }

pub fn Marks.has_bounds(self) -> Bool { not @bounds.is_empty() }
