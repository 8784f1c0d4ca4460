// Ties two parts pair by pair. All of this file serves only Declaration.tie_parts.
//
// One tie can cause a clash in a later one, and a tie can't be undone. So they're all made in a
// trial first, on an excerpt of the marks that has just the two parts' entries.

part of marks

// An entry, and a limit that it has before any of the pairs are tied.
pub data Source { entry: Size, limit: Limit }

// Two entries that the ties would join, and whose limits clash.
pub data Conflict { first: Source, second: Source }

// Ties each entry of one span to its counterpart in the other, or if any pair would clash, ties
// none.
pub fn Marks.tie_spans(edit self, one: Span, other: Span) fails Conflict {
  proved require one.size() == other.size()

  spec before = old self
  spec pairs = pairs_of(one, other)

  claim succeeds == before.can_tie(pairs)
  claim if fails conflict {
    @means_the_same(before) and before.stops_at(conflict, one, other)
  } else {
    @adds_ties(before, pairs) and every k in 0..pairs.count { @are_tied(pairs.a + k, pairs.b + k) }
  }

  claim @keeps_ties(before) and @keeps_frozen_values(before)

  // There's nothing to tie here, and both halves of the trial might not fit in 2^32 entries.
  if one == other {
    proof before.self_ties_change_nothing(pairs)
    return
  }

  @try_ties(one, other)
  for i in 0..one.size() {
    invariant @adds_ties(before, pairs.first(i))
    invariant every k in 0..i { @are_tied(pairs.a + k, pairs.b + k) }

    a = one.start + i
    b = other.start + i

    // The trial is exact, so the panic below can't be reached.
    prove not @are_frozen_apart(a, b) and not @are_bounded_apart(a, b)
    @tie(a, b) catch _ { panic("the trial found no clash") }
  }
}

// Runs the trial, and fails at the first pair that clashes.
fn Marks.try_ties(edit self, one: Span, other: Span) fails Conflict {
  proved require one.size() == other.size()

  spec before = old self
  spec pairs = pairs_of(one, other)

  claim @means_the_same(before)
  claim if fails conflict { before.stops_at(conflict, one, other) } else { before.can_tie(pairs) }

  count = one.size()
  entries = one.offsets() + other.offsets()
  var trial = @excerpt(entries)
  for i in 0..count {
    invariant trial.previews(before, pairs.first(i), entries) and before.can_tie(pairs.first(i))
    invariant trial.spreads(before, entries)
    invariant trial.narrows(before, entries)

    prove entries[i] == pairs.a + i and entries[count + i] == pairs.b + i
    trial.tie(i, count + i) catch clash {
      prove before.clashes_at(pairs, i)
      first = @find_source(edit trial, entries, i, clash.first, clash.second)
      second = @find_source(edit trial, entries, count + i, clash.second, first.limit)
      conflict = Conflict { first, second }
      prove before.blames(conflict, pairs, i)
      fail conflict
    }
  }
}

// Returns the marks of just some entries, which are numbered by their places in the list.
fn Marks.excerpt(edit self, entries: [Size]) -> Marks {
  claim @means_the_same(old self)
  claim every p, entry in entries { identical(result.frozen_at(p), @frozen_at(entry)) }
  claim every p, entry in entries { identical(result.bounds_at(p), @bounds_at(entry)) }
  claim every p, one in entries {
    every q, other in entries { result.are_tied(p, q) == @are_tied(one, other) }
  }

  spec before = self
  var excerpt = Marks.new(), first_places = Map<Size, Size>()
  for place, entry in entries {
    invariant @means_the_same(before)
    invariant every leader, first in first_places {
      first < place and before.leader(entries[first]) == leader
    }

    invariant every p in 0..place {
      first_places.get(before.leader(entries[p])) is some(first) and excerpt.leader(p) == first
    }

    invariant every p in 0..place {
      identical(excerpt.frozen_at(p), before.frozen_at(entries[p]))
    }

    invariant every p in 0..place {
      identical(excerpt.bounds_at(p), before.bounds_at(entries[p]))
    }

    invariant every p: Size {
      p < place
        or (excerpt.leader(p) == p and not excerpt.frozen.has(p) and not excerpt.bounds.has(p))
    }

    leader = @ties.find(entry)
    first = first_places.get_or_insert(leader, place)
    _ = excerpt.ties.union(first, place)
    if @frozen.get(leader) is some(value) { excerpt.frozen[first] = value }
    if @bounds.get(leader) is some(bounds) { excerpt.bounds[first] = bounds }
  }

  excerpt
}

// A place in the trial has a limit that clashes with another, but it may only have it through the
// ties that were tried there. This finds an entry in its chain whose own limit clashes too, which
// is that of the place itself if possible.
fn Marks.find_source(
  edit self,
  edit trial: Marks,
  entries: [Size],
  place: Size,
  limit: Limit,
  other: Limit,
) -> Source {
  proved require place < entries.size
    and trial.has_limit(place, limit)
    and limit.clashes_with(other)
  proved require trial.spreads(self, entries) and trial.narrows(self, entries)

  claim @means_the_same(old self) and trial.means_the_same(old trial)
  claim any p in 0..entries.size {
    entries[p] == result.entry and (old trial).are_tied(p, place)
  }

  claim (old self).has_limit(result.entry, result.limit) and result.limit.clashes_with(other)
  claim if limit is :frozen(_) {
    identical(result.limit, limit)
      and (result.entry == entries[place] or (old self).frozen_at(entries[place]) is none)
  } else {
    result.limit is :bounded(_)
  }

  if @as_source(entries[place], limit, other) is some(source) { return source }
  leader = trial.find_leader(place)
  for each, entry in entries {
    invariant @means_the_same(old self) and trial.means_the_same(old trial)
    invariant every q in 0..each {
      (old trial).leader(q) != leader
        or if limit is :frozen(_) {
          (old self).frozen_at(entries[q]) is none
        } else {
          other.fits((old self).bounds_at(entries[q]))
        }
    }

    if trial.find_leader(each) == leader and @as_source(entry, limit, other) is some(source) {
      return source
    }
  }

  // The search can't come up empty.
  prove false
  panic("a limit in the trial comes from an entry of its chain")
}

// Returns an entry of a chain with its own limit, if that accounts for the clash of the chain's
// `limit` with `other`. Any frozen entry does, since it has the chain's value. And each end of an
// overlap is an end of one entry's bounds, so one entry is enough to rule `other` out.
fn Marks.as_source(edit self, entry: Size, limit: Limit, other: Limit) -> Source? {
  match limit {
    :frozen(_) => Source { entry, limit: :frozen(try @find_frozen(entry)) }
    :bounded(_) => {
      bounds = @find_bounds(entry)
      if other.fits(bounds) { none } else { Source { entry, limit: :bounded(bounds) } }
    }
  }
}

fn Limit.fits(self, bounds: Bounds) -> Bool {
  match self {
    :frozen(value) => bounds.contains(value)
    :bounded(own) => bounds.meets(own)
  }
}
