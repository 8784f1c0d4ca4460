// Lemmas that compare the routes of two carries.

part of layout

pub proof fn Layout.routes_ignore_order(
  self,
  other: Layout,
  renames: [Rename],
  reordered: [Rename],
) {
  claim if is_permutation(renames, reordered) and @can_rename(other, renames) {
    @can_rename(other, reordered)
  }

  claim if is_permutation(renames, reordered)
      and @routes_to(other, renames) returns a
      and @routes_to(other, reordered) returns b {
    a.targets == b.targets and every i in 0..@size { a.is_renamed(i) == b.is_renamed(i) }
  }

  @new_names_ignore_order(other, renames, reordered)
  if is_permutation(renames, reordered)
      and @routes_to(other, renames) returns a
      and @routes_to(other, reordered) returns b {
    prove every i in 0..@size { a.targets[i] == b.targets[i] } by {
      other.match_is_unique(a.targets[i], b.targets[i], new_name(@spelled(i), renames))
    }
  }
}

proof fn Layout.new_names_ignore_order(
  self,
  other: Layout,
  renames: [Rename],
  reordered: [Rename],
) {
  claim if is_permutation(renames, reordered) and @can_rename(other, renames) {
    @can_rename(other, reordered) and every offset in 0..@size {
      name = @spelled(offset)
      new_name(name, renames) == new_name(name, reordered)
        and (any rename in renames { rename.covers(name) })
          == (any rename in reordered { rename.covers(name) })
    }
  }
}

// If some layout has just the new names, nothing is replaced, and each entry goes where its twin
// does.
pub proof fn Layout.routes_follow_twin(self, other: Layout, renames: [Rename], twin: Layout) {
  claim if twin.size == @size
      and (every i in 0..@size { twin.spelled(i) == new_name(@spelled(i), renames) })
      and @routes_to(other, renames) returns routes
      and routes.without_replaced() returns taken
      and twin.offsets_in(other) returns targets {
    taken == targets
  }

  if twin.size == @size
      and (every i in 0..@size { twin.spelled(i) == new_name(@spelled(i), renames) })
      and @routes_to(other, renames) returns routes
      and routes.without_replaced() returns taken
      and twin.offsets_in(other) returns targets {
    prove every i in 0..@size { twin.entry_named(twin.spelled(i)) == i } by {
      twin.name_leads_back(i)
    }

    prove every i in 0..@size { routes.targets[i] == targets[i] } by {
      other.match_is_unique(routes.targets[i], targets[i], twin.spelled(i))
    }

    prove every i in 0..@size {
      if routes.targets[i] is some(own) { twin.entry_named(other.spelled(own)) == i }
    }

    prove every i in 0..@size { taken[i] == targets[i] }
  }
}

proof fn Layout.match_is_unique(self, a: Int?, b: Int?, name: [u8]) {
  claim if @matches(a, name) and @matches(b, name) { a == b }
}
