// Lemmas that compare the routes of two carries.

part of layout

pub proof fn Layout.routes_ignore_order(
  self,
  other: Layout,
  renames: [Rename],
  reordered: [Rename],
) {
  claim if is_permutation(renames, reordered) and @can_rename(other, renames) {
    @can_rename(other, reordered)
  }

  claim if is_permutation(renames, reordered)
      and @routes_to(other, renames) returns a
      and @routes_to(other, reordered) returns b {
    every i in 0..@size {
      a[i].target() == b[i].target() and a[i].written_to() == b[i].written_to()
    }
  }

  @new_names_ignore_order(other, renames, reordered)
  if is_permutation(renames, reordered)
      and @routes_to(other, renames) returns a
      and @routes_to(other, reordered) returns b {
    prove every i in 0..@size { a[i].target() == b[i].target() } by {
      other.match_is_unique(a[i].target(), b[i].target(), new_name(@spelled(i), renames))
    }
  }
}

proof fn Layout.new_names_ignore_order(
  self,
  other: Layout,
  renames: [Rename],
  reordered: [Rename],
) {
  claim if is_permutation(renames, reordered) and @can_rename(other, renames) {
    @can_rename(other, reordered) and every offset in 0..@size {
      name = @spelled(offset)
      new_name(name, renames) == new_name(name, reordered)
        and is_renamed(name, renames) == is_renamed(name, reordered)
    }
  }
}

// If some layout has just the new names, nothing is replaced, and each entry goes where its twin
// does.
pub proof fn Layout.routes_follow_twin(self, other: Layout, renames: [Rename], twin: Layout) {
  claim if twin.size == @size
      and (every i in 0..@size { twin.spelled(i) == new_name(@spelled(i), renames) })
      and @routes_to(other, renames) returns routes
      and twin.routes_by_name(other) returns twin_routes {
    every i in 0..@size { routes[i].written_to() == twin_routes[i].written_to() }
  }

  if twin.size == @size
      and (every i in 0..@size { twin.spelled(i) == new_name(@spelled(i), renames) })
      and @routes_to(other, renames) returns routes
      and twin.routes_by_name(other) returns twin_routes {
    prove every i in 0..@size { twin.entry_named(twin.spelled(i)) == i } by {
      twin.name_leads_back(i)
    }

    prove every i in 0..@size { routes[i].target() == twin_routes[i].target() } by {
      other.match_is_unique(routes[i].target(), twin_routes[i].target(), twin.spelled(i))
    }

    prove every i in 0..@size {
      if routes[i].target() is some(own) { twin.entry_named(other.spelled(own)) == i }
    }
  }
}

proof fn Layout.match_is_unique(self, a: Int?, b: Int?, name: [u8]) {
  claim if @matches(a, name) and @matches(b, name) { a == b }
}
