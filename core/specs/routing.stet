// Says where a carry sends each entry. It's only here for claims.

part of layout

// There's a route for each of this layout's entries, into the other layout.
internal spec fn Layout.has_routes(
  self,
  routes: [Route],
  other: Layout,
  renames: [Rename],
) -> Bool {
  routes.size == @size
    and every offset, route in routes { other.is_route(route, @spelled(offset), renames) }
}

// The route's target is this layout's entry with the new name, if there is one, and what it says of
// the renames is true.
spec fn Layout.is_route(self, route: Route, name: [u8], renames: [Rename]) -> Bool {
  @matches(route.target(), new_name(name, renames)) and match route {
    :by_name(_) | :gone => not is_renamed(name, renames)
    :renamed(_) => is_renamed(name, renames)
    :no_counterpart(number) => number == renames.find_where(rename => rename.covers(name))
    :replaced(_) => true
  }
}

// Another entry has the same target, and is renamed. It comes first, or this one isn't renamed.
spec fn Layout.is_replaced(self, offset: Int, routes: [Route], renames: [Rename]) -> Bool {
  routes[offset].target() is some(target) and any other in 0..routes.size {
    routes[other].target() == target
      and is_renamed(@spelled(other), renames)
      and (other < offset or not is_renamed(@spelled(offset), renames))
  }
}

// Like is_replaced, for routes of which none is marked as replaced yet.
spec fn is_outranked(routes: [Route], offset: Int) -> Bool {
  any other in 0..routes.size {
    routes[other] is :renamed(target)
      and routes[offset].target() == target
      and (other < offset or routes[offset] is :by_name(_))
  }
}

// Some value is written to the target of each entry that's replaced.
internal spec fn has_replacements(routes: [Route]) -> Bool {
  every route in routes {
    if route is :replaced(target) {
      any other in routes { other.written_to() == target }
    }
  }
}
