// Says what a carry moves and what it reports. It's only here for claims.

part of vector

// Some entry has this name and this value.
spec fn Vector.has_entry(self, name: [u8], value: F64) -> Bool {
  any offset in 0..@layout.size { @layout.spelled(offset) == name and @keeps(offset, value) }
}

// There's a loss for each earlier entry that isn't kept, in their order.
spec fn Vector.reports(self, losses: [Loss], earlier: Vector, routes: [Route]) -> Bool {
  lost = range_list(0, routes.size).filter(i => not @keeps(routes[i].target(), earlier.value(i)))
  losses.size == lost.size and every k, i in lost {
    losses[k].entry.name == earlier.layout.spelled(i)
      and identical(losses[k].entry.value, earlier.value(i))
      and @is_cause(losses[k].cause, routes[i], earlier.value(i))
  }
}

spec fn Vector.is_cause(self, cause: Cause, route: Route, value: F64) -> Bool {
  opaque

  target = route.target()
  match cause {
    :removed => target is none
    :frozen => target is some(offset) and @position_at(offset) is none
    :tied | :replaced => target is some(offset)
      and @position_at(offset) is not none
      and @bounds_at(offset).contains(value)
      and (cause is :replaced) == (route is :replaced(_))
    :out_of_bounds => target is some(offset)
      and @position_at(offset) is not none
      and not @bounds_at(offset).contains(value)
  }
}

spec fn Vector.keeps(self, target: Size?, value: F64) -> Bool {
  target is some(offset) and offset < @layout.size and identical(@value(offset), value)
}

spec fn Vector.leads_to(self, target: Size?, position: Int) -> Bool {
  target is some(offset) and @position_at(offset) == position
}

// Every earlier entry is still declared, and none is out of bounds, or frozen at or tied to another
// value.
spec fn Vector.can_keep_all(self, earlier: Vector, routes: [Route]) -> Bool {
  every i, route in routes {
    target = route.target()
    if target is some(offset) and @position_at(offset) is some(position) {
      @bounds_at(offset).contains(earlier.value(i)) and every k in 0..i {
        if @leads_to(routes[k].target(), position) { identical(earlier.value(k), earlier.value(i)) }
      }
    } else {
      @keeps(target, earlier.value(i))
    }
  }
}

spec fn Carry.follows_names(self, later: Layout) -> Bool {
  @earlier.layout.has_routes(@routes, later, @renames)
}

// For each route that's written, this is the value that its entry has now.
spec fn Vector.has_saved(self, saved: [F64], routes: [Route]) -> Bool {
  saved.size == routes.size and every i, route in routes {
    if route.written_to() is some(offset) { @keeps(offset, saved[i]) }
  }
}

// Each free position has what it takes from the first earlier value that's written to it, or is
// unchanged if none is.
spec fn Vector.is_carried(self, before: Vector, earlier: Vector, routes: [Route]) -> Bool {
  every position in 0..@free.size {
    if routes.find_where(route => before.leads_to(route.written_to(), position)) is some(first) {
      identical(@free[position], before.carried(position, earlier.value(first)))
    } else {
      identical(@free[position], before.free[position])
    }
  }
}

// What a free position holds once a value is carried to it.
spec fn Vector.carried(self, position: Int, value: F64) -> F64 {
  bounds = @packing.free_bounds(position)
  if value.is_nan() and bounds != unbounded { return @free[position] }
  if value < bounds.lower {
    bounds.lower
  } else if value > bounds.upper {
    bounds.upper
  } else {
    value
  }
}

// This has the earlier vector's values, in order, under the names that the renames give them.
pub spec fn Vector.is_twin_of(self, earlier: Vector, renames: [Rename]) -> Bool {
  @layout.size == earlier.layout.size and every i in 0..@layout.size {
    @layout.spelled(i) == new_name(earlier.layout.spelled(i), renames)
      and identical(@value(i), earlier.value(i))
  }
}
