// Says what a carry moves and what it reports. It's only here for claims.

part of vector

// Some entry has this name and this value.
spec fn Vector.has_entry(self, name: [u8], value: F64) -> Bool {
  any offset in 0..@layout.size { @layout.spelled(offset) == name and @keeps(offset, value) }
}

// There's a loss for each earlier entry that isn't kept, in their order.
spec fn Vector.reports(
  self,
  losses: [Loss],
  earlier: Vector,
  targets: [Size?],
  taken: [Size?],
) -> Bool {
  lost = range_list(0, targets.size).filter(i => not @keeps(targets[i], earlier.value(i)))
  targets.size <= taken.size and losses.size == lost.size and every k, i in lost {
    losses[k].entry.name == earlier.layout.spelled(i)
      and identical(losses[k].entry.value, earlier.value(i))
      and @is_cause(losses[k].cause, targets[i], earlier.value(i), taken[i] is none)
  }
}

spec fn Vector.is_cause(self, cause: Cause, target: Size?, value: F64, is_replaced: Bool) -> Bool {
  opaque

  match cause {
    :removed => target is none
    :frozen => target is some(offset) and @position_at(offset) is none
    :tied | :replaced => target is some(offset)
      and @position_at(offset) is not none
      and @bounds_at(offset).contains(value)
      and (cause is :replaced) == is_replaced
    :out_of_bounds => target is some(offset)
      and @position_at(offset) is not none
      and not @bounds_at(offset).contains(value)
  }
}

spec fn Vector.keeps(self, target: Size?, value: F64) -> Bool {
  target is some(offset) and offset < @layout.size and identical(@value(offset), value)
}

spec fn Vector.leads_to(self, target: Size?, position: Int) -> Bool {
  target is some(offset) and @position_at(offset) == position
}

// Every earlier entry is still declared, and none is out of bounds, or frozen at or tied to another
// value.
spec fn Vector.can_keep_all(self, earlier: Vector, targets: [Size?]) -> Bool {
  every i, target in targets {
    if target is some(offset) and @position_at(offset) is some(position) {
      @bounds_at(offset).contains(earlier.value(i)) and every k in 0..i {
        if @leads_to(targets[k], position) { identical(earlier.value(k), earlier.value(i)) }
      }
    } else {
      @keeps(target, earlier.value(i))
    }
  }
}

spec fn Plan.follows_names(self, earlier: Layout, later: Layout) -> Bool {
  every i, target in @targets {
    name = earlier.spelled(i)
    later.matches(target, new_name(name, @renames))
      and (@renamed_by.get(i) else none) == @renames.find_where(rename => rename.covers(name))
  }
}

// `taken` leaves out some of the targets, but only where it has the same one for another entry.
spec fn stands_for(taken: [Size?], targets: [Size?]) -> Bool {
  taken.size == targets.size
    and (every i, target in taken { target is none or target == targets[i] })
    and every target in targets {
      if target is not none { taken.has(target) }
    }
}

// Each free position has what it takes from the first earlier entry that leads to it, or is
// unchanged if none does.
spec fn Vector.is_carried(self, before: Vector, earlier: Vector, targets: [Size?]) -> Bool {
  every position in 0..@free.size {
    if targets.find_where(target => before.leads_to(target, position)) is some(first) {
      identical(@free[position], before.carried(position, earlier.value(first)))
    } else {
      identical(@free[position], before.free[position])
    }
  }
}

// What a free position holds once a value is carried to it.
spec fn Vector.carried(self, position: Int, value: F64) -> F64 {
  bounds = @packing.free_bounds(position)
  if value.is_nan() and bounds != unbounded { return @free[position] }
  if value < bounds.lower {
    bounds.lower
  } else if value > bounds.upper {
    bounds.upper
  } else {
    value
  }
}

// This has the earlier vector's values, in order, under the names that the renames give them.
pub spec fn Vector.is_twin_of(self, earlier: Vector, renames: [Rename]) -> Bool {
  @layout.size == earlier.layout.size and every i in 0..@layout.size {
    @layout.spelled(i) == new_name(earlier.layout.spelled(i), renames)
      and identical(@value(i), earlier.value(i))
  }
}
