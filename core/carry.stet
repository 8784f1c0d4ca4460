// Carries values from a vector to one whose declaration has changed. routes.stet finds where they
// go, this file moves them, and losses.stet explains those that aren't kept.

part of vector

// An earlier vector, and a route for each of its entries.
type Carry { earlier: read Vector, renames: [Rename], routes: List<Route> }
  claim @routes.size == @earlier.layout.size and has_replacements(@routes)

// Gives each entry the value that its name had in the earlier vector. Entries that are new keep the
// values they have, unless they're tied to one that isn't. It's refused if any value would be lost.
pub fn Vector.carry_from(edit self, earlier: Vector) fails Problem {
  claim if fails { identical(self, old self) }
  claim @is_declared_like(old self)
  claim if succeeds and earlier.layout.routes_by_name(@layout) returns routes {
    every i, route in routes {
      route.target() is some(j) and identical(@value(j), earlier.value(i))
    }
  }

  claim if earlier.layout.routes_by_name(@layout) returns routes {
    if (old self).can_keep_all(earlier, routes) { succeeds }
  }

  claim if succeeds and earlier.layout.routes_by_name(@layout) returns routes {
    @is_carried(old self, earlier, routes)
  }

  // Going by names alone, nothing is lost, and a refusal is about one of the earlier entries.
  claim if succeeds {
    every i in 0..earlier.layout.size { @has_entry(earlier.layout.spelled(i), earlier.value(i)) }
  } else {
    fails :would_lose(loss)
      and earlier.has_entry(loss.entry.name, loss.entry.value)
      and @layout.bears_out(loss, [])
  }

  @take_all_values(Carry { earlier, renames: [], routes: earlier.layout.routes_by_name(@layout) })
}

// Like carry_from, but it carries what it can, and returns what was lost. A frozen entry keeps its
// frozen value, and entries that are now tied take the value that came first in the earlier vector.
// A value outside its bounds is moved to the nearest end, or if it's NaN, isn't carried.
pub fn Vector.carry_from_lossy(edit self, earlier: Vector) -> List<Loss> {
  claim @is_declared_like(old self)
  claim if earlier.layout.routes_by_name(@layout) returns routes {
    @is_carried(old self, earlier, routes)
      and result.size
        == range_list(0, routes.size).count(i => not @keeps(routes[i].target(), earlier.value(i)))
      and @reports(result, earlier, routes)
  }

  // Going by names alone, each value is kept or reported, and no loss is made up.
  claim every i in 0..earlier.layout.size {
    name = earlier.layout.spelled(i)
    @has_entry(name, earlier.value(i)) or any loss in result {
      loss.entry.name == name and identical(loss.entry.value, earlier.value(i))
    }
  }

  claim every loss in result {
    earlier.has_entry(loss.entry.name, loss.entry.value)
      and not @has_entry(loss.entry.name, loss.entry.value)
      and @layout.bears_out(loss, [])
  }

  @take_what_fits(Carry { earlier, renames: [], routes: earlier.layout.routes_by_name(@layout) })
}

// Like carry_from, but a value that a rename covers goes to its new name, and not to its old one.
// It's also refused if a rename's name finds nothing, or if two cover the same earlier entry.
pub fn Vector.carry_with_renames(edit self, earlier: Vector, renames: [Rename]) fails Problem {
  claim if fails { identical(self, old self) }
  claim @is_declared_like(old self)
  claim if earlier.layout.routes_to(@layout, renames) returns routes {
    if (old self).can_keep_all(earlier, routes) { succeeds }
  }

  claim if succeeds and earlier.layout.routes_to(@layout, renames) returns routes {
    @is_carried(old self, earlier, routes)
  }

  // Going by names alone, nothing is lost, and a refusal is about a rename or an earlier entry.
  claim if not earlier.layout.can_rename(@layout, renames) {
    fails problem and earlier.layout.faults_renames(problem, @layout, renames)
  } else if succeeds {
    every i in 0..earlier.layout.size {
      @has_entry(new_name(earlier.layout.spelled(i), renames), earlier.value(i))
    }
  } else {
    fails :would_lose(loss)
      and earlier.has_entry(loss.entry.name, loss.entry.value)
      and @layout.bears_out(loss, renames)
  }

  @take_all_values(Carry { earlier, renames, routes: earlier.layout.routes_to(@layout, renames) })
}

// Like carry_from_lossy, with the renames of carry_with_renames. A loss goes by its earlier name.
// If several values go to one entry, the first that's renamed replaces the others.
// This is a call of its own so that the callers of carry_from_lossy have no failure to handle.
pub fn Vector.carry_with_renames_lossy(edit self, earlier: Vector, renames: [Rename]) -> List<Loss>
    fails Problem {
  claim @is_declared_like(old self)
  claim succeeds == earlier.layout.can_rename(@layout, renames)
  claim if fails problem {
    identical(self, old self) and earlier.layout.faults_renames(problem, @layout, renames)
  }

  claim if succeeds and earlier.layout.routes_to(@layout, renames) returns routes {
    if (old self).can_keep_all(earlier, routes) { result.is_empty() }
  }

  claim if succeeds and earlier.layout.routes_to(@layout, renames) returns routes {
    @is_carried(old self, earlier, routes) and @reports(result, earlier, routes)
  }

  // Going by names alone, each value is kept under its new name or reported under its earlier one,
  // and no loss is made up.
  claim if succeeds {
    every i in 0..earlier.layout.size {
      name = earlier.layout.spelled(i)
      @has_entry(new_name(name, renames), earlier.value(i)) or any loss in result {
        loss.entry.name == name and identical(loss.entry.value, earlier.value(i))
      }
    }
  }

  claim if succeeds {
    every loss in result {
      earlier.has_entry(loss.entry.name, loss.entry.value)
        and not @has_entry(new_name(loss.entry.name, renames), loss.entry.value)
        and @layout.bears_out(loss, renames)
    }
  }

  @take_what_fits(Carry { earlier, renames, routes: earlier.layout.routes_to(@layout, renames) })
}

// Moves the values, but if any would be lost, it puts back what it changed, and fails.
fn Vector.take_all_values(edit self, carry: Carry) fails Problem {
  claim @is_declared_like(old self)
  claim if succeeds {
    @is_carried(old self, carry.earlier, carry.routes)
      and every i, route in carry.routes { @keeps(route.target(), carry.earlier.value(i)) }
  } else {
    identical(self, old self)
      and fails :would_lose(loss)
      and carry.earlier.has_entry(loss.entry.name, loss.entry.value)
      and if carry.follows_names(@layout) { @layout.bears_out(loss, carry.renames) }
  }

  claim if (old self).can_keep_all(carry.earlier, carry.routes) { succeeds }

  saved = @values_at(carry.routes)
  @take_values(carry, saved)
  proof @keeps_all_it_can(old self, carry)
  if @first_loss(carry) is some(loss) {
    for offset, route in carry.routes {
      invariant every position in 0..@free.size {
        identical(@free[position], (old @free)[position]) or any i in offset..carry.routes.size {
          (old self).leads_to(carry.routes[i].written_to(), position)
        }
      }

      if route.written_to() is some(own) and @position_at(own) is some(position) {
        @free[position] = saved[offset]
      }
    }

    fail :would_lose(loss)
  }
}

// Moves the values, and returns a loss for each that isn't kept.
fn Vector.take_what_fits(edit self, carry: Carry) -> List<Loss> {
  claim @is_declared_like(old self) and @is_carried(old self, carry.earlier, carry.routes)
  claim @reports(result, carry.earlier, carry.routes)
  claim if (old self).can_keep_all(carry.earlier, carry.routes) { result.is_empty() }
  claim if carry.follows_names(@layout) {
    every loss in result { @layout.bears_out(loss, carry.renames) }
  }

  // Only a NaN that's out of bounds puts a value back, so without bounds there's nothing to save.
  saved: List<F64> = if @packing.has_bounds() { @values_at(carry.routes) } else { [] }
  @take_values(carry, saved)
  proof @keeps_all_it_can(old self, carry)
  @losses(carry)
}

// Saves just the values that a carry may overwrite, since this vector may be far larger than the
// earlier one. The 0 for a value that isn't written is never read.
fn Vector.values_at(self, routes: [Route]) -> List<F64> {
  routes.map(route => if route.written_to() is some(offset) { @value(offset) } else { 0.0 })
}

// Writes each value, or the nearest end of its bounds. A NaN that's out of bounds has no nearest
// end, so it puts back its position's saved value, in case a tied entry's was written there.
fn Vector.take_values(edit self, carry: Carry, saved: [F64]) {
  proved require if @packing.has_bounds() { @has_saved(saved, carry.routes) }

  claim @is_declared_like(old self) and @is_carried(old self, carry.earlier, carry.routes)

  // Going backward leaves tied entries with the first of their values.
  for offset, route in reverse carry.routes {
    invariant every position in 0..@free.size {
      if carry.routes[offset..].find_where(each => (old self).leads_to(each.written_to(), position))
          is some(first) {
        identical(
          @free[position],
          (old self).carried(position, carry.earlier.value(offset + first)),
        )
      } else {
        identical(@free[position], (old @free)[position])
      }
    }

    if route.written_to() is some(own) and @position_at(own) is some(position) {
      value = carry.earlier.value(offset)
      bounds = @packing.bounds_at(own)
      @free[position] = if value.is_nan() and not bounds.contains(value) {
        saved[offset]
      } else {
        bounds.nearest(value)
      }
    }
  }
}
