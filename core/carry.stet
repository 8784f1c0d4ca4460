// Carries values from a vector to one whose declaration has changed.

part of vector

// Where a carry sends each of the earlier entries.
type Plan {
  targets: [Size?],
  // Like `targets`, but has none for each entry that a renamed one replaced.
  taken: [Size?],
  renames: [Rename],
  // The number of the rename that covers each entry. It's empty in a carry without renames.
  renamed_by: [Size?],
}

fn Plan.by_name(targets: [Size?]) -> Plan {
  Plan { targets, taken: targets, renames: [], renamed_by: [] }
}

// Gives each entry the value that its name had in the earlier vector. Entries that are new keep the
// values they have, unless they're tied to one that isn't. It's refused if any value would be lost.
pub fn Vector.carry_from(edit self, earlier: Vector) fails Problem {
  claim if fails { identical(self, old self) }
  claim @is_declared_like(old self)
  claim if succeeds and earlier.layout.offsets_in(@layout) returns targets {
    every i, target in targets { target is some(j) and identical(@value(j), earlier.value(i)) }
  }

  claim if earlier.layout.offsets_in(@layout) returns targets {
    if (old self).can_keep_all(earlier, targets) { succeeds }
  }

  claim if succeeds and earlier.layout.offsets_in(@layout) returns targets {
    @is_carried(old self, earlier, targets)
  }

  // Going by names alone, nothing is lost, and a refusal is about one of the earlier entries.
  claim if succeeds {
    every i in 0..earlier.layout.size { @has_entry(earlier.layout.spelled(i), earlier.value(i)) }
  } else {
    fails :would_lose(loss)
      and earlier.has_entry(loss.entry.name, loss.entry.value)
      and @layout.bears_out(loss, [])
  }

  targets = earlier.layout.offsets_in(@layout)
  @take_all_values(earlier, Plan.by_name(targets))
}

// Like carry_from, but it carries what it can, and returns what was lost. A frozen entry keeps its
// frozen value, and entries that are now tied take the value that came first in the earlier vector.
// A value outside its bounds is moved to the nearest end, or if it's NaN, isn't carried.
pub fn Vector.carry_from_lossy(edit self, earlier: Vector) -> List<Loss> {
  claim @is_declared_like(old self)
  claim if earlier.layout.offsets_in(@layout) returns targets {
    @is_carried(old self, earlier, targets)
      and result.size
        == range_list(0, targets.size).count(i => not @keeps(targets[i], earlier.value(i)))
      and @reports(result, earlier, targets, targets)
  }

  // Going by names alone, each value is kept or reported, and no loss is made up.
  claim every i in 0..earlier.layout.size {
    name = earlier.layout.spelled(i)
    @has_entry(name, earlier.value(i)) or any loss in result {
      loss.entry.name == name and identical(loss.entry.value, earlier.value(i))
    }
  }

  claim every loss in result {
    earlier.has_entry(loss.entry.name, loss.entry.value)
      and not @has_entry(loss.entry.name, loss.entry.value)
      and @layout.bears_out(loss, [])
  }

  targets = earlier.layout.offsets_in(@layout)
  @take_values(earlier, targets)
  @losses(earlier, Plan.by_name(targets))
}

// Like carry_from, but a value that a rename covers goes to its new name, and not to its old one.
// It's also refused if a rename's name finds nothing, or if two cover the same earlier entry.
pub fn Vector.carry_with_renames(edit self, earlier: Vector, renames: [Rename]) fails Problem {
  claim if fails { identical(self, old self) }
  claim @is_declared_like(old self)
  claim if earlier.layout.routes_to(@layout, renames) returns routes {
    if (old self).can_keep_all(earlier, routes.targets) { succeeds }
  }

  claim if succeeds
      and earlier.layout.routes_to(@layout, renames) returns routes
      and routes.without_replaced() returns taken {
    @is_carried(old self, earlier, taken)
  }

  // Going by names alone, nothing is lost, and a refusal is about a rename or an earlier entry.
  claim if not earlier.layout.can_rename(@layout, renames) {
    fails problem and earlier.layout.faults_renames(problem, @layout, renames)
  } else if succeeds {
    every i in 0..earlier.layout.size {
      @has_entry(new_name(earlier.layout.spelled(i), renames), earlier.value(i))
    }
  } else {
    fails :would_lose(loss)
      and earlier.has_entry(loss.entry.name, loss.entry.value)
      and @layout.bears_out(loss, renames)
  }

  routes = earlier.layout.routes_to(@layout, renames)
  taken = routes.without_replaced()
  @take_all_values(earlier, Plan {
    targets: routes.targets,
    taken,
    renames,
    renamed_by: routes.renamed_by,
  })
}

// Like carry_from_lossy, with the renames of carry_with_renames. A loss goes by its earlier name.
// If several values go to one entry, the first that's renamed replaces the others.
// This is a call of its own so that the callers of carry_from_lossy have no failure to handle.
pub fn Vector.carry_with_renames_lossy(edit self, earlier: Vector, renames: [Rename]) -> List<Loss>
    fails Problem {
  claim @is_declared_like(old self)
  claim succeeds == earlier.layout.can_rename(@layout, renames)
  claim if fails problem {
    identical(self, old self) and earlier.layout.faults_renames(problem, @layout, renames)
  }

  claim if succeeds and earlier.layout.routes_to(@layout, renames) returns routes {
    if (old self).can_keep_all(earlier, routes.targets) { result.is_empty() }
  }

  claim if succeeds
      and earlier.layout.routes_to(@layout, renames) returns routes
      and routes.without_replaced() returns taken {
    @is_carried(old self, earlier, taken) and @reports(result, earlier, routes.targets, taken)
  }

  // Going by names alone, each value is kept under its new name or reported under its earlier one,
  // and no loss is made up.
  claim if succeeds {
    every i in 0..earlier.layout.size {
      name = earlier.layout.spelled(i)
      @has_entry(new_name(name, renames), earlier.value(i)) or any loss in result {
        loss.entry.name == name and identical(loss.entry.value, earlier.value(i))
      }
    }
  }

  claim if succeeds {
    every loss in result {
      earlier.has_entry(loss.entry.name, loss.entry.value)
        and not @has_entry(new_name(loss.entry.name, renames), loss.entry.value)
        and @layout.bears_out(loss, renames)
    }
  }

  routes = earlier.layout.routes_to(@layout, renames)
  taken = routes.without_replaced()
  spec before = self
  @take_values(earlier, taken)
  proof @keeps_all_it_can(before, earlier, routes.targets, taken)
  @losses(earlier, Plan { targets: routes.targets, taken, renames, renamed_by: routes.renamed_by })
}

// Like take_values, but if any value would be lost, it puts back what it changed, and fails.
fn Vector.take_all_values(edit self, earlier: Vector, plan: Plan) fails Problem {
  require plan.targets.size == earlier.layout.size, plan.taken.size == plan.targets.size

  claim @is_declared_like(old self)
  claim if succeeds {
    @is_carried(old self, earlier, plan.taken)
      and every i, target in plan.targets { @keeps(target, earlier.value(i)) }
  } else {
    identical(self, old self)
      and fails :would_lose(loss)
      and earlier.has_entry(loss.entry.name, loss.entry.value)
      and if plan.follows_names(earlier.layout, @layout) { @layout.bears_out(loss, plan.renames) }
  }

  claim if (old self).can_keep_all(earlier, plan.targets) and stands_for(plan.taken, plan.targets) {
    succeeds
  }

  had = @values_at(plan.taken)
  @take_values(earlier, plan.taken)
  proof if stands_for(plan.taken, plan.targets) {
    @keeps_all_it_can(old self, earlier, plan.targets, plan.taken)
  }

  if @first_loss(earlier, plan) is some(loss) {
    for offset, target in plan.taken {
      invariant every position in 0..@free.size {
        identical(@free[position], (old @free)[position])
          or any i in offset..plan.taken.size { (old self).leads_to(plan.taken[i], position) }
      }

      if target is some(own) and @position_at(own) is some(position) {
        @free[position] = had[offset]
      }
    }

    fail :would_lose(loss)
  }
}

// Saves just the values that a carry may overwrite, since this vector may be far larger than the
// earlier one. The 0 for a missing target is never read.
fn Vector.values_at(self, targets: [Size?]) -> List<F64> {
  targets.map(target => if target is some(offset) { @value(offset) } else { 0.0 })
}

// `targets` has this vector's offset for each of the earlier one's.
fn Vector.take_values(edit self, earlier: Vector, targets: [Size?]) {
  require targets.size == earlier.layout.size

  claim @is_declared_like(old self) and @is_carried(old self, earlier, targets)

  // A NaN that can't be carried has to undo what the later values for its position wrote.
  had: List<F64> = if @packing.has_bounds() { @values_at(targets) } else { [] }

  // Going backward leaves tied entries with the first of their values.
  for offset, target in reverse targets {
    invariant every position in 0..@free.size {
      if targets[offset..].find_where(each => (old self).leads_to(each, position)) is some(first) {
        identical(@free[position], (old self).carried(position, earlier.value(offset + first)))
      } else {
        identical(@free[position], (old @free)[position])
      }
    }

    if target is some(own) and @position_at(own) is some(position) {
      value = earlier.value(offset)
      bounds = @packing.bounds_at(own)
      @free[position] = if value.is_nan() and not bounds.contains(value) {
        had[offset]
      } else {
        bounds.nearest(value)
      }
    }
  }
}
