// Carries values from a vector to one whose declaration has changed.

part of vector

// Where a carry sends each of the earlier entries.
type Plan {
  targets: [Size?],
  // Like `targets`, but has none for each entry that a renamed one replaced.
  taken: [Size?],
  renames: [Rename],
  // The number of the rename that covers each entry. It's empty in a carry without renames.
  renamed_by: [Size?],
}

fn Plan.by_name(targets: [Size?]) -> Plan {
  Plan { targets, taken: targets, renames: [], renamed_by: [] }
}

// Gives each entry the value that its name had in the earlier vector. Entries that are new keep the
// values they have, unless they're tied to one that isn't. It's refused if any value would be lost.
pub fn Vector.carry_from(edit self, earlier: Vector) fails Problem {
  claim if fails { identical(self, old self) }
  claim @is_declared_like(old self)
  claim if succeeds and earlier.layout.offsets_in(@layout) returns targets {
    every i, target in targets { target is some(j) and identical(@value(j), earlier.value(i)) }
  }

  claim if earlier.layout.offsets_in(@layout) returns targets {
    if (old self).can_keep_all(earlier, targets) { succeeds }
  }

  claim if succeeds and earlier.layout.offsets_in(@layout) returns targets {
    @is_carried(old self, earlier, targets)
  }

  // Going by names alone, nothing is lost, and a refusal is about one of the earlier entries.
  claim if succeeds {
    every i in 0..earlier.layout.size { @has_entry(earlier.layout.spelled(i), earlier.value(i)) }
  } else {
    fails :would_lose(loss)
      and earlier.has_entry(loss.entry.name, loss.entry.value)
      and @layout.bears_out(loss, [])
  }

  targets = earlier.layout.offsets_in(@layout)
  @take_all_values(earlier, Plan.by_name(targets))
}

// Like carry_from, but it carries what it can, and returns what was lost. A frozen entry keeps its
// frozen value, and entries that are now tied take the value that came first in the earlier vector.
// A value outside its bounds is moved to the nearest end, or if it's NaN, isn't carried.
pub fn Vector.carry_from_lossy(edit self, earlier: Vector) -> List<Loss> {
  claim @is_declared_like(old self)
  claim if earlier.layout.offsets_in(@layout) returns targets {
    @is_carried(old self, earlier, targets)
      and result.size
        == range_list(0, targets.size).count(i => not @keeps(targets[i], earlier.value(i)))
      and @reports(result, earlier, targets, targets)
  }

  // Going by names alone, each value is kept or reported, and no loss is made up.
  claim every i in 0..earlier.layout.size {
    name = earlier.layout.spelled(i)
    @has_entry(name, earlier.value(i)) or any loss in result {
      loss.entry.name == name and identical(loss.entry.value, earlier.value(i))
    }
  }

  claim every loss in result {
    earlier.has_entry(loss.entry.name, loss.entry.value)
      and not @has_entry(loss.entry.name, loss.entry.value)
      and @layout.bears_out(loss, [])
  }

  targets = earlier.layout.offsets_in(@layout)
  @take_values(earlier, targets)
  @losses(earlier, Plan.by_name(targets))
}

// Like carry_from, but a value that a rename covers goes to its new name, and not to its old one.
// It's also refused if a rename's name finds nothing, or if two cover the same earlier entry.
pub fn Vector.carry_with_renames(edit self, earlier: Vector, renames: [Rename]) fails Problem {
  claim if fails { identical(self, old self) }
  claim @is_declared_like(old self)
  claim if earlier.layout.routes_to(@layout, renames) returns routes {
    if (old self).can_keep_all(earlier, routes.targets) { succeeds }
  }

  claim if succeeds
      and earlier.layout.routes_to(@layout, renames) returns routes
      and routes.without_replaced() returns taken {
    @is_carried(old self, earlier, taken)
  }

  // Going by names alone, nothing is lost, and a refusal is about a rename or an earlier entry.
  claim if not earlier.layout.can_rename(@layout, renames) {
    fails problem and earlier.layout.faults_renames(problem, @layout, renames)
  } else if succeeds {
    every i in 0..earlier.layout.size {
      @has_entry(new_name(earlier.layout.spelled(i), renames), earlier.value(i))
    }
  } else {
    fails :would_lose(loss)
      and earlier.has_entry(loss.entry.name, loss.entry.value)
      and @layout.bears_out(loss, renames)
  }

  routes = earlier.layout.routes_to(@layout, renames)
  taken = routes.without_replaced()
  @take_all_values(earlier, Plan {
    targets: routes.targets,
    taken,
    renames,
    renamed_by: routes.renamed_by,
  })
}

// Like carry_from_lossy, with the renames of carry_with_renames. A loss goes by its earlier name.
// If several values go to one entry, the first that's renamed replaces the others.
// This is a call of its own so that the callers of carry_from_lossy have no failure to handle.
pub fn Vector.carry_with_renames_lossy(edit self, earlier: Vector, renames: [Rename]) -> List<Loss>
    fails Problem {
  claim @is_declared_like(old self)
  claim succeeds == earlier.layout.can_rename(@layout, renames)
  claim if fails problem {
    identical(self, old self) and earlier.layout.faults_renames(problem, @layout, renames)
  }

  claim if succeeds and earlier.layout.routes_to(@layout, renames) returns routes {
    if (old self).can_keep_all(earlier, routes.targets) { result.is_empty() }
  }

  claim if succeeds
      and earlier.layout.routes_to(@layout, renames) returns routes
      and routes.without_replaced() returns taken {
    @is_carried(old self, earlier, taken) and @reports(result, earlier, routes.targets, taken)
  }

  // Going by names alone, each value is kept under its new name or reported under its earlier one,
  // and no loss is made up.
  claim if succeeds {
    every i in 0..earlier.layout.size {
      name = earlier.layout.spelled(i)
      @has_entry(new_name(name, renames), earlier.value(i)) or any loss in result {
        loss.entry.name == name and identical(loss.entry.value, earlier.value(i))
      }
    }
  }

  claim if succeeds {
    every loss in result {
      earlier.has_entry(loss.entry.name, loss.entry.value)
        and not @has_entry(new_name(loss.entry.name, renames), loss.entry.value)
        and @layout.bears_out(loss, renames)
    }
  }

  routes = earlier.layout.routes_to(@layout, renames)
  taken = routes.without_replaced()
  spec before = self
  @take_values(earlier, taken)
  proof @keeps_all_it_can(before, earlier, routes.targets, taken)
  @losses(earlier, Plan { targets: routes.targets, taken, renames, renamed_by: routes.renamed_by })
}

// Like take_values, but if any value would be lost, it puts back what it changed, and fails.
fn Vector.take_all_values(edit self, earlier: Vector, plan: Plan) fails Problem {
  require plan.targets.size == earlier.layout.size, plan.taken.size == plan.targets.size

  claim @is_declared_like(old self)
  claim if succeeds {
    @is_carried(old self, earlier, plan.taken)
      and every i, target in plan.targets { @keeps(target, earlier.value(i)) }
  } else {
    identical(self, old self)
      and fails :would_lose(loss)
      and earlier.has_entry(loss.entry.name, loss.entry.value)
      and if plan.follows_names(earlier.layout, @layout) { @layout.bears_out(loss, plan.renames) }
  }

  claim if (old self).can_keep_all(earlier, plan.targets) and stands_for(plan.taken, plan.targets) {
    succeeds
  }

  had = @values_at(plan.taken)
  @take_values(earlier, plan.taken)
  proof if stands_for(plan.taken, plan.targets) {
    @keeps_all_it_can(old self, earlier, plan.targets, plan.taken)
  }

  if @first_loss(earlier, plan) is some(loss) {
    for offset, target in plan.taken {
      invariant every position in 0..@free.size {
        identical(@free[position], (old @free)[position])
          or any i in offset..plan.taken.size { (old self).leads_to(plan.taken[i], position) }
      }

      if target is some(own) and @position_at(own) is some(position) {
        @free[position] = had[offset]
      }
    }

    fail :would_lose(loss)
  }
}

// Saves just the values that a carry may overwrite, since this vector may be far larger than the
// earlier one. The 0 for a missing target is never read.
fn Vector.values_at(self, targets: [Size?]) -> List<F64> {
  targets.map(target => if target is some(offset) { @value(offset) } else { 0.0 })
}

// `targets` has this vector's offset for each of the earlier one's.
fn Vector.take_values(edit self, earlier: Vector, targets: [Size?]) {
  require targets.size == earlier.layout.size

  claim @is_declared_like(old self) and @is_carried(old self, earlier, targets)

  // A NaN that can't be carried has to undo what the later values for its position wrote.
  had: List<F64> = if @packing.has_bounds() { @values_at(targets) } else { [] }

  // Going backward leaves tied entries with the first of their values.
  for offset, target in reverse targets {
    invariant every position in 0..@free.size {
      if targets[offset..].find_where(each => (old self).leads_to(each, position)) is some(first) {
        identical(@free[position], (old self).carried(position, earlier.value(offset + first)))
      } else {
        identical(@free[position], (old @free)[position])
      }
    }

    if target is some(own) and @position_at(own) is some(position) {
      value = earlier.value(offset)
      bounds = @packing.bounds_at(own)
      @free[position] = if value.is_nan() and not bounds.contains(value) {
        had[offset]
      } else {
        bounds.nearest(value)
      }
    }
  }
}

fn Vector.losses(self, earlier: Vector, plan: Plan) -> List<Loss> {
  require plan.targets.size == earlier.layout.size, plan.taken.size == plan.targets.size

  claim result.size
    == range_list(0, plan.targets.size).count(i => not @keeps(plan.targets[i], earlier.value(i)))
  claim @reports(result, earlier, plan.targets, plan.taken)
  claim if plan.follows_names(earlier.layout, @layout) {
    every loss in result { @layout.bears_out(loss, plan.renames) }
  }

  var losses = List<Loss>()
  for offset in 0..plan.targets.size {
    invariant @reports(losses, earlier, plan.targets[..offset], plan.taken)

    if @loss_at(offset, earlier, plan) is some(loss) { losses.push(loss) }
  }

  losses
}

fn Vector.first_loss(self, earlier: Vector, plan: Plan) -> Loss? {
  require plan.targets.size == earlier.layout.size, plan.taken.size == plan.targets.size

  for offset in 0..plan.targets.size {
    if @loss_at(offset, earlier, plan) is some(loss) { return loss }
  }

  none
}

// Returns the loss of the earlier entry at an offset, or none if its value was kept.
fn Vector.loss_at(self, offset: Size, earlier: Vector, plan: Plan) -> Loss? {
  require offset < plan.targets.size
  require plan.targets.size == earlier.layout.size, plan.taken.size == plan.targets.size

  claim (result is none) == @keeps(plan.targets[offset], earlier.value(offset))
  claim if result is some(loss) {
    earlier.layout.describes(loss.entry, offset, earlier.value(offset))
      and @is_cause(
        loss.cause,
        plan.targets[offset],
        earlier.value(offset),
        plan.taken[offset] is none,
      )
      and if plan.follows_names(earlier.layout, @layout) { @layout.bears_out(loss, plan.renames) }
  }

  value = earlier.value(offset)
  cause = try @cause_of_loss(plan.targets[offset], value, is_replaced: plan.taken[offset] is none)
  entry = earlier.layout.entry(offset, value)
  if cause is not :removed { return Loss { entry, cause } }
  number = plan.renamed_by.get(offset) else none
  Loss { entry, cause, removal: @layout.removal_of(entry.name, plan.renames, number) }
}

fn Vector.cause_of_loss(self, target: Size?, value: F64, is_replaced: Bool) -> Cause? {
  claim (result is none) == @keeps(target, value)
  claim if result is some(cause) { @is_cause(cause, target, value, is_replaced) }

  offset = target else return :removed
  if is_same(@value(offset), value) { return none }
  if @position_at(offset) is none { return :frozen }
  if not @packing.bounds_at(offset).contains(value) { return :out_of_bounds }
  if is_replaced { :replaced } else { :tied }
}

// Some entry has this name and this value.
spec fn Vector.has_entry(self, name: [u8], value: F64) -> Bool {
  any offset in 0..@layout.size { @layout.spelled(offset) == name and @keeps(offset, value) }
}

// There's a loss for each earlier entry that isn't kept, in their order.
spec fn Vector.reports(
  self,
  losses: [Loss],
  earlier: Vector,
  targets: [Size?],
  taken: [Size?],
) -> Bool {
  lost = range_list(0, targets.size).filter(i => not @keeps(targets[i], earlier.value(i)))
  targets.size <= taken.size and losses.size == lost.size and every k, i in lost {
    losses[k].entry.name == earlier.layout.spelled(i)
      and identical(losses[k].entry.value, earlier.value(i))
      and @is_cause(losses[k].cause, targets[i], earlier.value(i), taken[i] is none)
  }
}

spec fn Vector.is_cause(self, cause: Cause, target: Size?, value: F64, is_replaced: Bool) -> Bool {
  opaque

  match cause {
    :removed => target is none
    :frozen => target is some(offset) and @position_at(offset) is none
    :tied | :replaced => target is some(offset)
      and @position_at(offset) is not none
      and @bounds_at(offset).contains(value)
      and (cause is :replaced) == is_replaced
    :out_of_bounds => target is some(offset)
      and @position_at(offset) is not none
      and not @bounds_at(offset).contains(value)
  }
}

spec fn Vector.keeps(self, target: Size?, value: F64) -> Bool {
  target is some(offset) and offset < @layout.size and identical(@value(offset), value)
}

spec fn Vector.leads_to(self, target: Size?, position: Int) -> Bool {
  target is some(offset) and @position_at(offset) == position
}

// Every earlier entry is still declared, and none is out of bounds, or frozen at or tied to another
// value.
spec fn Vector.can_keep_all(self, earlier: Vector, targets: [Size?]) -> Bool {
  every i, target in targets {
    if target is some(offset) and @position_at(offset) is some(position) {
      @bounds_at(offset).contains(earlier.value(i)) and every k in 0..i {
        if @leads_to(targets[k], position) { identical(earlier.value(k), earlier.value(i)) }
      }
    } else {
      @keeps(target, earlier.value(i))
    }
  }
}

spec fn Plan.follows_names(self, earlier: Layout, later: Layout) -> Bool {
  every i, target in @targets {
    name = earlier.spelled(i)
    later.matches(target, new_name(name, @renames))
      and (@renamed_by.get(i) else none) == @renames.find_where(rename => rename.covers(name))
  }
}

// `taken` leaves out some of the targets, but only where it has the same one for another entry.
spec fn stands_for(taken: [Size?], targets: [Size?]) -> Bool {
  taken.size == targets.size
    and (every i, target in taken { target is none or target == targets[i] })
    and every target in targets {
      if target is not none { taken.has(target) }
    }
}

// Each free position has what it takes from the first earlier entry that leads to it, or is
// unchanged if none does.
spec fn Vector.is_carried(self, before: Vector, earlier: Vector, targets: [Size?]) -> Bool {
  every position in 0..@free.size {
    if targets.find_where(target => before.leads_to(target, position)) is some(first) {
      identical(@free[position], before.carried(position, earlier.value(first)))
    } else {
      identical(@free[position], before.free[position])
    }
  }
}

// What a free position holds once a value is carried to it.
spec fn Vector.carried(self, position: Int, value: F64) -> F64 {
  bounds = @packing.free_bounds(position)
  if value.is_nan() and bounds != unbounded { return @free[position] }
  if value < bounds.lower {
    bounds.lower
  } else if value > bounds.upper {
    bounds.upper
  } else {
    value
  }
}

// This has the earlier vector's values, in order, under the names that the renames give them.
pub spec fn Vector.is_twin_of(self, earlier: Vector, renames: [Rename]) -> Bool {
  @layout.size == earlier.layout.size and every i in 0..@layout.size {
    @layout.spelled(i) == new_name(earlier.layout.spelled(i), renames)
      and identical(@value(i), earlier.value(i))
  }
}
