// Finds the earlier values that a carry didn't keep, and says why. It goes by what the vector holds
// once the values have been moved.

part of vector

fn Vector.losses(self, earlier: Vector, plan: Plan) -> List<Loss> {
  require plan.targets.size == earlier.layout.size, plan.taken.size == plan.targets.size

  claim result.size
    == range_list(0, plan.targets.size).count(i => not @keeps(plan.targets[i], earlier.value(i)))
  claim @reports(result, earlier, plan.targets, plan.taken)
  claim if plan.follows_names(earlier.layout, @layout) {
    every loss in result { @layout.bears_out(loss, plan.renames) }
  }

  var losses = List<Loss>()
  for offset in 0..plan.targets.size {
    invariant @reports(losses, earlier, plan.targets[..offset], plan.taken)

    if @loss_at(offset, earlier, plan) is some(loss) { losses.push(loss) }
  }

  losses
}

fn Vector.first_loss(self, earlier: Vector, plan: Plan) -> Loss? {
  require plan.targets.size == earlier.layout.size, plan.taken.size == plan.targets.size

  for offset in 0..plan.targets.size {
    if @loss_at(offset, earlier, plan) is some(loss) { return loss }
  }

  none
}

// Returns the loss of the earlier entry at an offset, or none if its value was kept.
fn Vector.loss_at(self, offset: Size, earlier: Vector, plan: Plan) -> Loss? {
  require offset < plan.targets.size
  require plan.targets.size == earlier.layout.size, plan.taken.size == plan.targets.size

  claim (result is none) == @keeps(plan.targets[offset], earlier.value(offset))
  claim if result is some(loss) {
    earlier.layout.describes(loss.entry, offset, earlier.value(offset))
      and @is_cause(
        loss.cause,
        plan.targets[offset],
        earlier.value(offset),
        plan.taken[offset] is none,
      )
      and if plan.follows_names(earlier.layout, @layout) { @layout.bears_out(loss, plan.renames) }
  }

  value = earlier.value(offset)
  cause = try @cause_of_loss(plan.targets[offset], value, is_replaced: plan.taken[offset] is none)
  entry = earlier.layout.entry(offset, value)
  if cause is not :removed { return Loss { entry, cause } }
  number = plan.renamed_by.get(offset) else none
  Loss { entry, cause, removal: @layout.removal_of(entry.name, plan.renames, number) }
}

fn Vector.cause_of_loss(self, target: Size?, value: F64, is_replaced: Bool) -> Cause? {
  claim (result is none) == @keeps(target, value)
  claim if result is some(cause) { @is_cause(cause, target, value, is_replaced) }

  offset = target else return :removed
  if is_same(@value(offset), value) { return none }
  if @position_at(offset) is none { return :frozen }
  if not @packing.bounds_at(offset).contains(value) { return :out_of_bounds }
  if is_replaced { :replaced } else { :tied }
}
