// Finds the earlier values that a carry didn't keep, and says why. It goes by what the vector holds
// once the values have been moved.

part of vector

fn Vector.losses(self, carry: Carry) -> List<Loss> {
  claim result.size == range_list(0, carry.routes.size)
    .count(i => not @keeps(carry.routes[i].target(), carry.earlier.value(i)))
  claim @reports(result, carry.earlier, carry.routes)
  claim if carry.follows_names(@layout) {
    every loss in result { @layout.bears_out(loss, carry.renames) }
  }

  var losses = List<Loss>()
  for offset in 0..carry.routes.size {
    invariant @reports(losses, carry.earlier, carry.routes[..offset])

    if @loss_at(offset, carry) is some(loss) { losses.push(loss) }
  }

  losses
}

fn Vector.first_loss(self, carry: Carry) -> Loss? {
  for offset in 0..carry.routes.size {
    if @loss_at(offset, carry) is some(loss) { return loss }
  }

  none
}

// Returns the loss of the earlier entry at an offset, or none if its value was kept.
fn Vector.loss_at(self, offset: Size, carry: Carry) -> Loss? {
  require offset < carry.routes.size

  claim (result is none) == @keeps(carry.routes[offset].target(), carry.earlier.value(offset))
  claim if result is some(loss) {
    carry.earlier.layout.describes(loss.entry, offset, carry.earlier.value(offset))
      and @is_cause(loss.cause, carry.routes[offset], carry.earlier.value(offset))
      and if carry.follows_names(@layout) { @layout.bears_out(loss, carry.renames) }
  }

  route = carry.routes[offset]
  value = carry.earlier.value(offset)
  cause = try @cause_of_loss(route, value)
  entry = carry.earlier.layout.entry(offset, value)
  Loss { entry, cause, removal: @layout.removal_of(entry.name, route, carry.renames) }
}

fn Vector.cause_of_loss(self, route: Route, value: F64) -> Cause? {
  claim (result is none) == @keeps(route.target(), value)
  claim if result is some(cause) { @is_cause(cause, route, value) }

  offset = route.target() else return :removed
  if is_same(@value(offset), value) { return none }
  if @position_at(offset) is none { return :frozen }
  if not @packing.bounds_at(offset).contains(value) { return :out_of_bounds }
  if route is :replaced(_) { :replaced } else { :tied }
}
