// Lemmas about carries with renames.

part of vector

// If every value can be kept, it doesn't matter which of those for one entry is taken.
proof fn Vector.keeps_all_it_can(
  self,
  before: Vector,
  earlier: Vector,
  targets: [Size?],
  taken: [Size?],
) {
  require targets.size == earlier.layout.size, taken.size == targets.size
  require every i, target in taken { target is none or target == targets[i] }
  require every target in targets {
    if target is not none { taken.has(target) }
  }

  require @is_declared_like(before), @is_carried(before, earlier, taken)

  claim every i, target in targets {
    if before.can_keep_all(earlier, targets) { @keeps(target, earlier.value(i)) }
  }
}

pub proof fn Vector.twins_carry_alike(
  self,
  earlier: Vector,
  renames: [Rename],
  twin: Vector,
  renamed: Vector,
  plain: Vector,
) {
  require renamed.is_declared_like(self), plain.is_declared_like(self)

  claim if twin.is_twin_of(earlier, renames)
      and earlier.layout.routes_to(@layout, renames) returns routes
      and routes.without_replaced() returns taken
      and twin.layout.offsets_in(@layout) returns targets
      and renamed.is_carried(self, earlier, taken)
      and plain.is_carried(self, twin, targets) {
    identical(renamed, plain)
  }

  earlier.layout.routes_follow_twin(@layout, renames, twin.layout)
}
