// Lemmas about carries with renames.

part of vector

// If every value can be kept, it doesn't matter which of those for one entry is written.
proof fn Vector.keeps_all_it_can(self, before: Vector, carry: Carry) {
  require @is_declared_like(before), @is_carried(before, carry.earlier, carry.routes)

  claim every i, route in carry.routes {
    if before.can_keep_all(carry.earlier, carry.routes) {
      @keeps(route.target(), carry.earlier.value(i))
    }
  }
}

pub proof fn Vector.twins_carry_alike(
  self,
  earlier: Vector,
  renames: [Rename],
  twin: Vector,
  renamed: Vector,
  plain: Vector,
) {
  require renamed.is_declared_like(self), plain.is_declared_like(self)

  claim if twin.is_twin_of(earlier, renames)
      and earlier.layout.routes_to(@layout, renames) returns routes
      and twin.layout.routes_by_name(@layout) returns twin_routes
      and renamed.is_carried(self, earlier, routes)
      and plain.is_carried(self, twin, twin_routes) {
    identical(renamed, plain)
  }

  earlier.layout.routes_follow_twin(@layout, renames, twin.layout)
}
