// Laws that take several calls to state. This file is only here for its proofs, and the package's
// users can't import it.

import ./flatvec { Declaration, Layout, Rename, Vector }

// Every offset has a name, and that name leads back to it. So no two offsets have the same one.
pub fn name_and_look_up(layout: Layout, offset: Int) -> Int? {
  claim if 0 <= offset < layout.size { succeeds and result == offset }

  name = try layout.name_at(offset)
  proof layout.name_leads_back(offset)
  layout.offset_of(name)
}

// Packing and then unpacking loses nothing: a vector that's declared the same way gets every value.
pub fn pack_then_unpack(source: Vector, edit target: Vector) {
  claim if (old target).is_declared_like(source) {
    succeeds
      and every i in 0..source.layout.size { identical(target.values()[i], source.values()[i]) }
  }

  target.unpack(source.pack())
}

// The ends of a chain have one position and one value, whatever was declared before and whatever
// the solver proposes.
pub fn tie_a_chain(edit declared: Declaration, a: Str, b: Str, c: Str, free: [F64]) -> Bool {
  claim if succeeds { result }

  declared.tie(a, b)
  declared.tie(b, c)
  var vector = Vector.new(declared)
  vector.unpack(free)
  vector.position_of(a) == vector.position_of(c) and vector.get(a).bits() == vector.get(c).bits()
}

// Freezing one end of a chain puts the other out of a solver's reach, whether a link is made before
// the freeze or after it.
pub fn freeze_a_chain(
  edit declared: Declaration,
  a: Str,
  b: Str,
  c: Str,
  value: F64,
  free: [F64],
) -> Bool {
  claim if succeeds { result }

  declared.tie(a, b)
  declared.freeze(a, value)
  declared.tie(c, b)
  var vector = Vector.new(declared)
  vector.unpack(free)
  vector.position_of(c) is none and vector.get(c).bits() == value.bits()
}

// However a vector came by its values, each is between its entry's ends, or is a NaN with no
// bounds.
pub fn is_within_bounds(vector: Vector, name: Str) -> Bool {
  claim if succeeds { result }

  value = vector.get(name)
  bounds = vector.bounds_of(name)
  if value.is_nan() {
    return bounds.lower == -F64.infinity() and bounds.upper == F64.infinity()
  }

  bounds.lower <= value <= bounds.upper
}

// The solver's lists are exact: NaN aside, a free vector unpacks just when it's within them.
pub fn unpack_by_the_lists(edit vector: Vector, free: [F64]) {
  spec lower = (old vector).lower_ends()
  spec upper = (old vector).upper_ends()

  claim if free.size == lower.size and (every value in free { not value.is_nan() }) {
    succeeds == every position, value in free { lower[position] <= value <= upper[position] }
  }

  vector.unpack(free)
}

// Whatever numbers a solver proposes, they unpack once they've been moved within bounds.
pub fn clamp_then_unpack(edit vector: Vector, free: [F64]) {
  claim if free.size == (old vector).free_size() and (every value in free { not value.is_nan() }) {
    succeeds
  }

  vector.unpack(vector.clamped(free))
}

// A solver can't take an entry past the ends that were given for one that's tied to it, whether
// the tie is made before the bound or after it.
pub fn bound_a_chain(
  edit declared: Declaration,
  a: Str,
  b: Str,
  c: Str,
  lower: F64,
  upper: F64,
  free: [F64],
) -> F64 {
  claim if succeeds and lower.is_finite() { lower <= result <= upper }

  declared.tie(a, b)
  declared.bound(a, lower, upper)
  declared.tie(c, b)
  var vector = Vector.new(declared)
  vector.unpack(free)
  vector.get(c)
}

// Carrying with renames gives the same vector as carrying without them from `twin`, whose entries
// have the earlier values and have always had the new names.
pub fn carry_as_if_always_named(
  later: Vector,
  earlier: Vector,
  renames: [Rename],
  twin: Vector,
) -> ProofOnly<Bool> {
  claim if succeeds and twin.is_twin_of(earlier, renames) { result }

  var renamed = copy later, plain = copy later
  _ = renamed.carry_with_renames_lossy(earlier, renames)
  _ = plain.carry_from_lossy(twin)
  proof later.twins_carry_alike(earlier, renames, twin, renamed, plain)
  proof_only(identical(renamed, plain))
}

// If a list of renames is accepted, so is any other order of it, and they give the same vector.
pub fn carry_in_another_order(
  later: Vector,
  earlier: Vector,
  renames: [Rename],
  reordered: [Rename],
) -> ProofOnly<Bool> {
  claim if is_permutation(renames, reordered) and earlier.layout.can_rename(later.layout, renames) {
    succeeds and result
  }

  proof earlier.layout.routes_ignore_order(later.layout, renames, reordered)
  var one = copy later, other = copy later
  _ = one.carry_with_renames_lossy(earlier, renames)
  _ = other.carry_with_renames_lossy(earlier, reordered)
  proof_only(identical(one, other))
}
