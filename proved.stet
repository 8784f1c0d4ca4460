// Laws that take several calls to state. This file is only here for its proofs, and the package's
// users can't import it.

import ./flatvec { Declaration, Layout, Vector }

// Every offset has a name, and that name leads back to it. So no two offsets have the same one.
pub fn name_and_look_up(layout: Layout, offset: Int) -> Int? {
  claim if 0 <= offset < layout.size { succeeds and result == offset }

  name = try layout.name_at(offset)
  proof layout.name_leads_back(offset)
  layout.offset_of(name)
}

// Packing and then unpacking loses nothing: a vector that's declared the same way gets every value.
pub fn pack_then_unpack(source: Vector, edit target: Vector) {
  claim if (old target).is_declared_like(source) {
    succeeds
      and every i in 0..source.layout.size { identical(target.values()[i], source.values()[i]) }
  }

  target.unpack(source.pack())
}

// The ends of a chain have one position and one value, whatever was declared before and whatever
// the solver proposes.
pub fn tie_a_chain(edit declared: Declaration, a: Str, b: Str, c: Str, free: [F64]) -> Bool {
  claim if succeeds { result }

  declared.tie(a, b)
  declared.tie(b, c)
  var vector = Vector.new(declared)
  vector.unpack(free)
  vector.position_of(a) == vector.position_of(c) and vector.get(a).bits() == vector.get(c).bits()
}

// Freezing one end of a chain puts the other out of a solver's reach, whether a link is made before
// the freeze or after it.
pub fn freeze_a_chain(
  edit declared: Declaration,
  a: Str,
  b: Str,
  c: Str,
  value: F64,
  free: [F64],
) -> Bool {
  claim if succeeds { result }

  declared.tie(a, b)
  declared.freeze(a, value)
  declared.tie(c, b)
  var vector = Vector.new(declared)
  vector.unpack(free)
  vector.position_of(c) is none and vector.get(c).bits() == value.bits()
}
