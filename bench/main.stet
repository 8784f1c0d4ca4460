// Times each call on three square matrices: one that is symmetric, one that is tied to it and one
// that is frozen. Then it times those that bounds affect, with every entry bounded. The argument is
// their side.

import flatvec { Declaration, Vector, matrix, rename }

fn timed<E>(label: Str, work: fn() fails E) fails E {
  start = Clock.monotonic()
  work()
  Console.print("{label.pad_end(16)}{(Clock.monotonic() - start).ms()} ms")
}

fn main() -> u8 {
  side = Env.args().first()?.to_int() else {
    Log.line("give the side of the matrix, such as 1000")
    return 2
  }

  var declared = Declaration.new(["m", "tied", "frozen"].map(name => matrix(name, side, side)))
  Console.print("{declared.layout.size.with_commas()} entries")
  timed("tie", () => {
    for row in 0..side {
      for column in 0..row { declared.tie("m[{row},{column}]", "m[{column},{row}]") }
    }
  })

  timed("tie_parts", () => declared.tie_parts("m", "tied"))
  timed("freeze_part", () => declared.freeze_part("frozen", List.filled(side * side, 1.0)))

  var vector = Vector.new(Declaration.new([]))
  timed("Vector.new", () => { vector = Vector.new(declared) })
  timed("pack, unpack", () => vector.unpack(vector.pack()))
  var values = List<F64>()
  timed("values", () => { values = vector.values() })
  timed("set_values", () => vector.set_values(values))
  timed("pack_gradient", () => { _ = vector.pack_gradient(values) })
  timed("free_names", () => { _ = vector.free_names() })
  timed("thaw", () => declared.thaw("frozen"))
  var later = Vector.new(declared)
  timed("carry_from", () => later.carry_from(vector))
  swapped = [rename("m", "tied"), rename("tied", "m")]
  timed("carry, renamed", () => later.carry_with_renames(vector, swapped))
  rows = List.filled_by(side, row => rename("m[{row}]", "frozen[{row}]"))
  timed("rows, lossy", () => { _ = later.carry_with_renames_lossy(vector, rows) })

  Console.print("With bounds")
  timed("bound", () => {
    for name in ["m", "frozen"] { declared.bound(name, 0.5, 2.0) }
  })

  timed("Vector.new", () => { later = Vector.new(declared) })
  timed("ends", () => { _ = (later.lower_ends(), later.upper_ends()) })
  timed("pack, unpack", () => later.unpack(later.pack()))
  timed("clamped", () => { _ = later.clamped(later.pack()) })
  timed("names at ends", () => { _ = later.free_names_at_ends() })
  timed("set_values", () => later.set_values(later.values()))
  timed("carry, lossy", () => { _ = later.carry_from_lossy(vector) })
  timed("tie_parts", () => declared.tie_parts("tied", "frozen"))
  timed("freeze_part", () => declared.freeze_part("frozen", List.filled(side * side, 1.0)))
  timed("unbound", () => declared.unbound("m"))
  0
}
