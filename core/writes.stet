// Checks values before they're written to entries, whether they're frozen in a declaration or set
// in a vector.
//
// The order of the checks is a rule, since it decides which fault is reported. Entries are checked
// in turn, each for a frozen value that would change, then for its bounds, and then against the
// earlier entries that are tied to it.

import ./bounds { Bounds }
import ./floats { is_same }
import ./layout { Layout }
import ./problem { Entry, Problem }

// What an entry allows. A frozen one only takes the value that it has, which is within its bounds.
// `chain` is any number that free entries share just when they're tied.
pub type Access = frozen(value: F64) | free(bounds: Bounds, chain: Size)

// Checks a value for one entry by itself. `name` is only called to word a refusal.
pub inline fn Access.check(self, value: F64, name: fn() -> Text) fails Problem {
  match self {
    :frozen(held) => if not is_same(held, value) {
      fail :frozen(Entry { name: name(), value: held })
    }
    :free(bounds, _) => if not bounds.contains(value) {
      fail :out_of_bounds(Entry { name: name(), value }, bounds)
    }
  }
}

// Values for a layout's entries from `start` on.
pub type Write {
  layout: read Layout,
  start: Size,
  values: [F64],
  // For each chain that's been checked, the index of the first value that's meant for it.
  pub readonly first_values: Map<Size, Size>,
}

pub fn Write.new(layout: Layout, start: Size, values: [F64]) -> Write {
  Write { layout, start, values, first_values: Map() }
}

// Checks the value at an index, once those before it have passed. Both checks are inlined, since
// they run for every entry.
pub inline fn Write.check(edit self, index: Size, access: Access) fails Problem {
  value = @values[index]
  access.check(value, () => @layout.entry_name(@start + index))
  :free(_, chain) = access else return
  first = @first_values.get_or_insert(chain, index)
  if first != index and not is_same(@values[first], value) {
    fail :tied(@entry(first), @entry(index))
  }
}

fn Write.entry(self, index: Size) -> Entry { @layout.entry(@start + index, @values[index]) }
