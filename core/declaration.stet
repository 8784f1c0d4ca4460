// Lets the user tie and freeze entries by name.

import ./floats { is_same }
import ./layout { Layout, Part }
import ./marks { Marks }
import ./problem { Entry, Problem }

// A vector's parts, and which of their entries are tied or frozen.
pub type Declaration { pub readonly layout: Layout, internal readonly marks: Marks }

// Declares the parts, with nothing tied or frozen.
pub fn Declaration.new(parts: [Part]) -> Declaration fails Problem {
  claim if succeeds { result.marks.is_blank() }

  Declaration { layout: Layout.new(parts), marks: Marks.new() }
}

// Makes two entries share a value, along with all that's already tied to either. If one is frozen,
// they all are. It's refused if they're frozen at different values.
pub fn Declaration.tie(edit self, first: Str, second: Str) fails Problem {
  spec before = old @marks

  claim identical(@layout, old @layout)
  claim if fails { @marks.means_the_same(before) }
  claim if @layout.offset_of(first) returns a and @layout.offset_of(second) returns b {
    if before.are_frozen_apart(a, b) {
      fails :frozen_apart(one, other) and one.name == first and other.name == second
    } else {
      succeeds and @marks.adds_tie(before, a, b)
    }
  }

  a = @layout.offset_of(first)
  b = @layout.offset_of(second)
  @marks.tie(a, b) catch clash {
    fail :frozen_apart(
      Entry { name: first, value: clash.first },
      Entry { name: second, value: clash.second },
    )
  }
}

// Fixes an entry at a value, along with all that's tied to it. It's refused if the entry is already
// frozen at another value, which may have come through a tie that the caller has overlooked.
pub fn Declaration.freeze(edit self, name: Str, value: F64) fails Problem {
  spec before = old @marks

  claim identical(@layout, old @layout)
  claim if fails { @marks.means_the_same(before) }
  claim if @layout.offset_of(name) returns offset {
    if before.frozen_at(offset) is some(held) and not identical(held, value) {
      fails :frozen(_)
    } else {
      succeeds and @marks.sets_frozen(before, offset, value)
    }
  }

  offset = @layout.offset_of(name)
  if @marks.frozen_value(offset) is some(held) and not is_same(held, value) {
    fail :frozen(Entry { name, value: held })
  }

  @marks.freeze(offset, value)
}

// Frees an entry or a whole part, along with all that's tied to it. The ties remain.
pub fn Declaration.thaw(edit self, name: Str) fails Problem {
  span = @layout.span_of(name)
  for offset in span.start..span.end { @marks.thaw(offset) }
}
