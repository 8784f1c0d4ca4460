// Gives each set of tied entries that isn't frozen one position in the free vector.

import ./bounds { Bounds, unbounded }
import ./marks { Marks }
import ./writes { Access }

// Where an entry's value is.
pub type Slot = free(position: Size) | frozen(value: F64)

pub type Packing {
  // One for each offset.
  pub readonly slots: List<Slot>,
  // For each free position, the offset of the first entry that has it.
  pub readonly leaders: List<Size>,
  // One for each offset, unless nothing is bounded. Then it's empty, and costs no time or memory.
  bounds: List<Bounds>,
}
  claim is_numbered(@slots, @leaders)
  claim @bounds.is_empty()
    or (@bounds.size == @slots.size and every offset, slot in @slots {
      match slot {
        :free(position) => position < @leaders.size
          and @leaders[position] < @bounds.size
          and identical(@bounds[offset], @bounds[@leaders[position]])
        :frozen(value) => @bounds[offset].contains(value)
      }
    })

// The positions have no gaps, and are in the order of their first entries.
pub spec fn is_numbered(slots: [Slot], leaders: [Size]) -> Bool {
  (every offset, slot in slots {
    if slot is :free(position) { position < leaders.size and leaders[position] <= offset }
  })
    and (every position, offset in leaders {
      offset < slots.size and slots[offset] is :free(own) and own == position
    })
    and every position in 1..leaders.size { leaders[position - 1] < leaders[position] }
}

pub fn Slot.position(self) -> Size? {
  if self is :free(position) { position } else { none }
}

pub spec fn Slot.frozen_at(self) -> F64? {
  if self is :frozen(value) { value } else { none }
}

pub fn Packing.new(marks: Marks, size: Size) -> Packing {
  claim result.slots.size == size
  claim every i in 0..size { identical(result.slots[i].frozen_at(), marks.frozen_at(i)) }
  claim every i in 0..size { identical(result.bounds_at(i), marks.bounds_at(i)) }
  claim every i in 0..size {
    every j in 0..size {
      if result.slots[i] is :free(p) and result.slots[j] is :free(q) {
        (p == q) == marks.are_tied(i, j)
      }
    }
  }

  var slots = List<Slot>(), leaders = List<Size>()
  slots.reserve(size)
  entry_leaders = marks.leaders(size)
  for offset, leader in entry_leaders {
    invariant slots.size == offset and is_numbered(slots, leaders)
    invariant every i in 0..offset {
      if slots[i] is :free(p) { leaders[p] == marks.leader(i) }
    }

    if leader < offset {
      slots.push(slots[leader])
    } else if marks.frozen_under(leader) is some(value) {
      slots.push(:frozen(value))
    } else {
      slots.push(:free(leaders.size))
      leaders.push(offset)
    }
  }

  bounds: List<Bounds> = if marks.has_bounds() {
    entry_leaders.map(leader => marks.bounds_under(leader))
  } else {
    []
  }

  Packing { slots, leaders, bounds }
}

pub fn Packing.has_bounds(self) -> Bool { not @bounds.is_empty() }

pub fn Packing.bounds_at(self, offset: Int) -> Bounds {
  if @has_bounds() { @bounds[offset] } else { unbounded }
}

// The bounds that the entries at a free position share.
pub fn Packing.free_bounds(self, position: Int) -> Bounds { @bounds_at(@leaders[position]) }

pub fn Packing.access_at(self, offset: Int) -> Access {
  match @slots[offset] {
    :frozen(value) => :frozen(value)
    :free(position) => :free(@bounds_at(offset), chain: position)
  }
}
