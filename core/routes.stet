// Works out where a carry sends each entry of an earlier layout, with or without renames.

part of layout

// Where a carry sends one earlier entry. A target is the offset of the entry that has its name in
// the later layout, or its new name if a rename covers it.
internal type Route =
  | by_name(target: Size)
  | renamed(target: Size)
  // Another entry is renamed to the same target, and that one's value is written there instead.
  | replaced(target: Size)
  // No rename covers the entry, and no entry has its name.
  | gone
  // The rename with this number covers the entry, and no entry has the name that it gives it.
  | no_counterpart(rename: Size)

internal fn Route.target(self) -> Size? {
  match self {
    :by_name(target) | :renamed(target) | :replaced(target) => target
    :gone | :no_counterpart(_) => none
  }
}

// The entry that the earlier value is written to. A replaced one has a target, but isn't written.
internal fn Route.written_to(self) -> Size? {
  claim result == if self is :replaced(_) { none } else { @target() }

  if self is :by_name(target) | :renamed(target) { target } else { none }
}

// Returns each entry's route in a carry without renames.
internal fn Layout.routes_by_name(self, other: Layout) -> List<Route> {
  claim @has_routes(result, other, [])
  claim every route in result { route is :by_name(_) | :gone }

  List.filled_by(@size, offset => @route_by_name(other, offset))
}

// Matching the entry's indexes is quicker than spelling its name and reading that. Inlining
// this takes about a tenth off a carry's work.
inline fn Layout.route_by_name(self, other: Layout, offset: Size) -> Route {
  require offset < @size

  claim other.matches(result.target(), @spelled(offset)) and result is :by_name(_) | :gone

  number = @find_member(offset)
  member = @members[number]
  proof @namesake_is_counterpart(other, number, offset)
  namesake = other.members[other.member_numbers.get(member.name) else return :gone]
  :by_name(member.whole().counterpart(offset, namesake.whole()) else return :gone)
}

// Like routes_by_name, but an entry that a rename covers is looked for under its new name.
internal fn Layout.routes_to(self, other: Layout, renames: [Rename]) -> List<Route> fails Problem {
  claim succeeds == @can_rename(other, renames)
  claim if fails problem { @faults_renames(problem, other, renames) }
  claim if succeeds {
    @has_routes(result, other, renames) and has_replacements(result)
  }

  claim if succeeds {
    every offset, route in result {
      (route is :replaced(_)) == @is_replaced(offset, result, renames)
    }
  }

  var routes = @renamed_routes(other, renames)
  for offset in 0..@size {
    if routes[offset] is :gone { routes[offset] = @route_by_name(other, offset) }
  }

  mark_replaced(edit routes)
  routes
}

// Returns the routes of the entries that the renames cover, and `gone` for the others.
fn Layout.renamed_routes(self, other: Layout, renames: [Rename]) -> List<Route> fails Problem {
  claim succeeds == @can_rename(other, renames)
  claim if fails problem { @faults_renames(problem, other, renames) }
  claim if succeeds {
    result.size == @size and every offset, route in result {
      if is_renamed(@spelled(offset), renames) {
        route is :renamed(_) | :no_counterpart(_)
          and other.is_route(route, @spelled(offset), renames)
      } else {
        route is :gone
      }
    }
  }

  var routes = List<Route>.filled(@size, :gone)
  for number, rename in renames {
    invariant every i in 0..@size {
      (routes[i] is :gone) == not is_renamed(@spelled(i), renames[..number])
    }

    invariant every i in 0..@size {
      routes[i] is :gone
        or (routes[i] is :renamed(_) | :no_counterpart(_)
          and other.is_route(routes[i], @spelled(i), renames))
    }

    earlier = @select(rename.from) else fail :unknown_earlier_name(rename.from)
    later = other.select(rename.to) else fail :unknown_new_name(rename.to)
    prove every i in 0..@size {
      rename.covers(@spelled(i)) == (earlier.start <= i < earlier.start + earlier.size)
    } by {
      @part_has_its_entries(rename.from, i)
    }

    proof @part_is_well_formed(rename.from)
    spec before = routes
    for offset in earlier.start..earlier.start + earlier.size {
      invariant every i in 0..@size {
        if earlier.start <= i < offset {
          routes[i] is not :gone and before[i] is :gone
        } else {
          routes[i] == before[i]
        }
      }

      if routes[offset] is not :gone { fail :renamed_twice(@entry_name(offset)) }
      proof @counterpart_has_new_name(other, rename, offset)
      routes[offset] = if earlier.counterpart(offset, later) is some(target) {
        :renamed(target)
      } else {
        :no_counterpart(number)
      }
    }
  }

  routes
}

// Renames can send several entries to one target. The first of them that's renamed replaces the
// others.
fn mark_replaced(edit routes: List<Route>) {
  proved require every route in routes { route is not :replaced(_) }

  spec before = old routes

  claim routes.size == before.size and every offset, route in before {
    if route.target() is some(target) and is_outranked(before, offset) {
      routes[offset] == :replaced(target)
    } else {
      routes[offset] == route
    }
  }

  claim has_replacements(routes)

  // The renamed entries claim their targets first, and then the others get what's left.
  var claimed = OffsetSet.new()
  for offset in 0..routes.size {
    invariant every own: Size {
      claimed.has(own) == any i in 0..offset { before[i] == :renamed(own) }
    }

    invariant every i in 0..routes.size {
      if i < offset and before[i] is :renamed(own) and is_outranked(before, i) {
        routes[i] == :replaced(own)
      } else {
        routes[i] == before[i]
      }
    }

    invariant every own: Size {
      if claimed.has(own) {
        any i in 0..offset { routes[i] == :renamed(own) }
      }
    }

    if routes[offset] is :renamed(target) {
      if claimed.has(target) { routes[offset] = :replaced(target) } else { claimed.add(target) }
    }
  }

  for offset in 0..routes.size {
    if routes[offset] is :by_name(target) and claimed.has(target) {
      routes[offset] = :replaced(target)
    }
  }
}

// For one of this part's entries, returns the offset of the entry that has the same indexes and
// inner name in another part, if there is one.
fn Selection.counterpart(self, offset: Size, other: Selection) -> Size? {
  proved require @start <= offset < @start + @size, @is_array(), other.is_array()

  spec tail = tail_at(@shape, @group, offset - @start)
  spec item = item_size(@group)
  spec other_item = item_size(other.group)

  claim if offset_of_tail(other.shape, other.group, tail) is some(at) {
    result == other.start + at
  } else {
    result is none
  }

  if @shape.size != other.shape.size { return none }
  var rest = offset - @start, stride: Int = @size
  var start: Size = other.start, other_stride: Size = other.size
  for axis, length in @shape {
    invariant stride == volume(@shape[axis..], item) and 0 <= rest < stride
    invariant other_stride == volume(other.shape[axis..], other_item)
    invariant offset_in_item(@shape[axis..], item, rest)
      == offset_in_item(@shape, item, offset - @start)
    invariant fit(indexes_at(@shape[axis..], item, rest), other.shape[axis..])
      == fit(tail.indexes, other.shape)
    invariant start
        + start_of(indexes_at(@shape[axis..], item, rest), other.shape[axis..], other_item)
      == other.start + start_of(tail.indexes, other.shape, other_item)

    proof row_is_inside(0, length, volume(@shape[axis + 1..], item))
    stride /= length
    index = rest / stride
    if index >= other.shape[axis] { return none }
    proof row_is_inside(index, other.shape[axis], volume(other.shape[axis + 1..], other_item))
    rest %= stride
    other_stride /= other.shape[axis]
    start += index * other_stride
  }

  group = @group else return if other.group is none { start } else { none }
  start + try (try other.group).find_entry(group.entry_name(rest))
}
