// A rename, and the name that it gives an entry. Only a loss needs that name spelled, to say what
// the later layout lacks. routes.stet finds where renamed entries go.

part of layout

// The name of an entry or a part in an earlier layout, and its name in a later one.
pub data Rename { from: Text, to: Text }

// Says why this layout has no place for an earlier entry, unless it has one, or it's just that the
// name is no longer declared.
internal fn Layout.removal_of(self, name: Str, route: Route, renames: [Rename]) -> Removal? {
  claim if route.target() is not none {
    result is none
  } else if @is_route(route, name, renames) {
    @is_removal(result, name, renames)
  }

  match route {
    :no_counterpart(number) => :no_counterpart(renames[number].new_name_of(name))
    :gone => if @select(name) is none { none } else { :not_one_entry }
    :by_name(_) | :renamed(_) | :replaced(_) => none
  }
}

// The entry has to be one that the rename covers, and `to` has to be well formed.
fn Rename.new_name_of(self, name: Str) -> Text {
  claim if @covers(name) { result == @applied_to(name) }

  (indexes, inner) = split_tail(name, @from)
  var new = ""
  add_with_tail(edit new, @to, indexes, inner)
  new
}

// Returns the indexes and the inner name that follow a part's name in that of one of its entries.
fn split_tail(entry_name: Str, part_name: Str) -> (List<Int>, Str?) {
  decreases part_name.size

  claim if tail_after(entry_name, part_name) is some(tail) { tail.is_made_of(result.0, result.1) }

  (entry_step, entry_rest) = entry_name.cut('.')
  (part_step, part_rest) = part_name.cut('.')
  if part_rest is some(inner_part) {
    // allow(deep-input): a name that has been found is no deeper than the layout's groups.
    return split_tail(entry_rest else panic("the entry is in the part"), inner_part)
  }

  var indexes = indexes_in(entry_step)
  indexes.remove_range(0, indexes_in(part_step).size)
  (indexes, entry_rest)
}

// The part's own indexes are spelled afresh, since they may have spaces and leading zeros.
fn add_with_tail(edit name: Text, part_name: Str, indexes: [Int], inner: Str?) {
  decreases part_name.size

  claim every tail: Tail {
    if tail.is_made_of(indexes, inner) { name == old name + with_tail(part_name, tail) }
  }

  (step, rest) = part_name.cut('.')
  name.add(step.cut('[').0)
  if rest is some(inner_part) {
    add_indexes(edit name, indexes_in(step))
    name.push('.')

    // allow(deep-input): a name that has been found is no deeper than the layout's groups.
    add_with_tail(edit name, inner_part, indexes, inner)
  } else {
    add_indexes(edit name, indexes_in(step) + indexes)
    if inner is some(inner_name) {
      name.push('.')
      name.add(inner_name)
    }
  }
}
