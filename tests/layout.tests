import flatvec { Layout, array, group, groups, matrix, scalar, series }
import ./samples { Sample, names_of, parts_of }

fn orbit() -> Layout {
  Layout.new([
    group("rates", [scalar("drag"), group("spin", [scalar("up")])]),
    matrix("coupling", 2, 3),
    series("unused", 0),
    groups("bodies", [2], [scalar("mass"), series("position", 2)]),
  ])
}

test "entries are in the order of their declaration, and the last index varies fastest" {
  layout = orbit()
  expect List.filled_by(layout.size, offset => layout.name_at(offset) else "?") == [
    "rates.drag", "rates.spin.up",
    "coupling[0,0]", "coupling[0,1]", "coupling[0,2]",
    "coupling[1,0]", "coupling[1,1]", "coupling[1,2]",
    "bodies[0].mass", "bodies[0].position[0]", "bodies[0].position[1]",
    "bodies[1].mass", "bodies[1].position[0]", "bodies[1].position[1]",
  ]
}

test "an offset outside the vector has no name" {
  expect orbit().name_at(each(-1, 14, Int.min_value(), Int.max_value())) is none
  expect Layout.new([]).name_at(0) is none
}

test "the names are those of a plain listing" (samples: List<Sample>) {
  parts = parts_of(samples)
  layout = Layout.new(parts)
  names = names_of(parts)
  expect layout.size == names.size
  for offset, name in names { expect layout.name_at(offset) == name }
}

test "a name that could be mistaken for a path is refused" {
  name = each("", "a.b", "a[0", "a]")
  expect Layout.new([group("outer", [scalar(name)])]) fails :bad_name(_)
}

test "a name may be used again only in another group" {
  expect Layout.new([scalar("k"), group("rates", [scalar("k")])]).size == 2
  expect Layout.new([group("rates", [scalar("k"), series("k", 0)])]) fails :duplicate_name(
    "rates.k"
  )
}

test "a negative size is refused" {
  expect Layout.new([matrix("m", each(-2, 0, 2), -2)]) fails :negative_size("m")
}

test "a layout holds up to 2^32 entries" {
  largest = matrix("m", 65_536, 65_536)
  huge = Int.max_value()
  expect Layout.new([largest]).name_at((1 << 32) - 1) == "m[65535,65535]"
  expect Layout.new([largest, scalar("more")]) fails :too_large("more")
  expect Layout.new([groups("pair", [2], [largest])]) fails :too_large("pair")
  expect Layout.new([matrix("m", 2, huge)]) fails :too_large("m")
  expect Layout.new([array("empty", [huge, huge, 0])]).size == 0
}
