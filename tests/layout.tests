import flatvec { Layout, Span, array, group, groups, matrix, scalar, series }
import ./samples { Sample, names_of, parts_of }

fn orbit() -> Layout {
  Layout.new([
    group("rates", [scalar("drag"), group("spin", [scalar("up")])]),
    matrix("coupling", 2, 3),
    series("unused", 0),
    groups("bodies", [2], [scalar("mass"), series("position", 2)]),
  ])
}

test "entries are in the order of their declaration, and the last index varies fastest" {
  expect orbit().names() == [
    "rates.drag", "rates.spin.up",
    "coupling[0,0]", "coupling[0,1]", "coupling[0,2]",
    "coupling[1,0]", "coupling[1,1]", "coupling[1,2]",
    "bodies[0].mass", "bodies[0].position[0]", "bodies[0].position[1]",
    "bodies[1].mass", "bodies[1].position[0]", "bodies[1].position[1]",
  ]
}

test "an offset outside the vector has no name" {
  expect orbit().name_at(each(-1, 14, Int.min_value(), Int.max_value())) is none
  expect Layout.new([]).name_at(0) is none
}

test "the names are those of a plain listing" (samples: List<Sample>) {
  parts = parts_of(samples)
  layout = Layout.new(parts)
  names = names_of(parts)
  expect layout.size == names.size
  for offset, name in names { expect layout.name_at(offset) == name }
}

test "a name that could be mistaken for a path is refused" {
  name = each("", "a.b", "a[0", "a]")
  expect Layout.new([group("outer", [scalar(name)])]) fails :bad_name(_)
}

test "a name may be used again only in another group" {
  expect Layout.new([scalar("k"), group("rates", [scalar("k")])]).size == 2
  expect Layout.new([group("rates", [scalar("k"), series("k", 0)])]) fails :duplicate_name(
    "rates.k"
  )
}

test "a negative size is refused" {
  expect Layout.new([matrix("m", each(-2, 0, 2), -2)]) fails :negative_size("m")
}

test "a layout holds up to 2^32 entries" {
  largest = matrix("m", 65_536, 65_536)
  huge = Int.max_value()
  expect Layout.new([largest]).name_at((1 << 32) - 1) == "m[65535,65535]"
  expect Layout.new([largest, scalar("more")]) fails :too_large("more")
  expect Layout.new([groups("pair", [2], [largest])]) fails :too_large("pair")
  expect Layout.new([matrix("m", 2, huge)]) fails :too_large("m")
  expect Layout.new([array("empty", [huge, huge, 0])]).size == 0
}

test "a name covers an entry, a row, an array or a group" {
  layout = orbit()
  expect layout.offset_of("bodies[1].position[0]") == 12
  expect layout.offset_of("coupling[1, 2]") == 7 and layout.offset_of("coupling[01,2]") == 7
  expect layout.span_of("rates.drag") == Span { start: 0, end: 1 }
  expect layout.span_of("coupling[1]") == Span { start: 5, end: 8 }
  expect layout.span_of("coupling") == Span { start: 2, end: 8 }
  expect layout.span_of("bodies[1]") == Span { start: 11, end: 14 }
  expect layout.span_of("unused") == Span { start: 8, end: 8 }
}

test "a name that's misspelled, malformed or out of range is refused" {
  name = each(
    "",
    ".",
    "drag",
    "rates.",
    ".rates",
    "rates..drag",
    "rates.drag.x",
    "rates[0]",
    "rates[]",
    "coupling[]",
    "coupling[",
    "coupling[0",
    "coupling[0,]",
    "coupling[0]x",
    "coupling[0][0]",
    "coupling[2]",
    "coupling[0,3]",
    "coupling[-1]",
    "coupling[0,0,0]",
    "coupling[0.0]",
    "coupling[18446744073709551616]",
    "unused[0]",
    "bodies.mass",
  )
  expect orbit().span_of(name) fails :unknown_name(_)
  expect orbit().offset_of(name) fails :unknown_name(_)
}

test "an array or a group isn't an entry, even if it has just one" {
  name = each("coupling", "coupling[0]", "unused", "bodies[0]", "rates.spin")
  expect orbit().offset_of(name) fails :not_an_entry(_)
}

test "every name leads back to its offset" (samples: List<Sample>) {
  layout = Layout.new(parts_of(samples))
  for offset, name in layout.names() { expect layout.offset_of(name) == offset }
}

test "the start of a name covers just the entries whose names start that way" (
  samples: List<Sample>,
  pick: u16,
) {
  parts = parts_of(samples)
  names = names_of(parts)
  if names.is_empty() { return }
  name = names[Int(pick) % names.size]
  for at, byte in name.bytes {
    if byte is not '.' | '[' | ',' { continue }
    span = Layout.new(parts).span_of(name[..at] + if byte == ',' { "]" } else { "" })
    expect names[span.start..span.end] == names.filter(other => other.starts_with(name[..=at]))
  }
}
