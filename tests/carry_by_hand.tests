// A slow, plain carry for carry_generated.tests to compare the package's with. It works on the text
// of names, and must share no code with the carries that it checks.

import flatvec { Cause, Entry, Loss, Rename, Vector }
import ./helpers { refusal }
import ./samples { is_within }

pub fn entries_of(vector: Vector, names: [Text]) -> List<Entry> {
  values = vector.values()
  List.filled_by(names.size, i => Entry { name: names[i], value: values[i] })
}

// The name that a rename gives an entry, by editing its text, or none if it doesn't cover it.
pub fn name_after(change: Rename, name: Str) -> Text? {
  if name == change.from { return change.to }
  if name.strip_prefix("{change.from}.") is some(inner) { return "{change.to}.{inner}" }
  rest = try name.strip_prefix(opened(change.from))
  opened(change.to) + rest
}

// A part's name, ready for another index, as `x[` or `m[1,` is.
fn opened(name: Str) -> Text {
  if name.strip_suffix("]") is some(start) { "{start}," } else { "{name}[" }
}

// A plain carry, which sets one name at a time and lets the first value for a position stand.
// It returns each loss's cause and sentence.
pub fn carry_by_hand(
  edit later: Vector,
  later_names: [Text],
  entries: [Entry],
  renames: [Rename] = [],
) -> List<(Cause, Text)> {
  var names = List<Text>(), first_renamed = Map<Text, Int>()
  for i, entry in entries {
    if renames.filter_map(change => name_after(change, entry.name)).first() is some(name) {
      names.push(name)
      _ = first_renamed.get_or_insert(name, i)
    } else {
      names.push(entry.name)
    }
  }

  are_replaced =
    List.filled_by(names.size, i => first_renamed.get(names[i]) is some(first) and first != i)
  var taken = Set<Int>()
  for i, name in names {
    if are_replaced[i] or not later_names.has(name) { continue }
    if later.position_of(name) is some(position) and not taken.has(position) {
      taken.add(position)
      value = entries[i].value
      bounds = later.bounds_of(name)
      if is_within(value, bounds.lower, bounds.upper) { later.set(name, value) }
      if value < bounds.lower { later.set(name, bounds.lower) }
      if value > bounds.upper { later.set(name, bounds.upper) }
    }
  }

  var losses = List<(Cause, Text)>()
  for i, entry in entries {
    value = if entry.value.bits() == (-0.0).bits() { "-0" } else { "{entry.value}" }
    if not later_names.has(names[i]) {
      phrase = if renames.any(change => name_after(change, entry.name) is not none) {
        "the new vector has no entry {names[i]}"
      } else if refusal(() => { _ = later.get_part(entry.name) }) == "not refused" {
        "is no longer one entry"
      } else {
        "is no longer declared"
      }

      losses.push((:removed, "{entry.name} was {value}, and {phrase}"))
    } else if later.get(names[i]).bits() != entry.value.bits() {
      bounds = later.bounds_of(names[i])
      cause: Cause = if later.position_of(names[i]) is none {
        :frozen
      } else if not is_within(entry.value, bounds.lower, bounds.upper) {
        :out_of_bounds
      } else if are_replaced[i] {
        :replaced
      } else {
        :tied
      }

      losses.push((cause, "{entry.name} was {value}, and {cause.phrase}"))
    }
  }

  losses
}

// Losses in the form that carry_by_hand returns them.
pub fn described(losses: [Loss]) -> List<(Cause, Text)> {
  losses.map(loss => (loss.cause, "{loss}"))
}

// What a strict carry says, if a lossy one would have these losses.
pub fn refusal_for(losses: [(Cause, Text)]) -> Text {
  losses.first().map(loss => "a value would be lost: {loss.1}") else "not refused"
}
