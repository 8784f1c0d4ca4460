// The reasons why a call can be refused.

import ./bounds { Bounds }
import ./floats { is_same }

pub data Entry { name: Text, value: F64 }

pub data BoundedEntry { name: Text, bounds: Bounds }

// Interpolation would print -0 as 0, and a message would then call two zeros different.
fn Entry.value_text(self) -> Text {
  if is_same(@value, -0.0) { "-0" } else { "{@value}" }
}

// A value that couldn't be carried over to a changed declaration.
pub data Loss {
  entry: Entry,
  cause: Cause,
  // Says more about a removed entry whose earlier name may still be declared.
  removal: Removal? = none,
}

pub type Removal =
  // A rename covers the entry, and no entry has the name that it gives it.
  | no_counterpart(new_name: Text)
  // No rename covers the entry, and its name now finds an array or a group.
  | not_one_entry

pub table Cause | phrase: Str {
  removed       | "is no longer declared"
  frozen        | "is now frozen at another value"
  tied          | "is now tied to an entry with another value"
  out_of_bounds | "is now out of bounds"
  replaced      | "is now replaced by a renamed entry"
}

pub Loss is Shown {
  fn text(self) -> Text {
    was = "{@entry.name} was {@entry.value_text()}"
    match @removal {
      none => "{was}, and {@cause.phrase}"
      some(:no_counterpart(new_name)) => "{was}, and the new vector has no entry {new_name}"
      some(:not_one_entry) => "{was}, and is no longer one entry"
    }
  }
}

pub type Problem =
  | bad_name(name: Text)
  | duplicate_name(name: Text)
  | negative_size(name: Text)
  | too_large(name: Text)
  | unknown_name(name: Text)
  | not_an_entry(name: Text)
  | frozen(entry: Entry)
  | frozen_apart(first: Entry, second: Entry)
  | wrong_size(expected: Size, given: Size)
  | tied(first: Entry, second: Entry)
  | different_shapes(first: Text, second: Text)
  | would_lose(loss: Loss)
  | bad_ends(name: Text, lower: F64, upper: F64)
  | no_overlap(entry: BoundedEntry, given: Bounds)
  | excludes_frozen(entry: Entry, given: Bounds)
  | out_of_bounds(entry: Entry, bounds: Bounds)
  | bounded_apart(first: BoundedEntry, second: BoundedEntry)
  | frozen_outside(frozen: Entry, bounded: BoundedEntry)
  | renamed_twice(name: Text)
  | unknown_earlier_name(name: Text)
  | unknown_new_name(name: Text)

Problem is Shown {
  fn text(self) -> Text {
    match self {
      :bad_name(name) => "\"{name}\" can't name a part, since it's empty or has a dot or a bracket"
      :duplicate_name(name) => "{name} is declared twice"
      :negative_size(name) => "{name} has an axis of negative size"
      :too_large(name) => "{name} takes the vector past 2^32 entries"
      :unknown_name(name) => "nothing is named \"{name}\""
      :not_an_entry(name) => "{name} is an array or a group, and not one entry"
      :frozen(entry) => "{entry.name} is frozen at {entry.value_text()}"
      :frozen_apart(a, b) =>
        "can't tie {a.name}, frozen at {a.value_text()}, to {b.name}, frozen at {b.value_text()}"
      :wrong_size(expected, given) =>
        "expected {expected.with_noun("value", "values")}, but got {given}"
      :tied(a, b) =>
        "{a.name} and {b.name} are tied, so they can't be {a.value_text()} and {b.value_text()}"
      :different_shapes(a, b) => "can't tie {a} to {b}, which has another shape"
      :would_lose(loss) => "a value would be lost: {loss}"
      :bad_ends(name, lower, upper) =>
        "can't bound {name} from {lower} to {upper}, since an end is NaN or they're out of order"
      :no_overlap(entry, given) =>
        "can't bound {entry.name} {given}, since it's already bounded {entry.bounds}"
      :excludes_frozen(entry, given) =>
        "can't bound {entry.name} {given}, since it's frozen at {entry.value_text()}"
      :out_of_bounds(entry, bounds) =>
        "{entry.name} can't be {entry.value_text()}, since it's bounded {bounds}"
      :bounded_apart(a, b) =>
        "can't tie {a.name}, bounded {a.bounds}, to {b.name}, bounded {b.bounds}"
      :frozen_outside(a, b) =>
        "can't tie {a.name}, frozen at {a.value_text()}, to {b.name}, bounded {b.bounds}"
      :renamed_twice(name) => "{name} is covered by two renames"
      :unknown_earlier_name(name) => "the earlier vector has nothing named \"{name}\""
      :unknown_new_name(name) => "the new vector has nothing named \"{name}\""
    }
  }
}

pub fn check_size(values: [F64], expected: Size) fails Problem {
  if values.size != expected { fail :wrong_size(expected, given: values.size) }
}
