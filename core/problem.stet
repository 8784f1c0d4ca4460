// The reasons why a call can be refused.

pub type Problem =
  | bad_name(name: Text)
  | duplicate_name(name: Text)
  | negative_size(name: Text)
  | too_large(name: Text)
  | unknown_name(name: Text)
  | not_an_entry(name: Text)

Problem is Shown {
  fn text(self) -> Text {
    match self {
      :bad_name(name) => "\"{name}\" can't name a part, since it's empty or has a dot or a bracket"
      :duplicate_name(name) => "{name} is declared twice"
      :negative_size(name) => "{name} has an axis of negative size"
      :too_large(name) => "{name} takes the vector past 2^32 entries"
      :unknown_name(name) => "nothing is named \"{name}\""
      :not_an_entry(name) => "{name} is an array or a group, and not one entry"
    }
  }
}
