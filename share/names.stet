// How names are compared.
import unicode

// Two names are the same if their keys are. A key leaves out letter case and spaces.
pub fn name_key(name: Str) -> Text { unicode.name_key(without_spaces(name)) }

// That includes those that have no width.
pub fn without_spaces(name: Str) -> Text {
  unicode.split_where(name, c => c.is_space() or unicode.is_default_ignorable(c)).join("")
}
