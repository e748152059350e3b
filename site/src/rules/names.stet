// People and judges' logs know a record by its name, so no two in one list may share it.
import unicode
import ./refusal { Refusal }

// Returns the name without the spaces round it, unless it's blank or is one of `others`.
pub fn free_name(typed: Str, others: [Text]) -> Text {
  name = unicode.trim(typed)
  if name.is_empty() { fail Refusal.blank_name }
  if others.any(other => is_same_name(other, name)) { fail Refusal.name_taken(name) }
  name
}

pub fn is_same_name(a: Str, b: Str) -> Bool { unicode.name_key(a) == unicode.name_key(b) }

pub fn are_fit_names(names: [Text]) -> Bool {
  not names.any(name => unicode.trim(name).is_empty())
    and Set.of(names.map(name => unicode.name_key(name))).size == names.size
}
