// People and judges' logs know a record by its name, so no two in one list may share it.
import unicode
import ./refusal { Refusal }

// Returns the name without the spaces round it, unless it's blank or is one of `others`.
pub fn free_name(typed: Str, others: [Text]) -> Text {
  claim if succeeds { result == unicode.trim(typed) }
  claim if succeeds {
    not is_blank_name(result)
      and every other in others { unicode.name_key(other) != unicode.name_key(result) }
  }

  name = unicode.trim(typed)
  if is_blank_name(name) { fail Refusal.blank_name }
  if others.any(other => is_same_name(other, name)) { fail Refusal.name_taken(name) }
  name
}

pub fn is_blank_name(name: Str) -> Bool { unicode.trim(name).is_empty() }

pub fn is_same_name(a: Str, b: Str) -> Bool { unicode.name_key(a) == unicode.name_key(b) }

pub fn are_fit_names(names: [Text]) -> Bool {
  claim result
    == ((every name in names { not is_blank_name(name) })
      and names.all_distinct(name => unicode.name_key(name)))

  not names.any(name => is_blank_name(name))
    and Set.of(names.map(name => unicode.name_key(name))).size == names.size
}
