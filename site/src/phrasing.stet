// How several screens write people's names.
import ../../src/roster { Candidate }

pub fn label_for(person: Candidate) -> Text { "{person.name} ({person.role.name})" }

pub fn in_words(names: [Text]) -> Text {
  if names.size < 2 { return names.join("") }
  "{names[..names.size - 1].join(", ")} and {names[names.size - 1]}"
}
