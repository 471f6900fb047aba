// Refuses text that would show nothing, as an answer, a note, a reply, a question or a name.
import calls
import unicode

// `is_blank` misses control characters, and most formatting ones.
pub fn shows_nothing(text: Str) -> Bool {
  for character in text.chars {
    is_hidden = character.is_space()
      or unicode.category(character) is :control | :format
      or unicode.is_default_ignorable(character)
    if not is_hidden { return false }
  }

  true
}

// This isn't in a saved type's `where`, since what an earlier release saved still has to be read.
pub fn check_shows(text: Str, field: Str) {
  if shows_nothing(text) {
    fail calls.invalid("Write something here first.", field: field)
  }
}
