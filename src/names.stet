// Comparing the names of people and of characters.
import unicode

// Two names count as the same if this is equal.
pub fn key(name: Str) -> Text { unicode.name_key(name) }
