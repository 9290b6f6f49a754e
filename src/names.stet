// Comparing the names of people and of characters.
import unicode

// Two names count as the same if this is equal. It goes by what a browser shows, which is one gap
// for any run of spaces, and nothing for some characters.
pub fn key(name: Str) -> Text {
  var shown = ""
  for char in name.chars {
    if not unicode.is_default_ignorable(char) { shown.push_char(char) }
  }

  unicode.name_key(unicode.words(shown).join(" "))
}

const right_to_left_override = "\u{202e}"

// Whether it shows anything, and in the order that it's spelled.
pub fn is_readable(name: Str) -> Bool {
  not key(name).is_empty() and not name.contains(right_to_left_override)
}
