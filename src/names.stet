// Checking and comparing the names of people and of characters.
import calls
import unicode

// Two names count as the same if this is equal. It goes by what a browser shows, which is one gap
// for any run of spaces, and nothing for some characters.
pub fn key(name: Str) -> Text {
  var shown = ""
  for char in name.chars {
    if not unicode.is_default_ignorable(char) { shown.push_char(char) }
  }

  unicode.name_key(unicode.words(shown).join(" "))
}

// Refuses a name unless it shows something, on one line, and in the order that it's spelled. It's
// only for new names, since those that are already saved have to keep working.
pub fn check_readable(name: Str, field: Str) {
  if key(name).is_empty() or name.chars.any(is_misleading) {
    fail calls.invalid("Enter a name that can be read.", field: field)
  }
}

fn is_misleading(char: Char) -> Bool {
  is_line_break = char is '\n'..='\r' | '\u{85}' | '\u{2028}' | '\u{2029}'
  is_blank = char is '\u{2800}' | '\u{fffc}'
  sets_direction =
    char is '\u{61c}' | '\u{200e}' | '\u{200f}' | '\u{202a}'..='\u{202e}' | '\u{2066}'..='\u{2069}'
  is_line_break or is_blank or sets_direction
}
