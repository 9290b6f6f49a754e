// Reading the number that a coordinator has typed for a sketch.
import calls
import ../../src/contest { SketchNumber }

// It's none if the field is blank, and the server then draws one.
pub fn number_in(typed: Str) -> SketchNumber? {
  if typed.is_blank() { return none }
  if typed.trim().to_int() is some(whole) and SketchNumber.of(whole) is some(number) {
    return number
  }

  fail calls.invalid("Choose a number from 1 to 99.")
}
