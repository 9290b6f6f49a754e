// A sketch's number can't be higher than this. No file of the page imports it, but it has to be in
// share/, since it's in the `where` of SketchNumber, which the page uses.
pub const highest_number = 99
