// A sketch's number can't be higher than this. The page tests that too.
pub const highest_number = 99
