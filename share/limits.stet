// The limits of a round's wall, which the page needs too.

pub const highest_number = 99

// With fewer, an artist who ruled out their own sketch would be left with the lead's.
pub const fewest_sketches = 3
