// The limits on what a timeline is given. The spec functions have their own copies of these
// numbers, so that a slip here fails a proof. refusals.stet and README.md spell them out too.

pub const max_rate = 1_000_000

// This is for each of the two lists.
pub const max_changes = 10_000

pub const last_position = 1_000_000
pub const max_tempo = 10_000
pub const max_tempo_numerator = 1_000_000_000

pub const last_bar = 1_000_000
pub const max_beats = 1_000
pub const max_unit = 1_000

pub const max_grid = 1_000_000_000

// How many steps a grid has to the whole note.
pub type Grid = Int where 1 <= it <= max_grid
