// The times when a recording's voices stop.
import ./timing { Millis }

pub const shortest_hush = 300  // milliseconds

// A whole run of quiet milliseconds. It includes its start, but not its end.
pub data Hush { start: Millis, end: Millis } where end - start >= shortest_hush

// They're in order, and something loud comes between each two.
pub type Hushes = List<Hush> where every at in 1..it.size { it[at - 1].end < it[at].start }
