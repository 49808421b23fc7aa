// What's assumed unless an option says otherwise. The command and the tests both start from these.
import ./units { Minimum }

pub const minimum: Minimum = 15  // Its line in --help repeats this, and a test compares the two.
pub const max_gap = 2h
pub const noise = 10
pub const night_starts = 0
pub const night_ends = 4
pub const leak_rate = 20
pub const pump_rate = 1000
pub const drive = 5m
pub const trip = 3h
