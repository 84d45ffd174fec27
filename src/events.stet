// What a caller streams. Times and lengths are in whatever unit the caller likes.

// These leave room for nanoseconds since 1970, and a time plus a few lengths still fits in an Int.
const max_time = 4_000_000_000_000_000_000
const max_length = 1_000_000_000_000_000_000

pub type Time = Int where -max_time <= it <= max_time
pub type Length = Int where 1 <= it <= max_length
pub type Grace = Int where 0 <= it <= max_length

// Where a window starts or ends.
pub type Edge = Int where -max_time - max_length <= it <= max_time + max_length

// Earlier than any time or edge. It's the marker of a feeder or a stream that has none yet.
pub const no_time = Int.min_value()

// Later than the end of any window's grace period.
pub const end_of_time = Int.max_value()

pub data Event { key: Text, time: Time, value: Int }
