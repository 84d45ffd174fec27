// The sizes and times that apply to every caller's lines, whether it has a stream of its own, feeds
// one or watches one.

// In bytes. Lines are written once this many have gathered. The quota sets memory aside for each
// caller to match.
pub const batch_size = 3500

// How long a caller may take none of the lines that are waiting for it.
pub const max_stall = 1m
