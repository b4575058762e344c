// The loops of a wave or a sweep mostly wait for memory, so they ask for it early.

// A loop asks for an object's list this many objects early.
pub const list_lookahead = 16

// The object's block says where that list is, so it's needed earlier still.
pub const block_lookahead = 2 * list_lookahead

// About how many ends fit in a cache line.
pub const ends_per_line = 12

// How many lines to ask for at the start of a list. All of an object's targets are read, but a
// search of its holders stops at the first that's marked.
pub const target_lines = 3
pub const holder_lines = 2
