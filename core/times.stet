// The times that the scheduler's rules turn on, other than those in its settings.

// `forever` means that nothing is due, so this is the latest that anything can be.
pub const last_moment = forever - 1us

// This is longer than a busy machine usually holds a thread up.
const hiccup = 20ms

// A job that has overrun by this much has stalled, and plans don't count on it ending. It mustn't
// be short, since a stall can take two more plans.
pub const job_grace = hiccup

// A packet is overdue once its frame's display time is this long past.
pub const packet_grace = hiccup

// A protected frame that's this late stops its stream from working further ahead.
pub const protected_grace = hiccup

// The caller has fallen behind, if it leaves a frame that's due for this long.
pub const caller_grace = hiccup

// A reference that has come early takes the last of its stream's share this long before it must.
pub const early_reference_margin = hiccup
