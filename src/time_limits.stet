// How long the server waits for a bureau. README.md's "Time limits" gives the rules.

// For it to send anything, once there are no more replies to write.
pub const idle = 60s

// For it to read any of its replies. TCP only shows reading in large steps, which take a slow
// bureau minutes.
pub const reading = 10m

// For it to hang up, after its `closing`.
pub const hanging_up = 10m

// For all bureaus to leave, after the signal to shut down. This cuts the other three short.
pub const shutdown = 20s
