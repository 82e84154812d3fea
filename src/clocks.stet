// The panel's two clocks.

// `date` is for comparing with a reading's time, and for the operator. Someone may set it, so how
// long the panel has waited goes by `monotonic` alone.
pub data Now { date: Moment, monotonic: MonotonicTime }
