// The bars that the analysis thinks in. It can't hear the one, so it measures lengths of music in
// common time, whatever bar the caller counts in.

pub const common_time_beats = 4

// A band's swing is judged from two bars on each side.
pub const swing_beats = 2 * common_time_beats
