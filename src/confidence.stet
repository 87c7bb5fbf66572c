// How sure the library is of a beat, or of a loop.

// A NaN isn't in this range.
pub type Confidence = F32 where 0.0 <= it <= 1.0

// The confidence that's nearest to a score. A score that isn't a number shows nothing, so it
// gets 0.
pub fn nearest(score: F32) -> Confidence {
  claim if 0.0 <= score <= 1.0 { result == score }

  if score.is_nan() { 0.0 } else { score.clamp(0.0, 1.0) }
}
