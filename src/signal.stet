// Arithmetic on curves that have one value for each step.

import math

// As much of `from..to` as the curve has.
pub fn window(curve: [F32], from: Int, to: Int) -> [F32] {
  start = max(from, 0)
  end = min(to, curve.size)
  if start < end { curve[start..end] } else { curve[..0] }
}

// The mean of no values is 0.
pub fn mean(values: [F32]) -> F32 {
  if values.is_empty() { 0.0 } else { math.sum(values) / F32(values.size) }
}

pub fn magnitude(curve: [F32]) -> F32 { math.dot(curve, curve).sqrt() }

// Returns 1 for two curves of the same shape, and about 0 for unrelated ones or if either is flat.
// Each should already have a mean of about 0.
pub fn likeness(a: [F32], b: [F32]) -> F32 {
  require a.size == b.size

  scale = magnitude(a) * magnitude(b)
  if scale > 0.0 { math.dot(a, b) / scale } else { 0.0 }
}

// The position of the first of the largest values.
pub fn best_of(values: [F32]) -> Size {
  require values.size > 0
  claim result < values.size

  var best = 0
  for at in 1..values.size {
    if values[at] > values[best] { best = at }
  }

  best
}

// Goes in a straight line from 0 at `zero` to 1 at `one`, and is level beyond them.
pub fn ramp(value: F32, zero: F32, one: F32) -> F32 {
  ((value - zero) / (one - zero)).clamp(0.0, 1.0)
}
