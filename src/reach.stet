// How far a mark may be from what it means. Nobody taps exactly on a stroke.

import ./sound { SampleRate }

const reach_ms = 60

// Returns the index of the frame that's nearest to the mark, if that's within 60 ms. Of two that
// are as near, it's the earlier. The frames have to be in order.
pub fn nearest(frames: [Size], mark: Size, rate: SampleRate) -> Size? {
  claim if result is some(at) { at < frames.size and is_within_60_ms(frames[at], mark, rate) }
  claim if is_increasing(frames) {
    if result is some(at) {
      every i, frame in frames { ((frames[at] - mark).abs(), at) <= ((frame - mark).abs(), i) }
    } else {
      every frame in frames { not is_within_60_ms(frame, mark, rate) }
    }
  }

  if frames.is_empty() { return none }

  next = frames.partition_point(frame => frame < mark)
  is_earlier = next == frames.size or (next > 0 and mark - frames[next - 1] <= frames[next] - mark)
  at = if is_earlier { next - 1 } else { next }
  if (frames[at] - mark).abs() <= rate * reach_ms / 1000 { at } else { none }
}

pub spec fn is_within_60_ms(frame: Int, mark: Int, rate: Int) -> Bool {
  1000 * (frame - mark).abs() <= 60 * rate
}

spec fn is_increasing(frames: [Size]) -> Bool {
  every j in 0..frames.size {
    every i in 0..j { frames[i] < frames[j] }
  }
}
