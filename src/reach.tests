// At 8 kHz, 60 ms is 480 frames.
fn reached(mark: Size) -> Size? { nearest([1000, 1800, 5000], mark, 8000) }

test reached {
  519  => none
  520  => 0
  1400 => 0
  1401 => 1
  2280 => 1
  2281 => none
  5480 => 2
  5481 => none
}

expect nearest([], 0, 8000) is none

// At 11,025 Hz, 60 ms is 661 frames and a half.
expect nearest([0], 661, 11_025) == 0
expect nearest([0], 662, 11_025) is none
