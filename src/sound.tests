// One second of stereo at 8 kHz, where 20 ms is 160 frames, with a single sample in frame 4000.
fn is_audible_near(channel: Size, sample: i16, position: Int) -> Bool {
  var samples = List.filled(16_000, i16(0))
  samples[8000 + channel] = sample
  Sound { samples, rate: 8000, channels: 2 }.is_audible_at(position)
}

test is_audible_near {
  0, 65, 4000     => true
  1, -65, 4000    => true
  1, -32768, 4000 => true
  0, 64, 4000     => false
  1, -64, 4000    => false
  0, 65, 3839     => false
  1, 65, 3840     => true
  0, 65, 4160     => true
  1, 65, 4161     => false
}

test "a steady level isn't audible, even if each channel has its own" {
  samples = List.filled_by(16_000, i => if i % 2 == 0 { i16(9000) } else { i16(-9000) })
  expect not Sound { samples, rate: 8000, channels: 2 }.is_audible_at(4000)
}

test "nothing is audible outside the recording" {
  samples = List.filled_by(10, i => i16(9000 * (i % 2)))
  sound = Sound { samples, rate: 8000, channels: 1 }
  expect sound.is_audible_at(each(0, 9))
  expect not sound.is_audible_at(each(Int.min_value(), -1, 10, Int.max_value()))
}
