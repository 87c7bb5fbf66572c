import ./band { Take, mono }

fn peak(values: [F32]) -> F32 { values.max() else 0.0 }

fn strength_of(sound: Sound) -> List<F32> { strength(powers(sound)) }

fn one_stroke(is_bass: Bool, rate: SampleRate) -> Take {
  var recording = Take.new(rate: rate)
  if is_bass { recording.bass_drum(0.5, 1.0) } else { recording.snare(0.5, 1.0) }
  recording.wait(1.0)
  recording
}

test "a low or a high drum is strongest at the step where it's struck" {
  rate: SampleRate = each(8000, 44_100, 96_000)
  samples = one_stroke(each(true, false), rate).samples()
  onsets = strength_of(mono(samples, rate))
  strongest = onsets.find_max_by(onset => onset) else panic("a second has steps")
  expect (strongest * step_frames(rate) - rate / 2).abs() <= step_frames(rate)
  expect onsets[strongest] > 1.0
}

test "an accent is stronger than a ghost note" {
  var recording = Take.new()
  recording.snare(0.2, 0.2)
  recording.snare(0.7, 1.0)
  recording.wait(1.0)
  samples = recording.samples()
  onsets = strength_of(mono(samples))
  expect peak(onsets[100..]) > 3.0 * peak(onsets[..100]) > 0.0
}

test "a stroke isn't taken for a buzz because its pickup is still ringing" {
  var recording = Take.new()
  recording.snare(0.43, 1.0)
  recording.snare(0.5, 0.7)
  recording.wait(1.0)
  samples = recording.samples()
  expect strength_of(mono(samples))[100] > 1.0
}

test "a recording ten times as loud has much the same onsets" {
  recording = one_stroke(false, 8000)
  quiet = recording.samples(0.09)
  loud = recording.samples(0.9)
  expect peak(strength_of(mono(loud))) < 1.5 * peak(strength_of(mono(quiet)))
}

test "a held note, mains hum or an offset has no onsets once it has begun" {
  hertz = each(0.0, 50.0, 60.0, 87.3, 440.0, 3000.0)
  samples = List.filled_by(8000, i => {
    i16((9000.0 * (2.0 * pi * hertz * F64(i) / 8000.0).cos()).to_int_clamped(-9000, 9000))
  })

  expect peak(strength_of(mono(samples))[20..190]) == 0.0
}

test "two channels in opposite phase don't cancel" {
  samples = one_stroke(true, 8000).samples()
  stereo = List.filled_by(2 * samples.size, i => samples[i / 2] * if i % 2 == 0 { 1 } else { -1 })
  expect strength_of(Sound { samples: stereo, rate: 8000, channels: 2 })
    == strength_of(mono(samples))
}

test "there is one strength for each whole step" {
  size = each(0, 39, 40, 79, 80)
  samples = List.filled(size, i16(0))
  expect strength_of(mono(samples)) == List.filled(size / 40, F32(0))
}

test "a contour peaks at an onset, and is below zero between onsets" {
  var onsets = List.filled(100, F32(0))
  onsets[50] = 10.0
  curve = contour(onsets)
  expect curve[50] == peak(curve)
  expect curve[50] > curve[47] > 0.0 > curve[46]
  expect curve[47] == curve[53]
}
