import ./band { Groove, Take, mono }
import ./miscounts
import ./onsets
import ./spacing { Bpm }

// The estimated beats per minute in each half second, once any miscounts are corrected.
fn tempos(recording: Take, slowest: Bpm, fastest: Bpm) -> List<F64> {
  samples = recording.samples()
  spacing = Spacing.for_tempos(slowest, fastest, 8000) else panic("the range has tempos")
  contour = onsets.contour(onsets.strength(onsets.powers(mono(samples))))
  miscounts.corrected_periods(contour, spacing, 40).map(steps => 12_000.0 / steps)
}

fn is_near(bpm: F64, real: F64) -> Bool { (bpm / real - 1.0).abs() < 0.02 }

test "a steady tempo is found through any syncopation" {
  bpm = each(84.0, 131.0)
  var recording = Take.new()
  recording.play(each(Groove.all), 24, bpm, bpm)
  recording.add_street_noise(0.05)
  expect tempos(recording, 75, 145).all(found => is_near(found, bpm))
}

test "a tempo that drifts is followed" {
  var recording = Take.new()
  recording.play(:second_line, 64, 100.0, 120.0)
  found = tempos(recording, 80, 150)
  for beat in 4..60 {
    block = (2.0 * recording.beats[beat]).to_int_clamped()
    expect is_near(found[block], 100.0 + 20.0 * F64(beat) / 64.0)
  }
}

test "a dirge can break into a fast number" {
  var recording = Take.new()
  recording.play(:march, 12, 72.0, 72.0)
  recording.play(:second_line, 24, 126.0, 126.0)
  found = tempos(recording, 68, 132)
  expect found[..16].all(bpm => is_near(bpm, 72.0))
  expect found[24..].all(bpm => is_near(bpm, 126.0))
}

test "the range decides between a tempo and its half" {
  var recording = Take.new()
  recording.play(:march, 32, 170.0, 170.0)
  expect tempos(recording, 60, 115).all(bpm => is_near(bpm, 85.0))
  expect tempos(recording, 115, 220).all(bpm => is_near(bpm, 170.0))
}

test "an empty recording has no estimates" { expect tempos(Take.new(), 80, 150).is_empty() }
