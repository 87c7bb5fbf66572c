import ./band { Groove, Take, mono }
import ./chain
import ./onsets
import ./spacing { Bpm, Spacing }

// The step and the confidence of every beat that the chains offer.
fn beats_in(recording: Take, slowest: Bpm = 80, fastest: Bpm = 150) -> List<(Size, F32)> {
  samples = recording.samples()
  spacing = Spacing.for_tempos(slowest, fastest, 8000) else panic("the range has tempos")
  powers = onsets.powers(mono(samples))
  contour = onsets.contour(onsets.strength(powers))
  periods = miscounts.corrected_periods(contour, spacing, 40)
  chain.chains(contour, periods, spacing, 40).flat_map(steps => {
    sureness = confidences(powers, contour, periods, steps)
    List<(Size, F32)>.filled_by(steps.size, beat => (steps[beat], sureness[beat]))
  })
}

fn confidences_in(recording: Take) -> List<F32> { beats_in(recording).map(beat => beat.1) }

fn band_in_noise(groove: Groove, noise: F64) -> Take {
  var recording = Take.new()
  recording.play(groove, 32, 110.0, 116.0)
  recording.add_street_noise(noise)
  recording
}

test "a band that's plainly heard has a high confidence" {
  expect mean(confidences_in(band_in_noise(each(Groove.all), 0.05))) > 0.85
}

test "confidence falls as noise covers the band" {
  clear = mean(confidences_in(band_in_noise(:second_line, 0.05)))
  covered = mean(confidences_in(band_in_noise(:second_line, 0.6)))
  expect covered < clear - 0.2
}

test "random claps and shouts have a low confidence" {
  var recording = Take.new()
  recording.mill_about(30.0, each(0.0, 2.0, 8.0))
  recording.add_street_noise(0.05)
  expect mean(confidences_in(recording)) < 0.15
}

test "a band outside the range isn't mistaken for a tempo inside it" {
  (slowest, fastest) = each((80, 105), (125, 170))
  recording = band_in_noise(each(Groove.march, :second_line), 0.05)
  beats = beats_in(recording, slowest, fastest)
  for run in held_ranges(beats.map(beat => beat.1)) {
    for at in run.from + 1..run.to {
      expect not slowest <= 12_000 / (beats[at].0 - beats[at - 1].0) <= fastest
    }
  }
}

// Each digit is a beat's confidence, in ninths.
fn ranges_in(digits: Str) -> List<(Int, Int)> {
  held_ranges(digits.bytes.map(digit => F32(digit - '0') / 9.0)).map(run => (run.from, run.to))
}

test ranges_in {
  ""                        => []
  "9999999"                 => []
  "99999999"                => [(0, 8)]
  "0009999999900"           => [(3, 11)]
  "9999909999"              => [(0, 10)]
  "999999990099999999"      => [(0, 8), (10, 18)]
  "99999999333333399999999" => [(0, 8), (15, 23)]
  "6699999999999969"        => [(2, 14)]
  "3333333333333333"        => []
}
