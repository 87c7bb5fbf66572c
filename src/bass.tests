import math { tau }
import ./band { Take, mono }
import ./drums { Drums }
import ./onsets
import ./sound { SampleRate }

type Verdict = beats | halfway | neither

fn steps_at(recording: Take, delay: F64) -> List<Size> {
  per_second = F64(recording.rate) / F64(onsets.step_frames(recording.rate))
  recording.beats.map(beat => ((beat + delay) * per_second).to_int_clamped(0, 1 << 20))
}

// The recording is at 100 beats a minute.
fn verdict_on(recording: Take, samples: [i16]) -> Verdict {
  powers = onsets.powers(mono(samples, recording.rate))
  (beats, halfway) = (steps_at(recording, 0.0), steps_at(recording, 0.3))
  if favors(powers, beats, halfway) { return :beats }
  if favors(powers, halfway, beats) { :halfway } else { :neither }
}

fn verdict(bass: Text, cymbal_peak: F64, rate: SampleRate) -> Verdict {
  var recording = drums.start(rate)
  Drums { bass, cymbal_peak, slop: 0.008 }.play(edit recording, 32)
  samples = drums.finish(edit recording)
  verdict_on(recording, samples)
}

test "the bass decides if it's twice as strong in total, and not if it's less" {
  (bass, expected) = each(
    ("8.4.", Verdict.beats),
    ("4.8.", Verdict.halfway),
    ("9...............", Verdict.beats),
    ("5...5...5...5.9.", Verdict.beats),
    ("9.3...3.9.3...3.", Verdict.neither),
    ("7.4.", Verdict.neither),
    ("4.7.", Verdict.neither),
  )

  expect verdict(bass, each(0.0, 14_000.0), each(8000, 44_100)) == expected
}

test "a cymbal that's loud enough to spill into the low band isn't taken for bass" {
  expect verdict(".", each(0.0, 7000.0, 28_000.0), each(8000, 44_100)) == :neither
  expect verdict("3...", 28_000.0, 8000) == :beats
}

test "a snare's body, a horn and the wind aren't taken for bass" {
  var recording = Take.new()
  recording.play(:snare_alone, 32, 100.0, 100.0)
  (hertz, wind) = each((0.0, 0.0), (0.0, 0.3), (350.0, 0.0))
  for step in steps_at(recording, 0.3) {
    for i in 0..800 {
      recording.wave[40 * step + i] += (tau * hertz * F64(i) / 8000.0).sin()
    }
  }

  recording.add_street_noise(wind)
  expect verdict_on(recording, recording.samples()) == :neither
}

test "silence and empty sets decide nothing" {
  samples = List.filled(each(0, 8000), i16(0))
  powers = onsets.powers(mono(samples))
  expect not favors(powers, [0, 100], [50]) and not favors(powers, [], [])
}

type BellPeak = Int where 0 <= it <= 16
type Sixteenth = Int where 1 <= it <= 3

test "a bell's ring doesn't change how strong the bass's strokes measure" (
  thousands: BellPeak,
  sixteenth: Sixteenth,
  seed: Int,
) {
  strengths = [0.0, 1000.0 * F64(thousands)].map(cymbal_peak => {
    var recording = drums.start(seed: seed)
    cymbal = [".9..", "..9.", "...9"][sixteenth - 1]
    Drums { bass: "4...", snare: ".", cymbal, cymbal_peak }.play(edit recording, 96, 136.0)
    strength(onsets.powers(mono(drums.finish(edit recording))), steps_at(recording, 0.0))
  })

  expect (strengths[1] / strengths[0]).is_near(1.0, 0.05)
}
