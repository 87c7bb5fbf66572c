// Measures sudden rises in low sound (bass drum, sousaphone) and high sound (snare, cymbal, bell).

import math { pi }
import ./signal { mean, window }
import ./sound { SampleRate, Sound, silence_level }

// The analysis moves in steps of 5 ms, rounded down to a whole number of frames.
pub const steps_per_second = 200

pub type StepFrames = Int where 40 <= it <= 3840

pub fn step_frames(rate: SampleRate) -> StepFrames { rate / steps_per_second }

// Returns how strongly a sound begins at each whole step. It's 0 for a steady or fading sound, and
// about 1 or more for a drum stroke, however loud the recording is.
pub fn strength(powers: Powers) -> List<F32> {
  claim result.size == powers.low.size

  low_rises = rises(powers.low)
  high_rises = rises(powers.high)
  List.filled_by(powers.low.size, step => low_rises[step] + high_rises[step])
}

// Below the low band is wind. Between it and the high band are voices and the horns' held notes,
// so the middle band has no part in the onsets.
pub const low_from_hz = 40.0
pub const middle_from_hz = 160.0
pub const high_from_hz = 2000.0

// The mean power of each whole step, in each band.
pub data Powers { low: List<F32>, middle: List<F32>, high: List<F32>, rate: SampleRate }
  where low.size == middle.size == high.size

// Channels are filtered apart, since a mix of two microphones can cancel.
pub fn powers(sound: Sound) -> Powers {
  claim result.low.size == sound.frames() / step_frames(sound.rate)

  step_size = step_frames(sound.rate)
  steps = sound.frames() / step_size
  var low = List.filled(steps, F32(0)), high = List.filled(steps, F32(0))
  var middle = List.filled(steps, F32(0))
  if steps == 0 { return Powers { low, middle, high, rate: sound.rate } }

  count = F64(step_size) * F64(sound.channels)
  for channel in 0..sound.channels {
    var wind_cut = Filter.new(low_from_hz, sound.rate)
    var bass = Filter.new(middle_from_hz, sound.rate)
    var treble = Filter.new(high_from_hz, sound.rate)
    for step in 0..steps {
      var low_sum = 0.0, upper_sum = 0.0, high_sum = 0.0
      for frame in step * step_size..(step + 1) * step_size {
        sample = F64(sound.samples[frame * sound.channels + channel])
        parts = bass.split(wind_cut.split(sample).above)
        low_sum += parts.below.powi(2)
        upper_sum += parts.above.powi(2)
        high_sum += treble.split(sample).above.powi(2)
      }

      low[step] += F32(low_sum / count)
      middle[step] += F32(max(upper_sum - high_sum, 0.0) / count)
      high[step] += F32(high_sum / count)
      wind_cut.settle()
      bass.settle()
      treble.settle()
    }
  }

  Powers { low, middle, high, rate: sound.rate }
}

// A two-pole Butterworth filter in state-variable form, which gives both sides of its cutoff.
type Filter { gain: F64, scale: F64, first: F64 = 0.0, second: F64 = 0.0 }
data Split { below: F64, above: F64 }

const damping = 2.0.sqrt()

fn Filter.new(cutoff_hz: F64, rate: SampleRate) -> Filter {
  gain = (pi * cutoff_hz / F64(rate)).tan()
  Filter { gain, scale: 1.0 / (1.0 + gain * (gain + damping)) }
}

fn Filter.split(edit self, sample: F64) -> Split {
  above = (sample - (damping + @gain) * @first - @second) * @scale
  middle = @gain * above + @first
  below = @gain * middle + @second
  @first = @gain * above + middle
  @second = @gain * middle + below
  Split { below, above }
}

// In digital silence the state would decay into subnormal floats, which are many times slower.
fn Filter.settle(edit self) {
  if @first.abs() < 1e-12 { @first = 0.0 }
  if @second.abs() < 1e-12 { @second = 0.0 }
}

// 20 ms holds a whole cycle of a low note, so that its waves aren't taken for onsets.
const attack_steps = 4
const lead_in_steps = 6

// Noise and held notes waver by about this factor, so a rise is only counted beyond it.
const waver: F32 = 1.25

// Returns how far the amplitude just after each step exceeds the amplitude just before it. That's
// measured against the band's level within a second or so, which keeps an accent stronger than a
// ghost note while the band marches toward the microphone and away again.
fn rises(power: [F32]) -> List<F32> {
  claim result.size == power.size

  List.filled_by(power.size, step => {
    rise = rise_at(power, step)
    if rise == 0.0 { return 0.0 }

    level = amplitude(power, step - steps_per_second, step + steps_per_second)
    rise / (level + F32(silence_level))
  })
}

fn rise_at(power: [F32], step: Size) -> F32 {
  before = amplitude(power, step - lead_in_steps, step)
  after = amplitude(power, step, step + attack_steps)
  rise = after - waver * before
  if rise <= 0.0 or is_buzz(power, step) { 0.0 } else { rise }
}

// The largest rise in as much of `from..to` as the recording has, in the units of a sample.
pub fn Powers.loudest_rise(self, from: Int, to: Int) -> F32 {
  var loudest = F32(0)
  for step in max(from, 0)..min(to, @low.size) {
    loudest = max(loudest, rise_at(@low, step) + rise_at(@high, step))
  }

  loudest
}

// The amplitude of the low and high sound over `from..to`, in the same units.
pub fn Powers.level(self, from: Int, to: Int) -> F32 {
  amplitude(@low, from, to) + amplitude(@high, from, to)
}

// What repeats within 50 ms is heard as a buzz, and not as a rhythm.
const buzz_steps = 10

// A cycle's sharp edge may straddle two steps.
const crest_steps = 2

// By 40 ms after it's struck, a drum has faded by more than a held sound wavers.
const fading_steps = 8

// Whether the sound just after this step peaks about as high both before and later. An engine or a
// brassy low note has an edge in each cycle, so its mean power rises and falls with how many of
// those a window happens to hold. Their height stays the same.
fn is_buzz(power: [F32], step: Size) -> Bool {
  earlier = crest(window(power, step - crest_steps - buzz_steps, step - crest_steps))
  later = crest(window(power, step + fading_steps, step + fading_steps + buzz_steps))
  crest(window(power, step, step + attack_steps)) <= waver * min(earlier, later)
}

// The amplitude of the loudest moment.
fn crest(power: [F32]) -> F32 {
  var loudest = F32(0)
  for from in 0..=power.size - crest_steps {
    loudest = max(loudest, amplitude(power, from, from + crest_steps))
  }

  loudest
}

// The root of the mean power, over as much of `from..to` as the recording has.
fn amplitude(power: [F32], from: Int, to: Int) -> F32 { mean(window(power, from, to)).sqrt() }

// The spread of a contour that has next to nothing in it. It keeps faint noise from being scaled
// up.
const least_spread: F32 = 0.03

// Returns the onsets in the form that the later stages compare. Each is spread over 15 ms to either
// side, since players are never exactly together. The curve then has a mean near 0 and a spread
// near 1 everywhere, so that the same costs suit a lone drum and a full band.
pub fn contour(onsets: [F32]) -> List<F32> {
  claim result.size == onsets.size

  centered = List.filled_by(onsets.size, step => {
    near = math.sum(around(onsets, step, 1)) + math.sum(around(onsets, step, 3))
    near / 10.0 - mean(around(onsets, step, steps_per_second))
  })

  squares = centered.map(value => value * value)
  List.filled_by(onsets.size, step => {
    centered[step] / (mean(around(squares, step, 2 * steps_per_second)).sqrt() + least_spread)
  })
}

fn around(curve: [F32], step: Size, reach: Size) -> [F32] {
  window(curve, step - reach, step + reach + 1)
}
