// Weighs the low sound's strokes, to say which of two sets of moments has the beat.

import ./onsets { Powers, high_from_hz, low_from_hz, middle_from_hz }
import ./signal { mean, window }

// One set has the beat if its strokes are twice as strong as the other's. Noise and ringing put a
// measurement out by a few percent, so this is a little less, to let in a band that's just twice.
const deciding_ratio: F32 = 1.85

// Whether the bass puts the beat on `steps` and not on `others`.
pub fn favors(powers: Powers, steps: [Size], others: [Size]) -> Bool {
  own = total(powers, steps)
  own.strength > own.background and own.strength >= deciding_ratio * total(powers, others).strength
}

// The total strength of the strokes at these steps.
pub fn strength(powers: Powers, steps: [Size]) -> F32 { total(powers, steps).strength }

// Amplitudes in the low band. Strokes that are no stronger than their background aren't bass, but
// the wavering of a rumble or the lower edge of a snare or a horn.
data Strokes { strength: F32, background: F32 }

// A stroke is heard for 50 ms. That begins 10 ms early, since players are never exactly together,
// and is set against the 20 ms before it.
const early_steps = 2
const stroke_steps = 10
const lead_in_steps = 4

// Over one stroke, noise in the low band seldom reaches this many times its usual power.
const noise_margin: F32 = 2.0

fn total(powers: Powers, steps: [Size]) -> Strokes {
  low_width = middle_from_hz - low_from_hz
  middle_share = F32(low_width / (high_from_hz - middle_from_hz))
  high_share = F32(low_width / (F64(powers.rate) / 2.0 - high_from_hz))

  var strength = F32(0), background = F32(0)
  for step in steps {
    from = step - early_steps
    to = from + stroke_steps
    before = mean(window(powers.low, from - lead_in_steps, from))
    rise = mean(window(powers.low, from, to)) - before

    // A crash is noise at every pitch, so a loud one spills into the low band. It can't have put
    // more in each hertz there than it did in either of the bands above.
    from_middle = middle_share * mean(window(powers.middle, from, to))
    spill = min(from_middle, high_share * mean(window(powers.high, from, to)))
    if rise > noise_margin * spill { strength += (rise - spill).sqrt() }
    background += max(before, noise_margin * from_middle).sqrt()
  }

  Strokes { strength, background }
}
