// Weighs the low sound's strokes, to say which of two sets of moments has the beat.

import ./onsets { Powers, high_from_hz, low_from_hz, middle_from_hz }
import ./signal { mean, window }

// One set has the beat if its strokes are twice as strong as the other's. Noise and ringing put a
// measurement out by a few percent, so this is a little less, to let in a band that's just twice.
const deciding_ratio: F32 = 1.85

// Whether the bass puts the beat on `steps` and not on `others`, with every stroke counted. To
// judge a run of beats, ask leans.stet, which allows for a few bars that go the other way.
pub fn favors(powers: Powers, steps: [Size], others: [Size]) -> Bool {
  own = total(powers, steps)
  own.is_bass and own.strength >= deciding_ratio * total(powers, others).strength
}

// The total strength of the strokes at these steps.
pub fn strength(powers: Powers, steps: [Size]) -> F32 { total(powers, steps).strength }

// `strength` totals amplitudes in the low band. They aren't bass if they could be the lower edge of
// a snare or a horn, or the wavering of a rumble.
data Strokes { strength: F32, is_bass: Bool }

// A stroke is heard for 50 ms. That begins 10 ms early, since players are never exactly together,
// and is set against the 20 ms before it.
const early_steps = 2
const stroke_steps = 10
const lead_in_steps = 4

// Over one stroke, noise in the low band seldom reaches this many times its usual power.
const noise_margin: F32 = 2.0

// A rumble or a held note falls as often as it rises. So its changes add up like a random walk, by
// their squares, and seldom reach this many times that total. A drum's rises all go one way.
const chance_margin: F32 = 4.0

fn total(powers: Powers, steps: [Size]) -> Strokes {
  var strength = F32(0), edge = F32(0), background = F32(0)
  var net_rise = F32(0), wavering = F32(0)
  for step in steps {
    from = step - early_steps
    to = from + stroke_steps
    before = mean(window(powers.low, from - lead_in_steps, from))
    rise = mean(window(powers.low, from, to)) - before

    // What had spilled before the stroke is part of `before`, and mustn't be taken off twice.
    gained = rise + min(spill(powers, from - lead_in_steps, from), before)
    spilled = spill(powers, from, to)
    if gained > noise_margin * spilled { strength += (gained - spilled).sqrt() }

    from_middle = middle_share * mean(window(powers.middle, from, to))
    edge += (noise_margin * from_middle).sqrt()
    background += max(before, noise_margin * from_middle).sqrt()
    net_rise += rise - noise_margin * from_middle
    wavering += before * before
  }

  // Either test will do. A held note can spoil the first, and a bump on the microphone the second.
  is_above_background = strength > background
  is_beyond_chance = strength > edge and net_rise > chance_margin * wavering.sqrt()
  Strokes { strength, is_bass: is_above_background or is_beyond_chance }
}

const low_width = middle_from_hz - low_from_hz
const middle_share = F32(low_width / (high_from_hz - middle_from_hz))

// A crash is noise at every pitch, so a loud one spills into the low band. It can't have put more
// in each hertz there than it did in either of the bands above.
fn spill(powers: Powers, from: Int, to: Int) -> F32 {
  high_share = F32(low_width / (F64(powers.rate) / 2.0 - high_from_hz))
  from_middle = middle_share * mean(window(powers.middle, from, to))
  min(from_middle, high_share * mean(window(powers.high, from, to)))
}
