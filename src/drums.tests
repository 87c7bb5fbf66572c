// A drum line for the tests whose strokes are exactly as strong as written, so that a test can add
// up the bass on paper. Levels are in the units of a 16-bit sample.

import math { tau }
import random
import ./band { Swing, Take }
import ./sound { SampleRate }

// Each character is a sixteenth note, and a digit is the stroke's strength in ninths. A note is up
// to `slop` seconds early or late.
pub data Drums {
  bass: Text = "9.......8.......9.....8.....9...",
  snare: Text = "7227227272272272",
  cymbal: Text = "..9.",
  cymbal_peak: F64 = 7000.0,
  slop: F64 = 0.0,
  swing: Swing = Swing {},
}

// Begins with a second in which nobody plays.
pub fn start(rate: SampleRate = 8000, seed: Int = 1) -> Take {
  var recording = Take.new(seed, rate)
  recording.wait(1.0)
  recording
}

// Plays while the tempo slides from one value to the other.
pub fn Drums.play(
  self,
  edit recording: Take,
  beats: Int,
  from_bpm: F64 = 100.0,
  to_bpm: F64? = none,
) {
  rise = (to_bpm else from_bpm) - from_bpm
  for note in 0..4 * beats {
    if note % 4 == 0 { recording.beats.push(recording.now) }
    @strike(edit recording, @bass, note, 9000.0, 0.07, 62.0)
    @strike(edit recording, @snare, note, 7000.0, 0.03, none)
    @strike(edit recording, @cymbal, note, @cymbal_peak, 0.1, none)
    recording.wait(60.0 * @swing.length(note) / (from_bpm + rise * F64(note) / F64(4 * beats)))
  }
}

// Ends with a second in which nobody plays, and lays the street's hiss under it all.
pub fn finish(edit recording: Take) -> List<i16> {
  recording.wait(1.0)
  for edit level in recording.wave { level += 400.0 * white(edit recording.rng) }
  recording.samples(1.0 / 32768.0)
}

// A drum with no pitch is white noise. It rings until it's well below the street.
fn Drums.strike(
  self,
  edit recording: Take,
  part: Str,
  note: Int,
  peak: F64,
  decay: F64,
  hertz: F64?,
) {
  ninths = part[note % part.size].to_digit(10) else return
  rate = F64(recording.rate)
  first = frames(recording.now + @slop * white(edit recording.rng), rate)
  length = frames(6.0 * decay, rate)
  recording.wave.grow_to(first + length, 0.0)

  fade = (-1.0 / (decay * rate)).exp()
  var level = peak * F64(ninths) / 9.0
  for i in 0..length {
    shape = if hertz is some(pitch) {
      (tau * pitch * F64(i) / rate).sin()
    } else {
      white(edit recording.rng)
    }

    recording.wave[first + i] += level * shape
    level *= fade
  }
}

fn white(edit rng: random.Rng) -> F64 { 2.0 * rng.float() - 1.0 }

fn frames(seconds: F64, rate: F64) -> Int {
  (seconds * rate).round().to_int() else panic("a take has a finite length")
}
