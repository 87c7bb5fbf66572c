// Turns a range of tempos into the distances that may lie between two beats.

import ./sound { SampleRate }

// Beyond these a pulse isn't heard as a beat, and the analysis windows no longer suit it.
export const min_bpm = 20
export const max_bpm = 600

pub type Bpm = Int where min_bpm <= it <= max_bpm

// The frames from one beat to the next.
pub type Gap = Int where 800 <= it <= 2_304_000

pub data Spacing { shortest: Gap, longest: Gap } where shortest <= longest

pub fn Spacing.allows(self, gap: Int) -> Bool { @shortest <= gap <= @longest }

// Returns none if no whole number of frames gives a tempo in the range. Both limits are rounded
// inward, so that rounding never takes a beat outside it.
pub fn Spacing.for_tempos(slowest: Bpm, fastest: Bpm, rate: SampleRate) -> Spacing? {
  claim every gap: Int {
    (result is some(spacing) and spacing.allows(gap))
      == (gap * slowest <= 60 * rate <= gap * fastest)
  }

  minute = 60 * rate
  shortest = minute.ceil_div(fastest)
  longest = minute / slowest
  if shortest > longest { return none }
  Spacing { shortest, longest }
}
