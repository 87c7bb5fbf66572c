// Carries the beat through a break, where the band stops and then comes back in time.

import ./sound { SampleRate, Sound }
import ./track { Beat, Guess, Track }

export const max_break_limit = 16

// The most beats that may be filled into one break.
pub type BreakLimit = Int where 0 <= it <= max_break_limit

// The tempo on each side of a break is timed over this many gaps.
const timed_gaps = 4

// How far the band may be from its old tempo when it comes back, and from its old beat.
const drift_percent = 5
const slip_ms = 60

// Returns the track with each break that can be carried filled in, and joined to its neighbours.
pub fn carry(heard: Track, sound: Sound, limit: BreakLimit) -> Track {
  var guesses = List<Guess>()
  for at, beat in heard.beats {
    missing = missing_before(heard, sound, at, limit)
    for position in missing {
      guesses.push(Guess { position, confidence: 0.0, follows: true })
    }

    follows = missing.size > 0 or (at > 0 and heard.beats[at - 1].stretch == beat.stretch)
    guesses.push(Guess { position: beat.position, confidence: beat.confidence, follows })
  }

  Track.from_guesses(sound, heard.spacing, guesses)
}

// The frames to fill in before this beat. There are none unless it ends a break that's carried.
fn missing_before(heard: Track, sound: Sound, at: Size, limit: BreakLimit) -> List<Size> {
  if not ends_a_break(heard.beats, at) { return [] }

  (last, first) = (heard.beats[at - 1].position, heard.beats[at].position)
  before = last - heard.beats[at - 1 - timed_gaps].position
  after = heard.beats[at + timed_gaps].position - first
  across = first - last
  gaps = gaps_in_time(before, across, after, heard.rate) else return []
  if gaps - 1 > limit { return [] }

  // The rules on the tempo range and on silence hold in a break too. It's filled whole or not at
  // all, since the track would keep some of these beats and drop the others.
  if not gaps * heard.spacing.shortest <= across <= gaps * heard.spacing.longest { return [] }

  frames = List<Size>.filled_by(gaps - 1, beat => last + across * (beat + 1) / gaps)
  if frames.all(frame => sound.is_audible_at(frame)) { frames } else { [] }
}

// Whether this beat begins a stretch, and both that and the one before are long enough to time.
fn ends_a_break(beats: [Beat], at: Size) -> Bool {
  timed_gaps < at < beats.size - timed_gaps
    and beats[at - 1].stretch != beats[at].stretch
    and beats[at - 1 - timed_gaps].stretch == beats[at - 1].stretch
    and beats[at + timed_gaps].stretch == beats[at].stretch
}

// Returns how many beats it is `across` a break, if the band came back in time. `before` and
// `after` are the frames that the timed gaps take on each side.
fn gaps_in_time(before: Size, across: Size, after: Size, rate: SampleRate) -> Int? {
  proved require before > 0 and after > 0

  if 100 * max(before, after) > (100 + drift_percent) * min(before, after) { return none }

  // One beat is a mean, so these are in parts of a frame, which keeps it exact.
  parts = 2 * timed_gaps
  (beat, distance, slip) = (before + after, parts * across, parts * rate * slip_ms / 1000)
  (whole, over) = (distance / beat, distance % beat)
  (gaps, off) = if over <= beat - over { (whole, over) } else { (whole + 1, beat - over) }
  if gaps >= 2 and off <= slip { gaps } else { none }
}
