// Carries the beat through a break, where the band stops and then comes back in time.

part proofs/breaks

import ./sound { SampleRate, Sound }
import ./spacing { Spacing }
import ./track { Beat, Guess, Track, are_sound }

export const max_break_limit = 16

// The most beats that may be filled into one break.
pub type BreakLimit = Int where 0 <= it <= max_break_limit

// The tempo on each side of a break is timed over this many gaps.
const timed_gaps = 4

// How far the band may be from its old tempo when it comes back, and from its old beat.
const drift_percent = 5
const slip_ms = 60

// Whether the break that ends on heard beat `at` is to be carried, as `gaps` beats from the one
// before.
spec fn can_carry(heard: Track, sound: Sound, limit: Int, at: Int, gaps: Int) -> Bool {
  beats = heard.beats
  if not (5 <= at and at + 4 < beats.size and 1 <= gaps - 1 <= limit) { return false }

  (last, first) = (beats[at - 1], beats[at])
  is_a_break = beats[at - 5].stretch == last.stretch
    and last.stretch != first.stretch
    and first.stretch == beats[at + 4].stretch

  before = last.position - beats[at - 5].position
  after = beats[at + 4].position - first.position
  across = first.position - last.position
  is_a_break
    and is_in_time(before, across, after, heard.rate, gaps)
    and gaps * heard.spacing.shortest <= across <= gaps * heard.spacing.longest
    and every i in 1..gaps {
      sound.is_audible_at(even_frame(last.position, first.position, i, gaps))
    }
}

// The two times are within 5%, and `gaps` is the nearest number of their mean beats to `across`,
// and within 60 ms of it. `late` is in eighths of a frame.
spec fn is_in_time(before: Int, across: Int, after: Int, rate: Int, gaps: Int) -> Bool {
  late = 8 * across - gaps * (before + after)
  100 * before <= 105 * after
    and 100 * after <= 105 * before
    and gaps >= 2
    and -(before + after) < 2 * late <= before + after
    and 1000 * late.abs() <= 8 * 60 * rate
}

// The frame that's `i` of `gaps` equal parts of the way from `last` to `first`, rounded down.
spec fn even_frame(last: Int, first: Int, i: Int, gaps: Int) -> Int {
  opaque
  if gaps > 0 { last + (first - last) * i / gaps } else { last }
}

// Whether `gaps` is how many there should be from the heard beat before `at`. That's one, unless a
// break is carried there.
spec fn is_due(heard: Track, sound: Sound, limit: Int, at: Int, gaps: Int) -> Bool {
  can_carry(heard, sound, limit, at, gaps)
    or (gaps == 1 and every other in 2..=17 { not can_carry(heard, sound, limit, at, other) })
}

// Whether the track's beats `from` and `to` are two neighbours that were heard, and those between
// them are even and have no confidence. They're in one stretch if they were, or if any are between.
spec fn bridges(track: Track, from: Int, to: Int, last: Beat, first: Beat) -> Bool {
  0 <= from < to < track.beats.size
    and is_same_beat(track.beats[from], last)
    and is_same_beat(track.beats[to], first)
    and every i in from + 1..to {
      track.beats[i].confidence == 0.0
        and track.beats[i].position
          == even_frame(last.position, first.position, i - from, to - from)
    }
    and every i in from + 1..to + 1 {
      (track.beats[i - 1].stretch == track.beats[i].stretch)
        == (to - from > 1 or last.stretch == first.stretch)
    }
}

spec fn is_same_beat(beat: Beat, other: Beat) -> Bool {
  beat.position == other.position and beat.confidence == other.confidence
}

// Between each two beats that were heard, the track has just what the rule calls for. It has
// nothing before the first of them, or after the last.
pub spec fn fills_what_is_due(heard: Track, track: Track, sound: Sound, limit: Int) -> Bool {
  is_amid = every beat in track.beats {
    heard.beats.size > 0
      and heard.beats[0].position <= beat.position <= heard.beats[heard.beats.size - 1].position
  }

  is_amid and every at in 1..heard.beats.size {
    any from in 0..track.beats.size {
      any to in 0..track.beats.size {
        is_due(heard, sound, limit, at, to - from)
          and bridges(track, from, to, heard.beats[at - 1], heard.beats[at])
      }
    }
  }
}

// No beat that was heard is moved or dropped, or changes its confidence.
pub spec fn keeps_beats(heard: Track, track: Track) -> Bool {
  every beat in heard.beats {
    any kept in track.beats { is_same_beat(kept, beat) }
  }
}

// No stretch that was uncertain has more than `limit` beats.
pub spec fn keeps_limit(heard: Track, track: Track, limit: Int) -> Bool {
  every stretch in heard.stretches {
    every to in 0..track.beats.size {
      every from in 0..to + 1 {
        if not stretch.is_tracked
            and stretch.start <= track.beats[from].position
            and track.beats[to].position < stretch.end {
          to - from + 1 <= limit
        }
      }
    }
  }
}

// At a limit of 0 the track is as it was heard, and at any other its breaks are carried.
pub spec fn is_carried_from(heard: Track, track: Track, sound: Sound, limit: Int) -> Bool {
  opaque
  keeps_beats(heard, track)
    and keeps_limit(heard, track, limit)
    and if limit == 0 {
      track.has_beats_of(heard)
    } else {
      fills_what_is_due(heard, track, sound, limit)
    }
}

// Returns the track with each break that can be carried filled in, and joined to its neighbours.
pub fn carry(heard: Track, sound: Sound, limit: BreakLimit) -> Track {
  proved require every beat in heard.beats { sound.is_audible_at(beat.position) }
  claim keeps_beats(heard, result) and keeps_limit(heard, result, limit)
  claim fills_what_is_due(heard, result, sound, limit)

  var guesses = List<Guess>()
  spec var indexes: [Int] = []  // The index of each heard beat's guess.
  for at, beat in heard.beats {
    invariant indexes.size == at and every index in indexes { 0 <= index < guesses.size }
    invariant if at == 0 {
      guesses.is_empty()
    } else {
      indexes[0] == 0 and indexes[at - 1] == guesses.size - 1
    }

    invariant every k, index in indexes {
      guesses[index].position == heard.beats[k].position
        and guesses[index].confidence == heard.beats[k].confidence
    }

    invariant every k in 1..at { is_due(heard, sound, limit, k, indexes[k] - indexes[k - 1]) }
    invariant every k in 1..at {
      leads_up(
        guesses,
        indexes[k - 1],
        indexes[k],
        heard.beats[k - 1],
        heard.beats[k],
        heard.spacing,
      )
    }

    invariant are_sound(guesses, sound)

    missing = missing_before(heard, sound, at, limit)
    guesses.append(missing.map(position => Guess { position, confidence: 0.0, follows: true }))

    follows = missing.size > 0 or (at > 0 and heard.beats[at - 1].stretch == beat.stretch)
    guesses.push(Guess { position: beat.position, confidence: beat.confidence, follows })
    spec indexes = indexes + [guesses.size - 1]
  }

  track = Track.from_guesses(sound, heard.spacing, guesses)
  prove track.mirrors(guesses)
  prove every k, index in indexes { is_same_beat(track.beats[index], heard.beats[k]) }
  prove every k in 1..heard.beats.size {
    bridges(track, indexes[k - 1], indexes[k], heard.beats[k - 1], heard.beats[k])
  }

  proof limit_is_kept(heard, track, limit, indexes)
  track
}

// The frames to fill in before this beat. There are none unless it ends a break that's carried.
fn missing_before(heard: Track, sound: Sound, at: Size, limit: BreakLimit) -> List<Size> {
  claim is_due(heard, sound, limit, at, result.size + 1)
  claim every i, frame in result {
    frame
      == even_frame(heard.beats[at - 1].position, heard.beats[at].position, i + 1, result.size + 1)
  }

  claim every frame in result { sound.is_audible_at(frame) }
  claim if result.size > 0 {
    heard.spacing.allows(result[0] - heard.beats[at - 1].position)
      and heard.spacing.allows(heard.beats[at].position - result[result.size - 1])
  }

  claim every i in 1..result.size { heard.spacing.allows(result[i] - result[i - 1]) }

  if not ends_a_break(heard.beats, at) { return [] }

  (last, first) = (heard.beats[at - 1].position, heard.beats[at].position)
  before = last - heard.beats[at - 1 - timed_gaps].position
  after = heard.beats[at + timed_gaps].position - first
  across = first - last
  gaps = gaps_in_time(before, across, after, heard.rate) else return []
  if gaps - 1 > limit { return [] }

  // The rules on the tempo range and on silence hold in a break too. It's filled whole or not at
  // all, since the track would keep some of these beats and drop the others.
  if not gaps * heard.spacing.shortest <= across <= gaps * heard.spacing.longest { return [] }

  frames = List<Size>.filled_by(gaps - 1, beat => last + across * (beat + 1) / gaps)
  prove every i, frame in frames { frame == even_frame(last, first, i + 1, gaps) }
  prove even_frame(last, first, 0, gaps) == last and even_frame(last, first, gaps, gaps) == first
  prove every i in 0..gaps {
    heard.spacing.allows(even_frame(last, first, i + 1, gaps) - even_frame(last, first, i, gaps))
  } by {
    even_gap_is_allowed(last, first, i, gaps, heard.spacing)
  }

  if frames.all(frame => sound.is_audible_at(frame)) { frames } else { [] }
}

// Whether this beat begins a stretch, and both that and the one before are long enough to time.
fn ends_a_break(beats: [Beat], at: Size) -> Bool {
  timed_gaps < at < beats.size - timed_gaps
    and beats[at - 1].stretch != beats[at].stretch
    and beats[at - 1 - timed_gaps].stretch == beats[at - 1].stretch
    and beats[at + timed_gaps].stretch == beats[at].stretch
}

// Returns how many beats it is `across` a break, if the band came back in time. `before` and
// `after` are the frames that the timed gaps take on each side.
fn gaps_in_time(before: Size, across: Size, after: Size, rate: SampleRate) -> Int? {
  proved require before > 0 and after > 0
  claim if result is some(gaps) { is_in_time(before, across, after, rate, gaps) }
  claim every gaps in 2..=17 {
    if is_in_time(before, across, after, rate, gaps) { result == gaps }
  }

  if 100 * max(before, after) > (100 + drift_percent) * min(before, after) { return none }

  // One beat is a mean, so these are in parts of a frame, which keeps it exact.
  parts = 2 * timed_gaps
  (beat, distance, slip) = (before + after, parts * across, parts * rate * slip_ms / 1000)
  (whole, over) = (distance / beat, distance % beat)
  (gaps, off) = if over <= beat - over { (whole, over) } else { (whole + 1, beat - over) }
  if gaps >= 2 and off <= slip { gaps } else { none }
}
