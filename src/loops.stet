// Suggests practice loops that can be repeated without a lurch at the join.

import math
import ./confidence
import ./sound { SampleRate }
import ./track { Track }

pub type LoopBeats = Int where it >= 1
pub type PerMille = Int where 0 <= it <= 1000

// A loop may be cut at any beat, or only in whole bars.
pub type Cut = beats | bars

// Play the frames from `start` up to but not including `end`. Both are beats, and `first_beat` is
// the index of the one at `start`. Each tempo is measured over the four beats at that end of the
// loop, or over half of a shorter loop. `confidence` is the mean of its beats'.
pub data Loop {
  start: Int,
  end: Int,
  first_beat: Int,
  start_bpm: F32,
  end_bpm: F32,
  confidence: F32,
}

// The loop begins on a beat, ends on one, and has `beats` of them inside it and no others.
pub spec fn spans_exactly(track: Track, suggestion: Loop, beats: Int) -> Bool {
  first = suggestion.first_beat
  0 <= first < first + beats < track.beats.size
    and suggestion.start == track.beats[first].position
    and suggestion.end == track.beats[first + beats].position
    and every i, beat in track.beats {
      (suggestion.start <= beat.position < suggestion.end) == (first <= i < first + beats)
    }
}

// From a one, the beats are numbered through full bars, up to the one that the loop ends on.
pub spec fn holds_whole_bars(track: Track, first: Int, beats: Int) -> Bool {
  0 <= first < first + beats < track.beats.size
    and beats % track.beats_in_bar == 0
    and every i in 0..=beats { track.beats[first + i].number == i % track.beats_in_bar + 1 }
}

// No frame of the loop, nor the beat that it ends on, is in an uncertain stretch.
pub spec fn avoids_uncertainty(track: Track, start: Int, end: Int) -> Bool {
  every stretch in track.stretches {
    stretch.is_tracked or stretch.end <= start or end < stretch.start
  }
}

// The loop's first few beats and its last few take the same time, to within the tolerance.
pub spec fn has_matching_ends(track: Track, first: Int, beats: Int, per_mille: Int) -> Bool {
  last = first + beats
  if not 0 <= first < last < track.beats.size { return false }

  few = beats_at_each_end(beats)
  opening = track.beats[first + few].position - track.beats[first].position
  closing = track.beats[last].position - track.beats[last - few].position
  1000 * opening <= (1000 + per_mille) * closing and 1000 * closing <= (1000 + per_mille) * opening
}

spec fn beats_at_each_end(beats: Int) -> Int {
  if beats >= 8 { 4 } else if beats >= 2 { beats / 2 } else { 1 }
}

// The tempos that a loop reports are those of its first few beats and its last few.
pub spec fn reports_its_tempos(track: Track, suggestion: Loop, beats: Int) -> Bool {
  first = suggestion.first_beat
  last = first + beats
  if not 0 <= first < last < track.beats.size { return false }

  few = beats_at_each_end(beats)
  is_tempo_of(
    suggestion.start_bpm,
    few,
    track.beats[first + few].position - track.beats[first].position,
    track.rate,
  )
    and is_tempo_of(
      suggestion.end_bpm,
      few,
      track.beats[last].position - track.beats[last - few].position,
      track.rate,
    )
}

// Whether `beats` beats at this tempo last for `frames` frames, to within a part in a million.
spec fn is_tempo_of(bpm: F32, beats: Int, frames: Int, rate: Int) -> Bool {
  (F64(bpm) * F64(frames) / F64(60 * rate * beats) - 1.0).abs() <= 1e-6
}

// No frame is in two of the loops.
pub spec fn are_apart(suggestions: [Loop]) -> Bool {
  every j in 0..suggestions.size {
    every i in 0..j {
      suggestions[i].end <= suggestions[j].start or suggestions[j].end <= suggestions[i].start
    }
  }
}

// Whether the rules allow a loop that begins on this beat.
spec fn is_allowed(track: Track, first: Int, beats: Int, cut: Cut, per_mille: Int) -> Bool {
  0 <= first < first + beats < track.beats.size
    and avoids_uncertainty(track, track.beats[first].position, track.beats[first + beats].position)
    and has_matching_ends(track, first, beats, per_mille)
    and (cut is :beats or holds_whole_bars(track, first, beats))
}

// Each loop that the rules allow is one of these, or shares a beat with one.
pub spec fn leaves_none_out(
  track: Track,
  suggestions: [Loop],
  beats: Int,
  cut: Cut,
  per_mille: Int,
) -> Bool {
  every first in 0..track.beats.size {
    if is_allowed(track, first, beats, cut, per_mille) { overlaps_any(suggestions, first, beats) }
  }
}

spec fn overlaps_any(suggestions: [Loop], first: Int, beats: Int) -> Bool {
  any other in suggestions { first - beats < other.first_beat < first + beats }
}

// All that holds of one loop by itself.
pub spec fn is_valid(track: Track, suggestion: Loop, beats: Int, cut: Cut, per_mille: Int) -> Bool {
  spans_exactly(track, suggestion, beats)
    and avoids_uncertainty(track, suggestion.start, suggestion.end)
    and has_matching_ends(track, suggestion.first_beat, beats, per_mille)
    and reports_its_tempos(track, suggestion, beats)
    and 0.0 <= suggestion.confidence <= 1.0
    and (cut is :beats or holds_whole_bars(track, suggestion.first_beat, beats))
}

// Returns up to `room` loops, best first, leaving out any that overlaps a better one.
pub fn best(
  track: Track,
  beats: LoopBeats,
  tolerance: PerMille,
  room: Size,
  cut: Cut = :beats,
) -> List<Loop> {
  claim result.size <= room
  claim every suggestion in result { is_valid(track, suggestion, beats, cut, tolerance) }
  claim are_apart(result)
  claim result.size == room or leaves_none_out(track, result, beats, cut, tolerance)

  var candidates = List<Loop>()
  for first in 0..track.beats.size - beats {
    invariant every candidate in candidates { is_valid(track, candidate, beats, cut, tolerance) }
    invariant every earlier in 0..first {
      if is_allowed(track, earlier, beats, cut, tolerance) {
        any candidate in candidates { candidate.first_beat == earlier }
      }
    }

    if loop_from(track, first, beats, cut, tolerance) is some(candidate) {
      candidates.push(candidate)
    }
  }

  candidates.sort_by(candidate => -merit(candidate))

  var chosen = List<Loop>(), is_used = List.filled(track.beats.size, false)
  prove every first in 0..track.beats.size {
    if is_allowed(track, first, beats, cut, tolerance) {
      any candidate in candidates { candidate.first_beat == first }
    }
  }

  for rank, candidate in candidates {
    // A beat is marked as used just when a chosen loop has it.
    invariant every beat in 0..is_used.size {
      if is_used[beat] {
        any taken in chosen { taken.first_beat <= beat < taken.first_beat + beats }
      }
    }

    invariant every taken in chosen {
      every beat in taken.first_beat..taken.first_beat + beats { is_used[beat] }
    }

    invariant every taken in chosen { is_valid(track, taken, beats, cut, tolerance) }
    invariant every better in candidates[..rank] { overlaps_any(chosen, better.first_beat, beats) }

    if chosen.size == room { break }

    // All the loops are the same length, so one that overlaps another has an end inside it.
    first = candidate.first_beat
    if is_used[first] or is_used[first + beats - 1] { continue }
    is_used[first..first + beats].fill(true)
    chosen.push(candidate)
  }

  chosen
}

// The loop that begins on this beat, if it stays in one stretch, suits the cut and its ends match.
fn loop_from(track: Track, first: Size, beats: LoopBeats, cut: Cut, tolerance: PerMille) -> Loop? {
  require first < track.beats.size - beats
  claim (result is not none) == is_allowed(track, first, beats, cut, tolerance)
  claim if result is some(suggestion) {
    suggestion.first_beat == first and is_valid(track, suggestion, beats, cut, tolerance)
  }

  last = first + beats
  if track.beats[first].stretch != track.beats[last].stretch {
    // Stretches take turns, so the one after the first beat's is uncertain, and is inside the loop.
    prove not track.stretches[track.beats[first].stretch + 1].is_tracked
    return none
  }

  if cut is :bars and not is_whole_bars(track, first, beats) { return none }

  measured = (beats / 2).clamp(1, 4)
  start = track.beats[first].position
  end = track.beats[last].position
  opening = track.beats[first + measured].position - start
  closing = end - track.beats[last - measured].position
  if i128((opening - closing).abs()) * 1000 > i128(min(opening, closing)) * tolerance {
    return none
  }

  total = math.sum_of(track.beats[first..last], beat => F32(beat.confidence))
  Loop {
    start,
    end,
    first_beat: first,
    start_bpm: tempo_of(measured, opening, track.rate),
    end_bpm: tempo_of(measured, closing, track.rate),
    confidence: confidence.nearest(total / F32(beats)),
  }
}

fn is_whole_bars(track: Track, first: Size, beats: LoopBeats) -> Bool {
  require first < track.beats.size - beats
  claim result == holds_whole_bars(track, first, beats)

  if beats % track.beats_in_bar != 0 { return false }

  for i in 0..beats + 1 {
    if track.beats[first + i].number != i % track.beats_in_bar + 1 { return false }
  }

  true
}

fn tempo_of(beats: Int, frames: Size, rate: SampleRate) -> F32 {
  require 1 <= beats <= 4, frames > 0
  claim is_tempo_of(result, beats, frames, rate)

  F32(60 * rate * beats) / F32(frames)
}

// A mismatch of 1% between the ends counts as much as a tenth less confidence.
fn merit(candidate: Loop) -> F32 {
  mismatch =
    (candidate.start_bpm - candidate.end_bpm).abs() / min(candidate.start_bpm, candidate.end_bpm)
  candidate.confidence - 10.0 * mismatch
}
