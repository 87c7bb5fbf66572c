// Finds the beats in a street recording whose tempo drifts, and suggests practice loops.
//
// This file is the interface. The terms that its claims use are defined in src/promises.stet.

part src/promises, src/proofs/brassbeat

must not panic

import ./src/breaks { BreakLimit }
import ./src/listen
import ./src/loops { Loop, LoopBeats, PerMille }
import ./src/sound { Channels, SampleRate, Sound, has_sound_near }
import ./src/spacing { Bpm, Spacing }
import ./src/track { BarBeats, Stretch, Track, usual_bar_beats }

// What the samples are, and the tempos to look for in beats per minute. These are plain numbers so
// that a bad one is reported as a Problem, where a ranged type would abort the caller.
pub data Settings { sample_rate: Int, channels: Int, slowest_bpm: Int, fastest_bpm: Int }

// Why a call did nothing.
pub type Problem =
  | bad_sample_rate  // It isn't from min_sample_rate to max_sample_rate.
  | bad_channels     // There are none, or the samples stop partway through a frame.
  // It's backward, isn't within min_bpm to max_bpm, or holds no whole number of frames.
  | bad_tempo_range
  | array_too_small
  | bad_loop_length  // It's less than one beat, or one bar.
  | bad_tolerance    // It isn't from 0 to 1000.
  | bad_bar_length   // It isn't from min_bar_beats to max_bar_beats.
  | bad_marks        // They don't strictly increase, or one is outside the recording.
  | bad_break_limit  // It isn't from 0 to max_break_limit.

// ---- Finding beats ----

// Finds the beats in a whole recording of 16-bit samples, whose channels are interleaved.
export fn find_beats(samples: [i16], settings: Settings) -> Track fails Problem {
  claim terminates

  // A recording is refused just when its settings make no sense, and the problem names the first
  // that doesn't.
  claim if settings_problem(samples, settings) is some(problem) { fails problem } else { succeeds }
  claim if succeeds { keeps_the_rules(result, samples, settings) }

  // Silence includes a recording that stays within -60 dB of any steady level.
  claim every level: Int {
    if succeeds and samples.all(sample => level - 32 <= sample <= level + 32) {
      result.beats.is_empty()
    }
  } by {
    sound.steady_level_is_silent(samples, settings.sample_rate, settings.channels, level)
  }

  claim if succeeds { carries_what_is_heard(result, samples, settings, 0) }

  find_marked_beats(samples, settings, [], usual_bar_beats)
}

// Finds the beats as find_beats does, given `marks`, which are frames where somebody tapped the
// first beat of a bar. The first mark to reach a tracked stretch says which sixteenth its beats are
// on. A mark is used if it ends up within 60 ms of a beat, and any other changes nothing.
export fn find_marked_beats(
  samples: [i16],
  settings: Settings,
  marks: [Int],
  beats_in_bar: Int,
) -> Track fails Problem {
  claim terminates

  claim if marking_problem(samples, settings, marks, beats_in_bar) is some(problem) {
    fails problem
  } else {
    succeeds
  }

  claim if succeeds { keeps_the_rules(result, samples, settings) }
  claim if succeeds { counts_its_bars(result, marks, beats_in_bar) }
  claim if succeeds and marks.is_empty() { carries_what_is_heard(result, samples, settings, 0) }

  find_carried_beats(samples, settings, marks, beats_in_bar, 0)
}

// Finds the beats as find_marked_beats does, and carries them through each break where the band
// comes back in time with at most `break_limit` beats missing. Those are filled in evenly, with
// confidence 0, and the stretches on each side become one. There needn't be any marks.
export fn find_carried_beats(
  samples: [i16],
  settings: Settings,
  marks: [Int],
  beats_in_bar: Int,
  break_limit: Int,
) -> Track fails Problem {
  claim terminates

  claim if marking_problem(samples, settings, marks, beats_in_bar) is some(problem) {
    fails problem
  } else if not 0 <= break_limit <= 16 {
    fails :bad_break_limit
  } else {
    succeeds
  }

  claim if succeeds { keeps_the_rules(result, samples, settings) }
  claim if succeeds { counts_its_bars(result, marks, beats_in_bar) }
  claim if succeeds and marks.is_empty() {
    carries_what_is_heard(result, samples, settings, break_limit)
  }

  rate = SampleRate.of(settings.sample_rate) else fail :bad_sample_rate
  channels = Channels.of(settings.channels) else fail :bad_channels
  if samples.size % channels != 0 { fail :bad_channels }
  slowest = Bpm.of(settings.slowest_bpm) else fail :bad_tempo_range
  fastest = Bpm.of(settings.fastest_bpm) else fail :bad_tempo_range
  spacing = Spacing.for_tempos(slowest, fastest, rate) else fail :bad_tempo_range
  bar = BarBeats.of(beats_in_bar) else fail :bad_bar_length
  sound = Sound { samples, rate, channels }
  taps = checked_marks(marks, sound.frames())
  limit = BreakLimit.of(break_limit) else fail :bad_break_limit

  var found = listen.track_of(sound, spacing, taps, limit)
  spec uncounted = found
  found.count_bars(taps, bar)
  prove if marks.is_empty() {
    breaks.is_carried_from(listen.hear(sound, spacing).track, found, sound, limit)
  } by {
    breaks.numbers_dont_matter(listen.hear(sound, spacing).track, uncounted, found, sound, limit)
  }

  proof spacing_keeps_tempo(found, settings)
  found
}

// ---- Reading a track ----

// How many items fill_beats needs room for.
export fn beat_count(track: Track) -> Int { track.beats.size }

// Writes each beat's frame and its confidence, which is from 0 to 1, and returns how many there
// are.
export fn fill_beats(track: Track, edit positions: [Int], edit confidences: [F32]) -> Int
    fails Problem {
  claim fails == (min(positions.size, confidences.size) < beat_count(track))
  claim if fails {
    positions == old positions and identical(confidences, old confidences)
  }

  claim if succeeds { result == beat_count(track) == track.beats.size }
  claim if succeeds {
    every i, beat in track.beats {
      positions[i] == beat.position and identical(confidences[i], beat.confidence)
    }
  }

  claim if succeeds {
    every i in 0..result { 0.0 <= confidences[i] <= 1.0 }
  }

  // The items past the count are left alone.
  claim if succeeds {
    positions[result..] == (old positions)[result..]
      and identical(confidences[result..], (old confidences)[result..])
  }

  if min(positions.size, confidences.size) < track.beats.size { fail :array_too_small }
  for i, beat in track.beats {
    (positions[i], confidences[i]) = (beat.position, beat.confidence)
  }

  track.beats.size
}

// How many items fill_stretches needs room for.
export fn stretch_count(track: Track) -> Int { track.stretches.size }

// Writes the stretches in order, and returns how many there are. Together they cover the recording.
export fn fill_stretches(track: Track, edit stretches: [Stretch]) -> Int fails Problem {
  claim fails == (stretches.size < stretch_count(track))
  claim if fails { stretches == old stretches }
  claim if succeeds {
    result == stretch_count(track) and stretches[..result] == track.stretches
  }

  // The items past the count are left alone.
  claim if succeeds { stretches[result..] == (old stretches)[result..] }

  if stretches.size < track.stretches.size { fail :array_too_small }
  stretches[..track.stretches.size].copy_from(track.stretches)
  track.stretches.size
}

// Writes each beat's number in its bar, from 1, and returns how many there are. Where there's no
// count, the number is 0. It needs room for beat_count items.
export fn fill_numbers(track: Track, edit numbers: [Int]) -> Int fails Problem {
  claim fails == (numbers.size < beat_count(track))
  claim if fails { numbers == old numbers }
  claim if succeeds { result == beat_count(track) == track.beats.size }
  claim if succeeds {
    every i, beat in track.beats { numbers[i] == beat.number }
  }

  // The items past the count are left alone.
  claim if succeeds { numbers[result..] == (old numbers)[result..] }

  if numbers.size < track.beats.size { fail :array_too_small }
  for i, beat in track.beats { numbers[i] = beat.number }

  track.beats.size
}

// What fill_marks writes for a mark that has no beat.
export const unused_mark = -1

// How many items fill_marks needs room for, which is how many marks were passed.
export fn mark_count(track: Track) -> Int { track.mark_beats.size }

// Writes the index of each mark's beat, or unused_mark, and returns how many marks there are.
export fn fill_marks(track: Track, edit indexes: [Int]) -> Int fails Problem {
  claim fails == (indexes.size < mark_count(track))
  claim if fails { indexes == old indexes }
  claim if succeeds { result == mark_count(track) == track.mark_beats.size }
  claim if succeeds {
    every i, beat in track.mark_beats {
      indexes[i] == if beat is some(index) { index } else { -1 }
    }
  }

  // The items past the count are left alone.
  claim if succeeds { indexes[result..] == (old indexes)[result..] }

  if indexes.size < track.mark_beats.size { fail :array_too_small }
  for i, beat in track.mark_beats { indexes[i] = beat else unused_mark }

  track.mark_beats.size
}

// ---- Suggesting loops ----

// Writes loops of `beats` beats, best first, and returns how many. They don't overlap, and it stops
// when the array is full. The tempos at a loop's two ends differ by at most `tolerance_per_mille`
// thousandths of the slower one, so 20 allows 2%.
export fn suggest_loops(
  track: Track,
  beats: Int,
  tolerance_per_mille: Int,
  edit suggestions: [Loop],
) -> Int fails Problem {
  claim terminates
  claim if loop_problem(beats, tolerance_per_mille) is some(problem) {
    fails problem
  } else {
    succeeds
  }

  claim if fails { identical(suggestions, old suggestions) }
  claim if succeeds { changes_only_the_first(result, suggestions, old suggestions) }

  // The loops are valid and apart, and unless the array is full, no other could be added.
  claim if succeeds {
    keeps_the_loop_rules(track, suggestions, result, beats, :beats, tolerance_per_mille)
  }

  length = LoopBeats.of(beats) else fail :bad_loop_length
  tolerance = PerMille.of(tolerance_per_mille) else fail :bad_tolerance
  found = loops.best(track, length, tolerance, suggestions.size)
  suggestions[..found.size].copy_from(found)
  found.size
}

// Writes loops of `bars` whole bars, in the way that suggest_loops does. Each begins and ends on a
// one, and has no bar that a mark cut short. A stretch with no used mark has none.
export fn suggest_bar_loops(
  track: Track,
  bars: Int,
  tolerance_per_mille: Int,
  edit suggestions: [Loop],
) -> Int fails Problem {
  spec beats = bars * track.beats_in_bar

  claim terminates
  claim if loop_problem(bars, tolerance_per_mille) is some(problem) {
    fails problem
  } else {
    succeeds
  }

  claim if fails { identical(suggestions, old suggestions) }
  claim if succeeds { changes_only_the_first(result, suggestions, old suggestions) }

  // The loops are valid and apart, and unless the array is full, no other could be added.
  claim if succeeds {
    keeps_the_loop_rules(track, suggestions, result, beats, :bars, tolerance_per_mille)
  }

  // Going round a loop, the player comes back to a one.
  claim if succeeds {
    every i in 0..result {
      every beat in track.beats {
        if beat.position == suggestions[i].start or beat.position == suggestions[i].end {
          beat.number == 1
        }
      }
    }
  }

  if bars < 1 { fail :bad_loop_length }
  tolerance = PerMille.of(tolerance_per_mille) else fail :bad_tolerance

  // No recording has more beats than an Int can count.
  length = bars.checked_mul(track.beats_in_bar) else return 0
  found = loops.best(track, length, tolerance, suggestions.size, :bars)
  suggestions[..found.size].copy_from(found)
  found.size
}

// ---- Helpers ----

fn checked_marks(marks: [Int], frames: Size) -> List<Size> fails Problem {
  claim succeeds
    == every i, mark in marks { 0 <= mark < frames and (i == 0 or marks[i - 1] < mark) }
  claim if fails { fails :bad_marks }
  claim if succeeds {
    result.size == marks.size and every i, mark in marks { result[i] == mark }
  }

  for i, mark in marks {
    if not 0 <= mark < frames or (i > 0 and mark <= marks[i - 1]) { fail :bad_marks }
  }

  marks.map(mark => Size(mark))
}
