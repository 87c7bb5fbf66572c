// What the tests of the whole library share: finding a take's beats, reading the track, and
// checking it against the band.

import ../brassbeat {
  Settings, beat_count, fill_beats, fill_marks, fill_numbers, find_beats, find_carried_beats,
  find_marked_beats, mark_count, suggest_bar_loops, suggest_loops,
}
import ../src/band { Take, on_time }
import ../src/drums
import ../src/loops { Loop }
import ../src/track { Beat, Track }

// ---- Finding the beats ----

// For a Take that plays grooves. A drum line has `settings_at`.
pub const usual = Settings { sample_rate: 8000, channels: 1, slowest_bpm: 80, fastest_bpm: 150 }

pub fn settings_at(sample_rate: Int) -> Settings {
  Settings { sample_rate, channels: 1, slowest_bpm: 85, fastest_bpm: 140 }
}

// Ends a drum line's recording with a second of street, and finds its beats. It makes the simplest
// call that takes what it's given, so that all three are tested.
pub fn track_of(
  take recording: Take,
  marks: [Int]? = none,
  bar: Int = 4,
  limit: Int? = none,
  range: (Int, Int) = (85, 140),
) -> Track {
  samples = drums.finish(edit recording)
  settings = Settings { ..settings_at(recording.rate), slowest_bpm: range.0, fastest_bpm: range.1 }
  track = if limit is some(most) {
    find_carried_beats(samples, settings, marks else [], bar, most)
  } else if marks is some(ones) {
    find_marked_beats(samples, settings, ones, bar)
  } else {
    find_beats(samples, settings)
  }

  // Other checks read the numbers from the beats, so those have to be what a caller in C gets.
  expect numbers_of(track) == track.beats.map(beat => beat.number)
  track
}

// ---- Reading a track ----

// The time of a frame at 8 kHz.
pub fn seconds(frame: Int) -> F64 { F64(frame) / 8000.0 }

pub fn tracked_count(track: Track) -> Int { track.stretches.count(stretch => stretch.is_tracked) }

pub fn positions_of(track: Track) -> List<Size> { track.beats.map(beat => beat.position) }

pub fn numbers_of(track: Track) -> List<Int> {
  var numbers = List.filled(beat_count(track), -1)
  expect fill_numbers(track, edit numbers) == numbers.size
  numbers
}

pub fn indexes_of(track: Track) -> List<Int> {
  var indexes = List.filled(mark_count(track), 0)
  expect fill_marks(track, edit indexes) == indexes.size
  indexes
}

// What an array of loops holds before the library writes to it.
pub const blank = Loop {
  start: -1,
  end: -1,
  first_beat: -1,
  start_bpm: 0.0,
  end_bpm: 0.0,
  confidence: 0.0,
}

// The loops of so many beats, at a tolerance of 1.5%.
pub fn beat_loops(track: Track, beats: Int) -> List<Loop> {
  var found = [blank; 64]
  count = suggest_loops(track, beats, 15, edit found)
  expect found[count] == blank
  copy found[..count]
}

pub fn bar_loops(track: Track, bars: Int, tolerance: Int = 15) -> List<Loop> {
  var found = [blank; 64]
  count = suggest_bar_loops(track, bars, tolerance, edit found)
  expect found[count] == blank
  copy found[..count]
}

// Whether two tracks have the same beats and stretches.
pub fn are_alike(track: Track, other: Track) -> Bool {
  track.beats == other.beats and track.stretches == other.stretches
}

// Whether a mark is within 60 ms of a beat, at 8 kHz.
pub fn reaches(mark: Int, beat: Beat) -> Bool { 1000 * (beat.position - mark).abs() <= 60 * 8000 }

// ---- Checking it against the band ----

// Expects each of these beats to be one of the band's.
pub fn expect_true(beats: [Beat], recording: Take, within: F64 = on_time) {
  expect beats.filter(beat => recording.beat_at(beat.position, within) is none) == []
}

// Expects each of these beats to be the band's, and to be numbered in bars from its first.
pub fn expect_numbered(beats: [Beat], recording: Take, bar: Int = 4, within: F64 = on_time) {
  for beat in beats {
    expect recording.beat_at(beat.position, within).map(real => real % bar + 1) == beat.number
  }
}

// Expects the band's beats and no others, with only a few missing, in one tracked stretch.
pub fn expect_followed(track: Track, recording: Take, missing: Int = 6) {
  expect_true(track.beats, recording)
  expect tracked_count(track) == 1
  expect track.beats.size >= recording.beats.size - missing
}

// Expects the band's beats, in bars from its first, and loops that are four of those bars.
pub fn expect_settled(track: Track, recording: Take, bar: Int = 4, tolerance: Int = 15) {
  expect_followed(track, recording)
  expect_numbered(track.beats, recording, bar)

  found = bar_loops(track, 4, tolerance)
  expect found.size >= 3
  for cut in found {
    expect recording.beat_at(cut.start) is some(first)
      and first % bar == 0
      and recording.beat_at(cut.end) == first + 4 * bar
  }
}

// ---- Checking the rules ----

// Checks the rules against the samples, using only what a caller in C can see.
pub fn expect_rules(track: Track, samples: [i16], settings: Settings) {
  var positions = List.filled(beat_count(track), 0)
  var confidences = List.filled(beat_count(track), F32(0))
  _ = fill_beats(track, edit positions, edit confidences)
  expect confidences.all(confidence => 0.0 <= confidence <= 1.0)

  for position in positions {
    reach = settings.sample_rate / 50
    near = samples[max(position - reach, 0)..min(position + reach + 1, samples.size)]
    expect Int(near.max() else 0) - (near.min() else 0) > 64
  }

  for i in 1..positions.size {
    gap = positions[i] - positions[i - 1]
    is_lost = track.stretches.any(stretch => {
      not stretch.is_tracked and positions[i - 1] < stretch.start < positions[i]
    })

    bpm = 60.0 * F64(settings.sample_rate) / F64(gap)
    expect gap > 0 and (is_lost or F64(settings.slowest_bpm) <= bpm <= F64(settings.fastest_bpm))
  }
}

// Expects each beat that was heard, as it was, and no confidence in any other.
pub fn expect_kept(heard: Track, track: Track) {
  frames = positions_of(heard)
  kept = track.beats.filter(beat => frames.has(beat.position) or beat.confidence != 0.0)
  expect kept.map(beat => (beat.position, beat.confidence))
    == heard.beats.map(beat => (beat.position, beat.confidence))
}
