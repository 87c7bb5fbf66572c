// What the calls accept and refuse, and how they fill arrays. Each other rule has a file in tests/.

import ./src/band { Take }
import ./tests/bands { plain, played }
import ./tests/helpers { settings_at, track_of, usual }

// ---- What's accepted ----

test "an empty recording has no beats and no stretches" {
  track = find_beats([], usual)
  expect beat_count(track) == 0 and stretch_count(track) == 0
}

test "bad settings are refused" {
  expect find_beats([], Settings {
    ..usual,
    sample_rate: each(-1, 7999, 768_001),
  }) fails :bad_sample_rate

  expect find_beats([1, 2, 3], Settings { ..usual, channels: each(-1, 0, 2) }) fails :bad_channels
  expect find_beats([], Settings { ..usual, slowest_bpm: each(19, 151) }) fails :bad_tempo_range
  expect find_beats([], Settings { ..usual, fastest_bpm: 601 }) fails :bad_tempo_range
}

test "the widest settings are accepted" {
  var recording = Take.new(1, each(8000, 768_000))
  recording.play(:march, 2, 120.0, 120.0)
  settings = Settings {
    sample_rate: recording.rate,
    channels: 1,
    slowest_bpm: 20,
    fastest_bpm: 600,
  }

  expect find_beats(recording.samples(), settings) succeeds
}

test "a bad bar is refused after the settings, and before the marks" {
  samples = List.filled(100, i16(0))
  settings = settings_at(48_000)
  expect find_marked_beats(samples, settings, [], each(2, 12)) succeeds

  bar = each(1, 13)
  expect find_marked_beats(samples, settings, [], bar) fails :bad_bar_length
  expect find_marked_beats(samples, settings, [-1], bar) fails :bad_bar_length
  backward = Settings { ..settings, slowest_bpm: 141 }
  expect find_marked_beats(samples, backward, [-1], bar) fails :bad_tempo_range
}

test "marks have to strictly increase, inside the recording" {
  marks: List<Int> = each([5, 5], [9, 5], [-1], [2_860_800], [Int.min_value(), Int.max_value()])
  samples = List.filled(2_860_800, i16(0))
  expect find_marked_beats(samples, settings_at(48_000), marks, 4) fails :bad_marks
}

test "a mark counts frames, and not samples" {
  stereo = Settings { ..settings_at(48_000), channels: 2 }
  expect find_marked_beats([0; 10], stereo, [0, 4], 4) succeeds
  expect find_marked_beats([0; 10], stereo, [5], 4) fails :bad_marks
}

test "a bad limit is refused after the settings, the bar and the marks" {
  samples = List.filled(100, i16(0))
  settings = settings_at(48_000)
  expect find_carried_beats(samples, settings, [], 4, each(0, 16)) succeeds

  limit = each(-1, 17, Int.min_value(), Int.max_value())
  expect find_carried_beats(samples, settings, [], 4, limit) fails :bad_break_limit
  expect find_carried_beats(samples, settings, [100], 4, limit) fails :bad_marks
  expect find_carried_beats(samples, settings, [], 13, limit) fails :bad_bar_length
  backward = Settings { ..settings, slowest_bpm: 141 }
  expect find_carried_beats(samples, backward, [], 4, limit) fails :bad_tempo_range
}

// ---- Arrays ----

test "arrays are filled from the front, or left alone if they're too small" {
  var recording = Take.new()
  recording.wait(1.0)
  recording.play(:march, 12, 120.0, 120.0)
  track = find_beats(recording.samples(), usual)
  expect beat_count(track) == 12 and stretch_count(track) == 3

  var positions = [-1; 13], confidences = [F32(-1); 13]
  expect fill_beats(track, edit positions[..11], edit confidences) fails :array_too_small
  expect fill_beats(track, edit positions, edit confidences[..11]) fails :array_too_small
  expect positions == [-1; 13]
  expect fill_beats(track, edit positions, edit confidences) == 12
  for beat in 0..12 {
    expect (positions[beat] - (8000 + 4000 * beat)).abs() < 200
    expect 0.8 < confidences[beat] <= 1.0
  }

  expect positions[12] == -1 and confidences[12] == -1.0

  var stretches = [Stretch { start: -1, end: -1, is_tracked: false }; 4]
  expect fill_stretches(track, edit stretches[..2]) fails :array_too_small
  expect fill_stretches(track, edit stretches) == 3
  expect stretches[1] == Stretch { start: positions[0], end: positions[11] + 1, is_tracked: true }
  expect stretches[3] == Stretch { start: -1, end: -1, is_tracked: false }
}

test "the marks' array is filled from the front, or left alone if it's too small" {
  recording = played(plain)
  track = track_of(recording, [0, recording.frame_of(8)])
  var indexes = [99; 3]
  expect fill_marks(track, edit indexes[..1]) fails :array_too_small
  expect indexes == [99; 3]
  expect fill_marks(track, edit indexes) == 2
  expect indexes == [unused_mark, 8, 99]
}

test "the numbers' array is filled from the front, or left alone if it's too small" {
  recording = played(plain)
  track = track_of(recording, [recording.frame_of(41)])
  var numbers = [-1; 97]
  expect fill_numbers(track, edit numbers[..95]) fails :array_too_small
  expect numbers == [-1; 97]
  expect fill_numbers(track, edit numbers) == 96
  expect numbers[0] == 4 and numbers[95] == 3 and numbers[96] == -1
}
