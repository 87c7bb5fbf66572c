import ./src/band { Groove, Take }

const usual = Settings { sample_rate: 8000, channels: 1, slowest_bpm: 80, fastest_bpm: 150 }

fn seconds(frame: Int) -> F64 { F64(frame) / 8000.0 }

fn Track.tracked_count(self) -> Int { @stretches.count(stretch => stretch.is_tracked) }

// Whether every beat that was found is within 25 ms of a real one.
fn Track.is_true_to(self, recording: Take) -> Bool {
  @beats.all(beat => recording.error_at(seconds(beat.position)) < 0.025)
}

test "a band that speeds up and slows down is tracked as one stretch" {
  var recording = Take.new()
  groove = each(Groove.all)
  recording.play(groove, 32, 100.0, 114.0)
  recording.play(groove, 32, 114.0, 104.0)
  recording.add_street_noise(0.05)
  track = find_beats(recording.samples(), usual)
  expect track.is_true_to(recording)
  expect track.tracked_count() == 1
  expect track.beats.size >= 60
}

test "a band that's far away, or so close that it clips, is still tracked" {
  var recording = Take.new()
  recording.play(:second_line, 32, 108.0, 112.0)
  recording.add_street_noise(0.05)
  track = find_beats(recording.samples(each(0.01, 3.0)), usual)
  expect track.is_true_to(recording)
  expect track.beats.size >= 28
}

test "the pulse is marked as lost between two tunes" {
  var recording = Take.new()
  recording.play(:second_line, 24, 100.0, 104.0)
  stopped = recording.now
  recording.mill_about(6.3, each(0.0, 4.0))
  resumed = recording.now
  recording.play(:tresillo, 24, 126.0, 122.0)
  recording.add_street_noise(each(0.0, 0.05))

  track = find_beats(recording.samples(), usual)
  expect track.is_true_to(recording)
  expect track.tracked_count() == 2
  expect track.beats.size >= 44
  expect track.stretches.any(stretch => {
    not stretch.is_tracked
      and seconds(stretch.start) < stopped
      and seconds(stretch.end) > resumed - 0.025
  })
}

test "a stumble of half a beat ends the stretch" {
  var recording = Take.new()
  recording.play(:second_line, 24, 110.0, 110.0)
  recording.wait(0.27)
  recording.play(:second_line, 24, 110.0, 110.0)
  recording.add_street_noise(0.05)
  track = find_beats(recording.samples(), usual)
  expect track.is_true_to(recording)
  expect track.tracked_count() == 2
}

test "a band at the very edge of the range is tracked" {
  var recording = Take.new()
  recording.play(:march, 32, 120.0, 120.0)
  (slowest_bpm, fastest_bpm) = each((120, 140), (100, 120), (120, 120))
  track = find_beats(recording.samples(), Settings { ..usual, slowest_bpm, fastest_bpm })
  expect track.is_true_to(recording)
  expect track.tracked_count() == 1
  expect track.beats.size >= 30
}

test "silence, an offset and street noise are each one uncertain stretch" {
  var street = Take.new()
  street.mill_about(20.0, 4.0)
  street.add_street_noise(0.1)
  samples = each(List.filled(80_000, i16(0)), List.filled(80_000, i16(-32768)), street.samples())
  track = find_beats(samples, usual)
  expect track.beats.is_empty()
  expect track.stretches == [Stretch { start: 0, end: samples.size, is_tracked: false }]
}

test "an empty recording has no beats and no stretches" {
  track = find_beats([], usual)
  expect beat_count(track) == 0 and stretch_count(track) == 0
}

test "bad settings are refused" {
  expect find_beats([], Settings {
    ..usual,
    sample_rate: each(-1, 7999, 768_001),
  }) fails :bad_sample_rate

  expect find_beats([1, 2, 3], Settings { ..usual, channels: each(-1, 0, 2) }) fails :bad_channels
  expect find_beats([], Settings { ..usual, slowest_bpm: each(19, 151) }) fails :bad_tempo_range
  expect find_beats([], Settings { ..usual, fastest_bpm: 601 }) fails :bad_tempo_range
}

test "the widest settings are accepted" {
  var recording = Take.new(1, each(8000, 768_000))
  recording.play(:march, 2, 120.0, 120.0)
  settings = Settings {
    sample_rate: recording.rate,
    channels: 1,
    slowest_bpm: 20,
    fastest_bpm: 600,
  }

  expect find_beats(recording.samples(), settings) succeeds
}

test "arrays are filled from the front, or left alone if they're too small" {
  var recording = Take.new()
  recording.wait(1.0)
  recording.play(:march, 12, 120.0, 120.0)
  track = find_beats(recording.samples(), usual)
  expect beat_count(track) == 12 and stretch_count(track) == 3

  var positions = [-1; 13], confidences = [F32(-1); 13]
  expect fill_beats(track, edit positions[..11], edit confidences) fails :array_too_small
  expect fill_beats(track, edit positions, edit confidences[..11]) fails :array_too_small
  expect positions == [-1; 13]
  expect fill_beats(track, edit positions, edit confidences) == 12
  for beat in 0..12 {
    expect (positions[beat] - (8000 + 4000 * beat)).abs() < 200
    expect 0.8 < confidences[beat] <= 1.0
  }

  expect positions[12] == -1 and confidences[12] == -1.0

  var stretches = [Stretch { start: -1, end: -1, is_tracked: false }; 3]
  expect fill_stretches(track, edit stretches[..2]) fails :array_too_small
  expect fill_stretches(track, edit stretches) == 3
  expect stretches[1] == Stretch { start: positions[0], end: positions[11] + 1, is_tracked: true }
}

const blank = Loop {
  start: -1,
  end: -1,
  first_beat: -1,
  start_bpm: 0.0,
  end_bpm: 0.0,
  confidence: 0.0,
}

test "loops are cut where the tempo holds, and not where the band speeds up" {
  var recording = Take.new()
  recording.play(:second_line, 32, 92.0, 124.0)
  settled = recording.now
  recording.play(:second_line, 40, 124.0, 124.0)
  recording.add_street_noise(0.05)
  track = find_beats(recording.samples(), usual)

  var found = [blank; 8]
  count = suggest_loops(track, 16, 15, edit found)
  expect 1 <= count <= 2 and found[count] == blank
  for suggestion in found[..count] {
    expect seconds(suggestion.start) > settled - 2.5
    expect seconds(suggestion.end - suggestion.start).is_near(16.0 * 60.0 / 124.0, 0.05)
    expect suggestion.end_bpm.is_near(124.0, 1.5)
  }

  expect suggest_loops(track, 4, 15, edit found[..3]) == 3
  expect suggest_loops(track, 4, 15, edit found[..0]) == 0
  expect suggest_loops(track, each(-1, 0), 15, edit found) fails :bad_loop_length
  expect suggest_loops(track, 4, each(-1, 1001), edit found) fails :bad_tolerance
}
