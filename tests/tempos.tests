// The beats keep to the tempo range, and a band is counted at its own tempo or not at all.

import ../brassbeat { Settings, find_beats }
import ../src/band { Groove, Take }
import ../src/drums { Drums }
import ../src/track { Track }
import ./bands { Bell, DrumTempo, Snare, even_eighths, late_bell, street_beat, syncopated }
import ./helpers {
  beat_loops, expect_followed, expect_settled, expect_true, track_of, tracked_count, usual,
}

// Expects one stretch of most of the beats, at this tempo. They may be on any one sixteenth.
fn expect_tempo(track: Track, recording: Take, bpm: F64) {
  expect tracked_count(track) == 1 and track.beats.size >= recording.beats.size - 16
  for at in 1..track.beats.size {
    gap = F64(track.beats[at].position - track.beats[at - 1].position) / F64(recording.rate)
    expect (gap * bpm / 60.0).is_near(1.0, 0.1)
  }
}

// ---- At the edges of the range, and outside it ----

test "a band at the very edge of the range is tracked" {
  var recording = Take.new()
  recording.play(:march, 32, 120.0, 120.0)
  (slowest_bpm, fastest_bpm) = each((120, 140), (100, 120), (120, 120))
  track = find_beats(recording.samples(), Settings { ..usual, slowest_bpm, fastest_bpm })
  expect_true(track.beats, recording)
  expect tracked_count(track) == 1
  expect track.beats.size >= 30
}

test "a band that's just outside the range is marked uncertain, and not dragged into it" {
  var recording = Take.new()
  bpm = each(99.0, 121.3)
  recording.play(:march, 64, bpm, bpm)
  recording.add_street_noise(0.05)
  track = find_beats(recording.samples(), Settings { ..usual, slowest_bpm: 100, fastest_bpm: 120 })
  expect track.beats.size == 0
}

// In thousandths of the limit.
type NearLimit = Int where -20 <= it <= 20

test "beats stay on their strokes when a band drifts over either limit of the range" (
  limit: DrumTempo,
  from: NearLimit,
  to: NearLimit,
  seed: Int,
) {
  set_time_limit(120s)
  bpms = [from, to].map(per_mille => F64(limit * (1000 + per_mille)) / 1000.0)
  var recording = drums.start(seed: seed)
  Drums { cymbal: "." }.play(edit recording, 48, bpms[0], bpms[1])
  for (slowest_bpm, fastest_bpm) in [(Int(limit), limit + 20), (limit - 20, Int(limit))] {
    track = track_of(recording, range: (slowest_bpm, fastest_bpm))

    // A beat may be moved by 20 ms, from a step that's up to 10 ms from its stroke.
    expect_true(track.beats, recording, within: 0.03)
    if bpms.all(bpm => F64(slowest_bpm) <= bpm <= F64(fastest_bpm)) {
      expect_followed(track, recording)
    }
  }
}

test "a drifting band that's outside the range gets no beats" {
  var recording = Take.new()
  recording.play(each(Groove.march, :second_line), 32, 110.0, 116.0)
  recording.add_street_noise(0.05)
  (slowest_bpm, fastest_bpm) = each((80, 105), (125, 170))
  track = find_beats(recording.samples(), Settings { ..usual, slowest_bpm, fastest_bpm })
  expect track.beats.is_empty()
}

test "a fast tune that's counted in half time stays on the beat" {
  var recording = Take.new(4)
  recording.play(:tresillo, 48, 175.0, 177.0)
  recording.add_street_noise(0.05)
  track = find_beats(recording.samples(), Settings { ..usual, slowest_bpm: 60, fastest_bpm: 200 })
  expect_true(track.beats, recording)
  expect track.beats.size >= 22
}

// ---- Miscounts ----

test "runs of three sixteenths in a slow tune aren't taken for a faster beat" {
  var recording = Take.new(4)
  recording.play(:second_line, 96, 75.0, 76.5)
  recording.add_street_noise(0.05)
  track = find_beats(recording.samples(), Settings { ..usual, slowest_bpm: 95, fastest_bpm: 125 })
  expect track.beats.is_empty()
}

test "a cymbal doesn't make a fast tune pass for one at two thirds of its tempo" {
  (line, bpm) = each(
    (Drums {}, 134.0),
    (Drums { snare: "7..." }, 134.0),
    (Drums { snare: "7..." }, 139.0),
    (Drums { bass: "4...", cymbal_peak: 5000.0, slop: 0.008 }, 134.0),
  )

  var recording = drums.start(seed: each(-1, 1))
  line.play(edit recording, 80, bpm)
  expect_followed(track_of(recording), recording)
}

test "a cymbal on every sixteenth between the beats doesn't make a slow tune pass for a fast one" {
  var recording = drums.start()
  Drums { bass: "4...", cymbal: ".799", cymbal_peak: 9000.0, slop: 0.008 }.play(
    edit recording,
    48,
    each(88.0, 92.0),
  )
  expect_followed(track_of(recording), recording)
}

test "a slow tune in even triplets isn't taken for a faster one" {
  // Three sixteenths at 66 a minute make one beat at 88.
  var recording = drums.start()
  Drums { bass: "9..", snare: ".", cymbal: "9" }.play(edit recording, 48, 66.0)
  recording.beats = List.filled_by(64, beat => 1.0 + F64(beat) * 60.0 / 88.0)
  expect_followed(track_of(recording), recording)
}

test "a syncopated band isn't counted three or six sixteenths at a time" {
  (line, bpm) = each((street_beat, 138.0), (even_eighths, 135.0), (late_bell, 87.0))
  var recording = drums.start(48_000)
  line.play(edit recording, 96, bpm)
  expect_tempo(track_of(recording), recording, bpm)
  expect_settled(track_of(recording, [recording.frame_of(8)]), recording)
}

test "a syncopated band that's outside the range gets no beats and no loops" {
  (line, bpm) = each((late_bell, 80.0), (even_eighths, 140.0))
  var recording = drums.start(48_000)
  line.play(edit recording, 96, bpm)
  track = track_of(recording, range: (90, 130))
  expect track.beats.size == 0 and beat_loops(track, 16).is_empty()
}

test "a band that's well over the range isn't counted six or seven sixteenths at a time" {
  (line, bpm) = each(
    (Drums { bass: "9.8.8.8.....8.8.9.8.8...8.8.8..." }, 163.0),
    (Drums { ..late_bell, bass: "9.8.8.8...8...8.9.............8.", snare: "33339333" }, 159.0),
  )

  var recording = drums.start(seed: 140)
  Drums { ..line, slop: 0.007 }.play(edit recording, 48, bpm)
  expect track_of(recording).beats.size == 0
}

type AnyTempo = Int where 72 <= it <= 165

test "a steady band is tracked at its own tempo, or not at all if that's outside the range" (
  strokes: [Bool; 16],
  snare: Snare,
  bell: Bell,
  bpm: AnyTempo,
  seed: Int,
) {
  set_time_limit(120s)
  line = Drums { bass: syncopated(strokes), snare: snare.part, cymbal: bell.part, slop: 0.007 }
  var recording = drums.start(seed: seed)
  line.play(edit recording, 48, F64(bpm))
  track = track_of(recording)

  // A band that's just at a limit, or a beat a minute over it, has tests of its own.
  if 86 <= bpm <= 139 { expect_tempo(track, recording, F64(bpm)) }
  if not 84 <= bpm <= 141 { expect track.beats.size == 0 }
}
