// The beat is carried through a break where the band comes back in time, up to the limit.

import ../brassbeat { find_beats, find_carried_beats }
import ../src/drums { Drums }
import ./bands { Swung, plain, street_beat, waltz, with_break }
import ./helpers {
  are_alike, bar_loops, beat_loops, expect_followed, expect_kept, expect_numbered, expect_true,
  indexes_of, settings_at, track_of, tracked_count,
}

// ---- Which breaks are carried ----

test "the beat is carried through a bar's break, and a loop takes it in" {
  recording = with_break(plain)
  (heard, track) = (track_of(recording), track_of(recording, limit: 8))
  expect tracked_count(heard) == 2 and track.end() == 2_976_000
  expect tracked_count(track) == 1 and track.beats.size >= 96
  expect_true(track.beats, recording)
  expect_kept(heard, track)
  expect beat_loops(heard, 64).is_empty() and beat_loops(track, 64).size == 1
}

test "a band that's 30 ms late is carried" {
  expect tracked_count(track_of(with_break(plain, 2.43), limit: 8)) == 1
}

test "a band that comes back off the beat, or at another tempo, isn't carried" {
  (pause, back_bpm) = each((2.55, 100.0), (2.7, 100.0), (2.264, 110.0))
  recording = with_break(plain, pause, back_bpm)
  track = track_of(recording, limit: 8)
  expect are_alike(track, track_of(recording)) and tracked_count(track) == 2
}

test "a break in dead silence stays uncertain" {
  var recording = with_break(plain)
  var samples = drums.finish(edit recording)
  samples[recording.frame_of(50, -0.05)..recording.frame_of(50, 0.05)].fill(0)
  track = find_carried_beats(samples, settings_at(48_000), [], 4, 8)
  expect are_alike(track, find_beats(samples, settings_at(48_000))) and tracked_count(track) == 2
}

test "a late band at the very edge of the range isn't carried" {
  recording = with_break(plain, 2.43)
  track = track_of(recording, limit: 8, range: (100, 140))
  expect are_alike(track, track_of(recording, range: (100, 140))) and tracked_count(track) == 2
}

// ---- The limit ----

test "a limit of just the missing beats is enough, and one fewer isn't" {
  recording = with_break(plain)
  heard = track_of(recording)
  pause = heard.stretches[2]
  missing = (try recording.beat_at(pause.end)) - (try recording.beat_at(pause.start)) - 1
  expect 4 <= missing <= 5
  expect are_alike(track_of(recording, limit: missing), track_of(recording, limit: 8))
  expect are_alike(track_of(recording, limit: missing - 1), heard)
  expect are_alike(track_of(recording, limit: 0), heard)
}

test "a break of two bars needs a higher limit" {
  recording = with_break(plain, 4.8)
  expect are_alike(track_of(recording, limit: 7), track_of(recording))
  expect tracked_count(track_of(recording, limit: 7)) == 2
  expect tracked_count(track_of(recording, limit: 16)) == 1
}

test "the limit is for each break, and not for all of them" {
  var recording = drums.start(48_000)
  for turn in 0..3 {
    if turn > 0 { recording.wait(2.4) }
    plain.play(edit recording, 32)
  }

  track = track_of(recording, limit: 8)
  expect tracked_count(track) == 1 and track.beats.size >= 100
  expect are_alike(track_of(recording, limit: 5), track)
  expect tracked_count(track_of(recording, limit: 3)) == 3
}

// ---- With marks ----

test "one mark counts both sides of a break, even from inside it" {
  (mark, beat) = each((278_400, 8), (1_430_400, 48))
  recording = with_break(plain)
  track = track_of(recording, [mark], limit: 8)
  expect tracked_count(track) == 1 and track.beats.size >= 96
  expect_numbered(track.beats, recording)
  expect recording.beat_at(track.beats[indexes_of(track)[0]].position) == beat
  expect bar_loops(track, 16) is [cut]
    and recording.beat_at(cut.start) is some(first)
    and first % 4 == 0
}

test "a waltz is counted and looped through a bar's break, but only if that's carried" {
  recording = with_break(waltz, 1.8)
  track = track_of(recording, [307_200], bar: 3, limit: 8)
  expect_followed(track, recording)
  expect_numbered(track.beats, recording, 3)
  expect bar_loops(track, 24).size == 1

  cut = track_of(recording, [307_200], bar: 3, limit: 0)
  expect tracked_count(cut) == 2 and bar_loops(cut, 24).is_empty()
}

test "one mark moves both sides of a break off the \"and\"" {
  recording = with_break(street_beat)
  heard = track_of(recording)
  expect tracked_count(heard) == 2
  expect heard.beats.all(beat => recording.beat_at(beat.position - 14_400) is not none)

  track = track_of(recording, [278_400], limit: 8)
  expect tracked_count(track) == 1 and track.beats.size >= 92
  expect_numbered(track.beats, recording, within: 0.035)
}

test "claps in a long break don't pull the beats that a mark moves, however the band swings" {
  swung = each(Swung.eighths(50), :eighths(64), :sixteenths(64))
  line = Drums { bass: "..9.", snare: "7222", cymbal: ".", slop: 0.008, swing: swung.swing() }
  var recording = drums.start(seed: each(1..=4))
  line.play(edit recording, 32)
  for _ in 0..12 {
    recording.beats.push(recording.now)
    recording.snare(recording.now + 0.6 * recording.rng.float(), 5000.0)
    recording.wait(0.6)
  }

  line.play(edit recording, 32)
  expect tracked_count(track_of(recording)) == 2

  track = track_of(recording, [recording.frame_of(8)], limit: 16)
  expect_followed(track, recording)
  expect_numbered(track.beats, recording)

  // Moved beats fall on whole steps, which are 40 frames.
  filled = track.beats.filter(beat => beat.confidence == 0.0).map(beat => beat.position)
  gaps = List.filled_by(filled.size - 1, at => filled[at + 1] - filled[at])
  expect gaps.size >= 10 and gaps.all(gap => (gap - gaps[0]).abs() <= 40)
}
