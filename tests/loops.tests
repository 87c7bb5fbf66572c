// Loops are cut where the tempo holds, in beats or in whole bars.

import ../brassbeat { find_beats, suggest_bar_loops, suggest_loops }
import ../src/band { Take }
import ../src/drums
import ./bands { plain, played, street_beat }
import ./helpers { bar_loops, beat_loops, blank, expect_true, seconds, track_of, usual }

test "loops are cut where the tempo holds, and not where the band speeds up" {
  var recording = Take.new()
  recording.play(:second_line, 32, 92.0, 124.0)
  settled = recording.now
  recording.play(:second_line, 40, 124.0, 124.0)
  recording.add_street_noise(0.05)
  track = find_beats(recording.samples(), usual)

  var found = [blank; 8]
  count = suggest_loops(track, 16, 15, edit found)
  expect 1 <= count <= 2 and found[count] == blank
  for suggestion in found[..count] {
    expect seconds(suggestion.start) > settled - 2.5
    expect seconds(suggestion.end - suggestion.start).is_near(16.0 * 60.0 / 124.0, 0.05)
    expect suggestion.end_bpm.is_near(124.0, 1.5)
  }

  expect suggest_loops(track, 4, 15, edit found[..3]) == 3
  expect suggest_loops(track, 4, 15, edit found[..0]) == 0
  expect suggest_loops(track, each(-1, 0), 15, edit found) fails :bad_loop_length
  expect suggest_loops(track, 4, each(-1, 1001), edit found) fails :bad_tolerance
}

test "a band that jumps to another tempo gets loops at each, and none across the jump" {
  var recording = drums.start(48_000)
  plain.play(edit recording, 64, 96.0)
  plain.play(edit recording, 64, 112.0)
  track = track_of(recording)
  expect_true(track.beats, recording)
  expect track.beats.size >= 120

  found = beat_loops(track, 16)
  at_each = [F32(96), 112.0].map(bpm => {
    found.count(cut => cut.start_bpm.is_near(bpm, 2.0) and cut.end_bpm.is_near(bpm, 2.0))
  })

  expect at_each.all(count => count >= 1) and at_each.sum() == found.size
}

test "a loop of bars has no bar that was cut short, though a loop of beats may" {
  recording = played(plain)
  track =
    track_of(recording, [recording.frame_of(8), recording.frame_of(42), recording.frame_of(64)])
  expect bar_loops(track, 5)
    .any(cut => cut.first_beat == 42 and cut.end == track.beats[62].position)

  firsts = bar_loops(track, 6).map(cut => cut.first_beat).sorted()
  expect firsts.size == 2 and firsts[0] + 24 <= 40 and 64 <= firsts[1] and firsts[1] + 24 <= 92
  expect bar_loops(track, 7).all(cut => cut.first_beat + 28 <= 40 or cut.first_beat == 64)

  expect beat_loops(track, 90).size == 1
  expect beat_loops(track, 90) == beat_loops(track_of(recording), 90)
}

test "a loop of no bars is refused, and one that's longer than any recording isn't found" {
  track = track_of(played(street_beat), [1_201_440])
  var found = [blank; 8]
  expect suggest_bar_loops(track, 0, -1, edit found) fails :bad_loop_length
  expect suggest_bar_loops(track, Int.min_value(), 15, edit found) fails :bad_loop_length
  expect suggest_bar_loops(track, Int.max_value(), 1001, edit found) fails :bad_tolerance
  expect suggest_bar_loops(track, Int.max_value(), 15, edit found) == 0

  // Four times this would wrap round to 16.
  expect suggest_bar_loops(track, (1 << 62) + 4, 15, edit found) == 0
  expect found == [blank; 8]
  expect suggest_bar_loops(track, 4, 15, edit found[..2]) == 2
}
