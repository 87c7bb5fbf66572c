// A mark settles which sixteenth is the beat, and the beats are numbered from it.

import ../brassbeat { unused_mark }
import ../src/band { Swing, Take }
import ../src/drums { Drums }
import ./bands { DrumTempo, Swung, TapMs, plain, played, street_beat, waltz }
import ./helpers {
  are_alike, bar_loops, expect_followed, expect_numbered, expect_settled, indexes_of, numbers_of,
  positions_of, reaches, track_of, tracked_count,
}

// Expects the band's beats in bars from its first, given a mark that's near one of its ones.
fn expect_obeyed(recording: Take, mark: Int) {
  (before, track) = (track_of(recording), track_of(recording, [mark]))

  // An early tap may reach a swung pickup that was taken for the beat, and then that stands.
  if before.beats.any(beat => reaches(mark, beat)) {
    expect positions_of(track) == positions_of(before)
    return
  }

  expect tracked_count(track) == 1 and track.beats.size >= before.beats.size - 2
  expect_numbered(track.beats, recording)
}

// ---- Which marks are used ----

test "marks that are on the beats move none, and are given their indexes" {
  recording = played(plain)
  track =
    track_of(recording, [recording.frame_of(8), recording.frame_of(42), recording.frame_of(64)])
  expect track.beats.size == 96
  expect positions_of(track) == positions_of(track_of(recording))
  expect indexes_of(track) == [8, 42, 64]
}

test "two marks may share a beat, and the second then changes nothing" {
  recording = played(plain)
  track = track_of(recording, [277_440, 279_360])
  expect indexes_of(track) is [first, second]
    and first == second
    and recording.beat_at(track.beats[first].position) == 8
  expect are_alike(track, track_of(recording, [277_440]))
}

test "a mark on the recording's last frame is accepted, and unused" {
  expect indexes_of(track_of(played(street_beat), [2_860_799])) == [unused_mark]
}

test "a mark on the \"and\" of a settled stretch is unused, and changes nothing" {
  alone = track_of(played(street_beat), [1_200_000])
  both = track_of(played(street_beat), [1_200_000, 1_790_400])
  expect are_alike(both, alone)
  expect indexes_of(both) == indexes_of(alone) + [unused_mark]
  expect bar_loops(both, 4) == bar_loops(alone, 4)
}

test "with a mark that's between two sixteenths, or with none, nothing moves and there are no bars" {
  marks: List<Int> = each([1_203_600], [])
  track = track_of(played(street_beat), marks)
  before = track_of(played(street_beat))
  expect are_alike(track, before)
  expect indexes_of(track) == marks.map(_ => unused_mark)
  expect numbers_of(track) == List.filled(before.beats.size, 0)
  expect bar_loops(track, 1).is_empty() and bar_loops(before, 1).is_empty()
}

test "a mark doesn't move or count the tune after a pause, and one in the pause is unused" {
  var recording = drums.start(48_000)
  street_beat.play(edit recording, 48)
  recording.wait(6.0)
  street_beat.play(edit recording, 48)
  track = track_of(recording, [278_400, 1_560_000])
  expect tracked_count(track) == 2

  first = track.beats.filter(beat => beat.position < 1_560_000)
  expect first.size >= 44
  expect_numbered(first, recording)
  expect indexes_of(track)
    == [first.find_where(beat => recording.beat_at(beat.position) == 8) else 0, unused_mark]

  second = track.beats[first.size..]
  expect second == track_of(recording).beats.filter(beat => beat.position > 1_560_000)
  expect second.all(beat => beat.number == 0)
  expect bar_loops(track, 1).all(cut => cut.end < 1_560_000)
}

// ---- Numbers ----

test "each mark starts the count afresh, and may cut the bar before it short" {
  recording = played(plain)
  numbers = numbers_of(track_of(recording, [
    recording.frame_of(8),
    recording.frame_of(42),
    recording.frame_of(64),
  ]))
  expect numbers
    == List.filled_by(96, beat => (if 42 <= beat < 64 { beat - 42 } else { beat }) % 4 + 1)
}

test "a waltz is counted and looped in threes" {
  expect_settled(track_of(played(waltz), [912_000], 3), played(waltz), 3)
}

test "a quick waltz is counted in threes, once the range rules out twos" {
  var recording = drums.start(48_000)
  waltz.play(edit recording, 96, 132.0)
  track = track_of(recording, [244_364], bar: 3, range: (100, 140))
  expect_settled(track, recording, 3)
  expect bar_loops(track, 4).size >= 4
}

// ---- Moving the beats ----

test "one mark moves a street beat off the \"and\", even on the band's first stroke" {
  recording = played(street_beat)
  expect track_of(recording).beats
    .all(beat => recording.beat_at(beat.position - 14_400) is not none)

  (mark, beat) = each((1_201_440, 40), (48_000, 0))
  track = track_of(recording, [mark])
  expect_settled(track, recording)
  expect recording.beat_at(track.beats[indexes_of(track)[0]].position) == beat
}

test "a mark settles an uneven band that speeds up" {
  var recording = drums.start(48_000)
  Drums { ..street_beat, slop: 0.008 }.play(edit recording, 96, 104.0, 124.0)
  expect_settled(track_of(recording, [recording.frame_of(40, -0.03)]), recording, tolerance: 50)
}

test "a mark overrules a bass that's on the \"and\", or a sixteenth early" {
  (bass, early) = each(("9.....9...9...9.", 14_400), ("5..9...9...9...9", 7200))
  recording = played(Drums { bass, cymbal: "." })
  expect track_of(recording).beats.all(beat => recording.beat_at(beat.position + early) is not none)
  expect_settled(track_of(recording, [1_200_000]), recording)
}

test "moved beats follow the band's timing, and not the tap's" {
  var recording = drums.start()
  street_beat.play(edit recording, 48)
  late = each(-0.05, 0.05)
  expect track_of(recording, [recording.frame_of(20, late)]).beats
    == track_of(recording, [recording.frame_of(20)]).beats
}

test "a recording that's trimmed to its first stroke is settled by a mark on its first frame" {
  var recording = Take.new()
  street_beat.play(edit recording, 96)
  track = track_of(recording, [0])
  expect indexes_of(track) == [0]
  expect_settled(track, recording)
}

test "a moved stretch stays whole at the very edge of the range" {
  var recording = drums.start()
  Drums { ..street_beat, slop: 0.004 }.play(edit recording, 96)
  range = each((100, 120), (85, 100), (100, 100))
  expect_settled(track_of(recording, [recording.frame_of(40)], range: range), recording)
}

test "a mark settles a band that slowly begins to swing" {
  var recording = drums.start()
  for bar in 0..24 {
    swing = Swing { eighths: 0.5 + F64(bar) / 144.0 }
    Drums { bass: "9.....9...9...9.", snare: "7.3.", cymbal: ".", slop: 0.008, swing }.play(
      edit recording,
      4,
    )
  }

  expect_settled(track_of(recording, [recording.frame_of(each(4, 88))]), recording)
}

type Sixteenth = Int where 1 <= it <= 3
type InnerBar = Int where 2 <= it <= 10

test "a mark settles a band that swings, whichever sixteenth its bass leans on" (
  leaning: Sixteenth,
  swung: Swung,
  bar: InnerBar,
  late: TapMs,
  bpm: DrumTempo,
  seed: Int,
) {
  set_time_limit(120s)
  bass = [".9..", "..9.", "...9"][leaning - 1]
  line = Drums { bass, snare: "7222", cymbal: ".", slop: 0.008, swing: swung.swing() }
  var recording = drums.start(seed: seed)
  line.play(edit recording, 48, F64(bpm))
  expect_obeyed(recording, recording.frame_of(4 * bar, F64(late) / 1000.0))
}

test "an early tap that reaches a swung pickup leaves the beats on it" {
  line = Drums { bass: "...9", snare: "7222", cymbal: ".", swing: Swing { sixteenths: 0.67 } }
  var recording = drums.start()
  line.play(edit recording, 48, 132.0)
  expect track_of(recording).beats.all(beat => recording.beat_at(beat.position) is none)
  expect_obeyed(recording, recording.frame_of(20, each(-0.03, 0.0)))
}

test "a band that plays in triplets is settled from its \"and\" all the way to its ends" {
  var recording = drums.start(seed: 0)
  swing = Swing { eighths: 0.67 }
  Drums { bass: "..9.", snare: "7222", cymbal: ".", slop: 0.008, swing }.play(
    edit recording,
    48,
    88.0,
  )
  expect_followed(track_of(recording, [recording.frame_of(8)]), recording)
}
