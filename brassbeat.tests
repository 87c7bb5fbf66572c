import ./src/band { Groove, Take }
import ./tests/bands { DrumTempo, plain, played, street_beat }
import ./tests/helpers {
  are_alike, bar_loops, beat_loops, blank, expect_kept, expect_rules, indexes_of, numbers_of,
  reaches, seconds, settings_at, track_of, usual,
}

test "an empty recording has no beats and no stretches" {
  track = find_beats([], usual)
  expect beat_count(track) == 0 and stretch_count(track) == 0
}

test "bad settings are refused" {
  expect find_beats([], Settings {
    ..usual,
    sample_rate: each(-1, 7999, 768_001),
  }) fails :bad_sample_rate

  expect find_beats([1, 2, 3], Settings { ..usual, channels: each(-1, 0, 2) }) fails :bad_channels
  expect find_beats([], Settings { ..usual, slowest_bpm: each(19, 151) }) fails :bad_tempo_range
  expect find_beats([], Settings { ..usual, fastest_bpm: 601 }) fails :bad_tempo_range
}

test "the widest settings are accepted" {
  var recording = Take.new(1, each(8000, 768_000))
  recording.play(:march, 2, 120.0, 120.0)
  settings = Settings {
    sample_rate: recording.rate,
    channels: 1,
    slowest_bpm: 20,
    fastest_bpm: 600,
  }

  expect find_beats(recording.samples(), settings) succeeds
}

test "arrays are filled from the front, or left alone if they're too small" {
  var recording = Take.new()
  recording.wait(1.0)
  recording.play(:march, 12, 120.0, 120.0)
  track = find_beats(recording.samples(), usual)
  expect beat_count(track) == 12 and stretch_count(track) == 3

  var positions = [-1; 13], confidences = [F32(-1); 13]
  expect fill_beats(track, edit positions[..11], edit confidences) fails :array_too_small
  expect fill_beats(track, edit positions, edit confidences[..11]) fails :array_too_small
  expect positions == [-1; 13]
  expect fill_beats(track, edit positions, edit confidences) == 12
  for beat in 0..12 {
    expect (positions[beat] - (8000 + 4000 * beat)).abs() < 200
    expect 0.8 < confidences[beat] <= 1.0
  }

  expect positions[12] == -1 and confidences[12] == -1.0

  var stretches = [Stretch { start: -1, end: -1, is_tracked: false }; 4]
  expect fill_stretches(track, edit stretches[..2]) fails :array_too_small
  expect fill_stretches(track, edit stretches) == 3
  expect stretches[1] == Stretch { start: positions[0], end: positions[11] + 1, is_tracked: true }
  expect stretches[3] == Stretch { start: -1, end: -1, is_tracked: false }
}

test "loops are cut where the tempo holds, and not where the band speeds up" {
  var recording = Take.new()
  recording.play(:second_line, 32, 92.0, 124.0)
  settled = recording.now
  recording.play(:second_line, 40, 124.0, 124.0)
  recording.add_street_noise(0.05)
  track = find_beats(recording.samples(), usual)

  var found = [blank; 8]
  count = suggest_loops(track, 16, 15, edit found)
  expect 1 <= count <= 2 and found[count] == blank
  for suggestion in found[..count] {
    expect seconds(suggestion.start) > settled - 2.5
    expect seconds(suggestion.end - suggestion.start).is_near(16.0 * 60.0 / 124.0, 0.05)
    expect suggestion.end_bpm.is_near(124.0, 1.5)
  }

  expect suggest_loops(track, 4, 15, edit found[..3]) == 3
  expect suggest_loops(track, 4, 15, edit found[..0]) == 0
  expect suggest_loops(track, each(-1, 0), 15, edit found) fails :bad_loop_length
  expect suggest_loops(track, 4, each(-1, 1001), edit found) fails :bad_tolerance
}

type Tempo = Int where 60 <= it <= 200
type Passage = tune(Groove, Tempo) | crowd | dropout
type Parade = List<Passage> where it.size <= 4

fn samples_of(parade: [Passage]) -> List<i16> {
  var recording = Take.new()
  for passage in parade {
    match passage {
      :tune(groove, bpm) => recording.play(groove, 12, F64(bpm), F64(bpm) * 1.04)
      :crowd => recording.mill_about(2.1, 6.0)
      :dropout => recording.wait(0.9)
    }
  }

  recording.samples()
}

test "the rules hold for any parade and any range" (parade: Parade, one: Bpm, other: Bpm) {
  set_time_limit(120s)
  samples = samples_of(parade)
  expect_rules(find_beats(samples, usual), samples, usual)

  // Equal tempos have a test of their own, since most of them fit no whole number of frames.
  if one != other {
    settings = Settings { ..usual, slowest_bpm: min(one, other), fastest_bpm: max(one, other) }
    expect_rules(find_beats(samples, settings), samples, settings)
  }
}

test "a bad bar is refused after the settings, and before the marks" {
  samples = List.filled(100, i16(0))
  settings = settings_at(48_000)
  expect find_marked_beats(samples, settings, [], each(2, 12)) succeeds

  bar = each(1, 13)
  expect find_marked_beats(samples, settings, [], bar) fails :bad_bar_length
  expect find_marked_beats(samples, settings, [-1], bar) fails :bad_bar_length
  backward = Settings { ..settings, slowest_bpm: 141 }
  expect find_marked_beats(samples, backward, [-1], bar) fails :bad_tempo_range
}

test "marks have to strictly increase, inside the recording" {
  marks: List<Int> = each([5, 5], [9, 5], [-1], [2_860_800], [Int.min_value(), Int.max_value()])
  samples = List.filled(2_860_800, i16(0))
  expect find_marked_beats(samples, settings_at(48_000), marks, 4) fails :bad_marks
}

test "a mark counts frames, and not samples" {
  stereo = Settings { ..settings_at(48_000), channels: 2 }
  expect find_marked_beats([0; 10], stereo, [0, 4], 4) succeeds
  expect find_marked_beats([0; 10], stereo, [5], 4) fails :bad_marks
}

test "the marks' array is filled from the front, or left alone if it's too small" {
  recording = played(plain)
  track = track_of(recording, [0, recording.frame_of(8)])
  var indexes = [99; 3]
  expect fill_marks(track, edit indexes[..1]) fails :array_too_small
  expect indexes == [99; 3]
  expect fill_marks(track, edit indexes) == 2
  expect indexes == [unused_mark, 8, 99]
}

test "the numbers' array is filled from the front, or left alone if it's too small" {
  recording = played(plain)
  track = track_of(recording, [recording.frame_of(41)])
  var numbers = [-1; 97]
  expect fill_numbers(track, edit numbers[..95]) fails :array_too_small
  expect numbers == [-1; 97]
  expect fill_numbers(track, edit numbers) == 96
  expect numbers[0] == 4 and numbers[95] == 3 and numbers[96] == -1
}

test "a loop of bars has no bar that was cut short, though a loop of beats may" {
  recording = played(plain)
  track =
    track_of(recording, [recording.frame_of(8), recording.frame_of(42), recording.frame_of(64)])
  expect bar_loops(track, 5)
    .any(cut => cut.first_beat == 42 and cut.end == track.beats[62].position)

  firsts = bar_loops(track, 6).map(cut => cut.first_beat).sorted()
  expect firsts.size == 2 and firsts[0] + 24 <= 40 and 64 <= firsts[1] and firsts[1] + 24 <= 92
  expect bar_loops(track, 7).all(cut => cut.first_beat + 28 <= 40 or cut.first_beat == 64)

  expect beat_loops(track, 90).size == 1
  expect beat_loops(track, 90) == beat_loops(track_of(recording), 90)
}

test "a loop of no bars is refused, and one that's longer than any recording isn't found" {
  track = track_of(played(street_beat), [1_201_440])
  var found = [blank; 8]
  expect suggest_bar_loops(track, 0, -1, edit found) fails :bad_loop_length
  expect suggest_bar_loops(track, Int.min_value(), 15, edit found) fails :bad_loop_length
  expect suggest_bar_loops(track, Int.max_value(), 1001, edit found) fails :bad_tolerance
  expect suggest_bar_loops(track, Int.max_value(), 15, edit found) == 0

  // Four times this would wrap round to 16.
  expect suggest_bar_loops(track, (1 << 62) + 4, 15, edit found) == 0
  expect found == [blank; 8]
  expect suggest_bar_loops(track, 4, 15, edit found[..2]) == 2
}

// In thousandths of the recording.
type Share = Int where 0 <= it < 1000
type Shares = List<Share> where it.size <= 12

fn marks_at(shares: Shares, frames: Size) -> List<Int> {
  var marks = shares.map(share => frames * share / 1000).sorted()
  marks.dedup()
  marks
}

test "the rules hold whatever is marked, and the unused marks change nothing" (
  parade: Parade,
  shares: Shares,
  bar: BarBeats,
) {
  set_time_limit(120s)
  samples = samples_of([:tune(:march, 120)] + parade)
  marks = marks_at(shares, samples.size)
  track = find_marked_beats(samples, usual, marks, bar)
  expect_rules(track, samples, usual)

  var used = List<Int>()
  for at, index in indexes_of(track) {
    if index == unused_mark { continue }

    expect reaches(marks[at], track.beats[index]) and numbers_of(track)[index] == 1
    used.push(marks[at])
  }

  again = find_marked_beats(samples, usual, used, bar)
  expect are_alike(again, track)
}

test "a bad limit is refused after the settings, the bar and the marks" {
  samples = List.filled(100, i16(0))
  settings = settings_at(48_000)
  expect find_carried_beats(samples, settings, [], 4, each(0, 16)) succeeds

  limit = each(-1, 17, Int.min_value(), Int.max_value())
  expect find_carried_beats(samples, settings, [], 4, limit) fails :bad_break_limit
  expect find_carried_beats(samples, settings, [100], 4, limit) fails :bad_marks
  expect find_carried_beats(samples, settings, [], 13, limit) fails :bad_bar_length
  backward = Settings { ..settings, slowest_bpm: 141 }
  expect find_carried_beats(samples, backward, [], 4, limit) fails :bad_tempo_range
}

// The band stops for so many beats, and comes back so many milliseconds late.
type RestBeats = Int where 1 <= it <= 17
type LateMs = Int where -80 <= it <= 80
type Stops = List<(RestBeats, LateMs)> where 1 <= it.size <= 2

test "the rules hold whatever is carried and marked" (
  stops: Stops,
  limit: BreakLimit,
  is_faint: Bool,
  shares: Shares,
  groove: Groove,
  bpm: DrumTempo,
) {
  set_time_limit(120s)
  var recording = Take.new()
  recording.play(groove, 12, F64(bpm), F64(bpm))
  for (beats, late) in stops {
    recording.wait(60.0 * F64(beats) / F64(bpm) + F64(late) / 1000.0)
    recording.play(groove, 12, F64(bpm), F64(bpm))
  }

  // A faint street is at the edge of silence.
  recording.add_street_noise(if is_faint { 0.002 } else { 0.05 })
  samples = recording.samples()
  heard = find_beats(samples, usual)
  track = find_carried_beats(samples, usual, [], 4, limit)
  expect_rules(track, samples, usual)
  expect_kept(heard, track)
  for pause in heard.stretches.filter(stretch => not stretch.is_tracked) {
    filled = track.beats.count(beat => pause.start <= beat.position < pause.end)
    expect filled <= limit and (filled == 0) == track.stretches.has(pause)
  }

  marks = marks_at(shares, samples.size)
  settled = find_carried_beats(samples, usual, marks, 4, limit)
  expect_rules(settled, samples, usual)
  used = marks.filter(mark => settled.beats.any(beat => reaches(mark, beat)))
  expect are_alike(find_carried_beats(samples, usual, used, 4, limit), settled)
}
