// A band is followed on its beats as it drifts, swings, improvises, echoes and comes nearer.

import ../brassbeat { Settings, find_beats, find_marked_beats }
import ../src/band { Groove, Swing, Take }
import ../src/drums { Drums }
import ../src/track { Track }
import ./bands { DrumTempo, Snare, Swung, add_narrow_street, plain, played }
import ./helpers {
  beat_loops, expect_followed, expect_numbered, expect_true, seconds, settings_at, track_of,
  tracked_count, usual,
}

// Plays so many beats at this share of full strength, and then so many at all of it. Expects about
// as many beats in the distant part as there are when the rest is cut off, and returns the track.
fn expect_heard_from_afar(
  line: Drums,
  share: F64,
  beats: (Int, Int),
  bpm: F64,
  edit recording: Take,
) -> Track {
  line.play(edit recording, beats.0, bpm)
  for edit level in recording.wave { level *= share }
  line.play(edit recording, beats.1, bpm)
  cut = recording.frame_of(beats.0, -0.1)
  samples = drums.finish(edit recording)
  settings = settings_at(recording.rate)
  (track, alone) = (find_beats(samples, settings), find_beats(samples[..cut], settings))
  expect track.beats.count(beat => beat.position < cut) >= alone.beats.size - 16
  track
}

test "a band that speeds up and slows down is tracked as one stretch" {
  var recording = Take.new()
  groove = each(Groove.all)
  recording.play(groove, 32, 100.0, 114.0)
  recording.play(groove, 32, 114.0, 104.0)
  recording.add_street_noise(0.05)
  track = find_beats(recording.samples(), usual)
  expect_true(track.beats, recording)
  expect tracked_count(track) == 1
  expect track.beats.size >= 60
}

test "a band that's far away, or so close that it clips, is still tracked" {
  var recording = Take.new()
  recording.play(:second_line, 32, 108.0, 112.0)
  recording.add_street_noise(0.05)
  track = find_beats(recording.samples(each(0.01, 3.0)), usual)
  expect_true(track.beats, recording)
  expect track.beats.size >= 28
}

test "a tune of six beats is too short to follow, and one of twelve isn't" {
  line = Drums { ..plain, bass: "9..." }
  var short = drums.start(48_000), long = drums.start(48_000)
  line.play(edit short, 6)
  line.play(edit long, 12)
  expect track_of(short).beats.is_empty()
  expect_followed(track_of(long), long, missing: 2)
}

test "a band that's only on the last of six channels is followed and counted" {
  var recording = played(plain)
  samples = drums.finish(edit recording).flat_map(sample => [0, 0, 0, 0, 0, sample])
  track = find_marked_beats(samples, Settings { ..settings_at(48_000), channels: 6 }, [278_400], 4)
  expect_followed(track, recording)
  expect_numbered(track.beats, recording)
  expect track.stretches.last()?.end == 2_860_800
}

test "a band with no cymbal is followed, whether its bass favors the beat, is even or is absent" {
  var recording = drums.start(48_000)
  line = each(
    Drums { cymbal: "." },
    Drums { cymbal: ".", bass: ".", snare: "8.3.8.338.3.8..3" },
    Drums { cymbal: ".", bass: "9.....7...9.....9.......9.9.....", snare: "2121912121219121" },
  )

  line.play(edit recording, 96)
  expect_followed(track_of(recording), recording)
}

test "a band that changes its groove every four bars is one stretch" {
  var recording = Take.new()
  first = each(0..5)
  for turn in 0..5 {
    bpm = 100.0 + 3.0 * F64(turn)
    recording.play(Groove.all[(first + turn) % 5], 16, bpm, bpm + 3.0)
  }

  recording.add_street_noise(0.05)
  expect_followed(find_beats(recording.samples(), usual), recording)
}

test "players who change one note in five get no false beats, and keep most of the real ones" {
  var recording = Take.new(each(1..=6))
  recording.play(each(Groove.all), 64, 104.0, 112.0, variety: 0.2)
  recording.add_street_noise(0.05)
  track = find_beats(recording.samples(), usual)
  expect_true(track.beats, recording)
  expect track.beats.size >= 48
}

test "a band that swings is followed on its beats" (
  groove: Groove,
  swung: Swung,
  bpm: DrumTempo,
  seed: Int,
) {
  set_time_limit(120s)
  var recording = Take.new(seed)
  recording.play(groove, 32, F64(bpm), F64(bpm) * 1.03, swung.swing())
  recording.add_street_noise(0.05)
  expect_followed(find_beats(recording.samples(), usual), recording)
}

test "a swung tresillo's two off-beat strokes aren't added up as one sixteenth" {
  (eighths, bpm, seed) = each((0.61, 112.0, 2), (0.6, 130.0, 4), (0.62, 96.0, 5))
  var recording = Take.new(seed)
  recording.play(:tresillo, 32, bpm, bpm * 1.03, Swing { eighths })
  recording.add_street_noise(0.05)
  expect_followed(find_beats(recording.samples(), usual), recording)
}

test "a band that begins to swing, and then straightens out, is one stretch" {
  var recording = Take.new()
  groove = each(Groove.all)
  swung = each(Swung.eighths(67), :sixteenths(67))
  recording.play(groove, 24, 108.0, 110.0)
  recording.play(groove, 24, 110.0, 112.0, swung.swing())
  recording.play(groove, 24, 112.0, 110.0)
  recording.add_street_noise(0.05)
  expect_followed(find_beats(recording.samples(), usual), recording)
}

type EchoMs = Int where 20 <= it <= 300

test "an echo isn't taken for the beat, whenever it comes back" (
  groove: Groove,
  delay: EchoMs,
  bpm: DrumTempo,
  seed: Int,
) {
  set_time_limit(120s)
  var recording = Take.new(seed)
  recording.play(groove, 32, F64(bpm), F64(bpm) * 1.03)

  // An echo may fall just where the last bar ends, which is a true place for a loop to end.
  recording.beats.push(recording.now)
  recording.wait(1.0)
  recording.add_echo(F64(delay) / 1000.0, 0.3)
  recording.add_street_noise(0.05)
  expect_followed(find_beats(recording.samples(), usual), recording)
}

test "a band that swings and improvises in a narrow street gives loops of its own beats" {
  var recording = Take.new(each(1..=4))
  swung = each(Swung.eighths(62), :sixteenths(62))
  recording.play(
    each(Groove.tresillo, :second_line),
    80,
    108.0,
    112.0,
    swung.swing(),
    variety: 0.15,
  )
  add_narrow_street(edit recording)
  track = find_beats(recording.samples(), usual)

  // Where the players leave a beat out, it may lean toward the echo of a pickup, and is less sure.
  expect_true(track.beats, recording, within: 0.035)
  expect_true(track.beats.filter(beat => beat.confidence > 0.7), recording)

  found = beat_loops(track, 16)
  expect found.size >= 2
  for cut in found {
    (start, end) = (seconds(cut.start) - 0.025, seconds(cut.end) - 0.025)
    expect recording.beats.count(beat => start <= beat < end) == 16
  }
}

test "a distant band keeps its beats when it comes nearer later" {
  var recording = drums.start(48_000, each(1..=3))
  line = Drums { ..plain, bass: "9.......8......." }
  track = expect_heard_from_afar(line, 0.02, (128, 256), 100.0, edit recording)
  expect_true(track.beats, recording)
  expect track.beats.size >= 256 + 96
}

// In thousandths of full strength.
type Distant = Int where 30 <= it <= 120
type DistantBars = Int where 6 <= it <= 16

test "a band that comes nearer loses at most four bars of the beats that it got without that" (
  strength: Distant,
  bars: DistantBars,
  snare: Snare,
  bpm: DrumTempo,
  seed: Int,
) {
  set_time_limit(120s)
  line = Drums { ..plain, bass: "9.......8.......", snare: snare.part }
  var recording = drums.start(seed: seed)
  share = F64(strength) / 1000.0
  _ = expect_heard_from_afar(line, share, (4 * bars, 64), F64(bpm), edit recording)
}
