// Up to four bars of another bass line don't move the beat. A longer change is a stumble.

import ../brassbeat { find_beats }
import ../src/band { Take }
import ../src/drums { Drums }
import ../src/track { Track }
import ./bands { Bar, DrumTempo, Snare, plain }
import ./helpers {
  expect_followed, expect_numbered, expect_settled, expect_true, positions_of, seconds, track_of,
  tracked_count, usual,
}

// Expects only the band's beats, each with its number in a bar of four or else with none.
fn expect_no_false_count(track: Track, recording: Take) {
  expect_true(track.beats, recording)
  expect_numbered(track.beats.filter(beat => beat.number != 0), recording)
}

// A tune that plays so many beats of its usual line on each side of some with another bass.
fn with_other_bass(
  line: Drums,
  bass: Text,
  beats: (Int, Int, Int),
  bpm: F64,
  take recording: Take = drums.start(48_000),
) -> Take {
  line.play(edit recording, beats.0, bpm)
  Drums { ..line, bass }.play(edit recording, beats.1, bpm)
  line.play(edit recording, beats.2, bpm)
  recording
}

// ---- Leans on the "and" ----

test "two bars of bass with the cymbal don't move the beat" {
  var recording = drums.start(48_000)
  Drums {}.play(edit recording, 48)
  Drums { bass: "..9." }.play(edit recording, 8)
  Drums {}.play(edit recording, 40)
  expect_followed(track_of(recording), recording)
}

test "four bars of bass on the \"and\" don't move the beat or cut the tune" {
  recording = with_other_bass(plain, "..9.", each((96, 16, 96), (32, 16, 32)), 100.0)
  expect_followed(track_of(recording), recording)
}

test "four bars that lean the other way near the end aren't taken for a stumble" {
  usually = Drums { bass: "9...", cymbal: "." }
  var recording = drums.start()
  usually.play(edit recording, 72, 88.0)
  Drums { ..usually, bass: "..9." }.play(edit recording, 16, 88.0)
  usually.play(edit recording, 8, 88.0)
  expect_followed(track_of(recording), recording)
}

type FewBars = Int where 1 <= it <= 4
type Cymbal = silent | throughout | with_the_bass

test "a few bars that lean the other way don't move the beat or break the stretch" (
  before: Bar,
  leaning: FewBars,
  cymbal: Cymbal,
  bpm: DrumTempo,
  seed: Int,
) {
  set_time_limit(120s)
  usually = Drums {
    bass: "9...",
    cymbal: if cymbal is :throughout { "..9." } else { "." },
    slop: 0.008,
  }

  meanwhile = Drums {
    ..usually,
    bass: "..9.",
    cymbal: if cymbal is :silent { "." } else { "..9." },
  }

  var recording = drums.start(seed: seed)
  usually.play(edit recording, 4 * before, F64(bpm))
  meanwhile.play(edit recording, 4 * leaning, F64(bpm))
  usually.play(edit recording, 4 * (20 - before), F64(bpm))
  expect_followed(track_of(recording), recording)
}

table Favoring | part: Str {
  syncopated   | "9.......8.......9.....8.....9..."
  each_beat    | "9..."
  half_bars    | "9.......8......."
  pickup       | "9...8..69...8..."
}

type SideBars = Int where 5 <= it <= 12

test "up to four bars on the \"and\" don't cut a tune, whatever its usual bass" (
  usually: Favoring,
  has_cymbal: Bool,
  bars: (SideBars, FewBars, SideBars),
  bpm: DrumTempo,
  seed: Int,
) {
  set_time_limit(120s)
  line = Drums { bass: usually.part, cymbal: if has_cymbal { "..9." } else { "." }, slop: 0.007 }
  beats = (4 * bars.0, 4 * bars.1, 4 * bars.2)
  recording = with_other_bass(line, "..9.", beats, F64(bpm), drums.start(seed: seed))
  expect_followed(track_of(recording), recording)
}

// ---- Other bass lines ----

test "three bars of bass on the sixteenth before each beat get no false beats" {
  recording = with_other_bass(plain, "...9", (96, 12, 96), 100.0)
  track = track_of(recording, [recording.frame_of(8)])
  expect_no_false_count(track, recording)
  expect track.beats.size >= 180
}

test "the count stops at bars that are left uncertain, and a second mark takes it up again" {
  recording = with_other_bass(plain, "...9", (96, 12, 96), 100.0)
  once = track_of(recording, [278_400])
  [before, after] = once.beats.chunks_by(beat => beat.stretch) else panic("there are two stretches")
  expect_numbered(before, recording)
  expect after.all(beat => beat.number == 0)

  twice = track_of(recording, [278_400, 3_504_000])
  expect positions_of(twice) == positions_of(once) and twice.stretches == once.stretches
  expect_numbered(twice.beats, recording)
}

test "four bars of bass in threes don't put the count out" {
  recording = with_other_bass(plain, "9..", (48, 16, 48), each(101.0, 86.0, 131.0))
  track = track_of(recording, [recording.frame_of(8)])
  expect_no_false_count(track, recording)
  expect_settled(track, recording)
}

// A figure of a few sixteenths, which may go against the beat in any way.
type Figure = List<Bool> where 1 <= it.size <= 8

test "up to four bars of any other bass line don't move the beat or misnumber it" (
  usually: Favoring,
  figure: Figure,
  snare: Snare,
  bars: (SideBars, FewBars, SideBars),
  bpm: DrumTempo,
  seed: Int,
) {
  set_time_limit(120s)
  line = Drums { ..plain, bass: usually.part, snare: snare.part, slop: 0.007 }
  bass = figure.map(is_struck => if is_struck { "9" } else { "." }).join("")
  beats = (4 * bars.0, 4 * bars.1, 4 * bars.2)
  recording = with_other_bass(line, bass, beats, F64(bpm), drums.start(seed: seed))
  track = track_of(recording, [recording.frame_of(8)])
  expect_no_false_count(track, recording)

  // Those bars may be uncertain, with a bar or so on each side.
  expect track.beats.size >= beats.0 + beats.2 - 12
}

test "a tempo that rises and falls isn't taken for a lean" {
  var recording = drums.start(seed: each(1..=3))
  for _ in 0..4 {
    for (from, to) in [(100.0, 104.0), (104.0, 100.0), (100.0, 96.0), (96.0, 100.0)] {
      Drums { ..plain, slop: 0.007 }.play(edit recording, 8, from, to)
    }
  }

  expect_followed(track_of(recording), recording)
}

// ---- Stumbles ----

test "a stumble of half a beat ends the stretch" {
  var recording = Take.new()
  recording.play(:second_line, 24, 110.0, 110.0)
  recording.wait(0.27)
  recording.play(:second_line, 24, 110.0, 110.0)
  recording.add_street_noise(0.05)
  track = find_beats(recording.samples(), usual)
  expect_true(track.beats, recording)
  expect tracked_count(track) == 2
}

test "five bars of bass on the \"and\" are taken for a stumble" {
  expect tracked_count(track_of(with_other_bass(plain, "..9.", (48, 20, 48), 100.0))) == 3
}

test "the bass decides each side of a stumble, however much longer one of them is" {
  // Under a cymbal the chain may slip a bar or two late, and what's left has to be over a few bars.
  (cymbal, short) = each((".", 24), ("..9.", 32))
  (before, after) = each((24, 24), (96, short), (short, 96))
  line = Drums { cymbal }
  var recording = drums.start()
  line.play(edit recording, before)
  last_and = recording.now - 0.3
  recording.wait(0.3)
  line.play(edit recording, after)
  track = track_of(recording)
  expect tracked_count(track) == 2

  // The last "and" before the stumble is a whole beat ahead of what follows, so it may pass for
  // one.
  judged = track.beats.filter(beat => not seconds(beat.position).is_near(last_and, 0.025))
  expect_true(judged, recording)
  expect judged.size >= before + after - 8
}
