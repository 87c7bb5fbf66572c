// A bass that's twice as strong on the beats keeps them there, whatever is played above it.

import ../src/band { Swing }
import ../src/drums { Drums }
import ./bands { Bar, DrumTempo, Rate, Swung }
import ./helpers { beat_loops, expect_followed, expect_true, track_of, tracked_count }

type Accent = Int where 4 <= it <= 9
type Ninths = Int where 0 <= it <= 9

// A bar of bass with these strokes on the beats. Those halfway are softened until they total no
// more than half as much.
fn favoring(on_beats: [Accent; 4], halfway: [Ninths; 4]) -> Text {
  var softened = halfway.map(ninths => Int(ninths))
  while 2 * softened.sum() > on_beats.sum() {
    softened[softened.find_max_by(ninths => ninths) else panic("a bar has beats")] -= 1
  }

  List.filled_by(4, beat => "{on_beats[beat]}.{softened[beat]}.").join("")
}

// ---- Against a cymbal or a bell ----

test "a cymbal between the beats doesn't pull the beats or the loops off the bass" {
  var recording = drums.start(48_000)
  Drums {}.play(edit recording, 96)
  track = track_of(recording)
  expect_followed(track, recording)

  found = beat_loops(track, 16)
  expect found.size >= 1
  for cut in found {
    expect recording.beat_at(cut.start) is not none and recording.beat_at(cut.end) is not none
  }
}

test "a cymbal that's twice as loud, or at 8 kHz, doesn't pull the beats off" {
  (rate, cymbal_peak) = each((48_000, 14_000.0), (8000, 7000.0), (8000, 14_000.0))
  var recording = drums.start(rate)
  Drums { cymbal_peak }.play(edit recording, 96)
  expect_followed(track_of(recording), recording)
}

test "a cymbal doesn't pull the beats off an uneven band that speeds up" {
  var recording = drums.start(48_000)
  Drums { slop: 0.008 }.play(edit recording, 96, 104.0, 124.0)
  expect_followed(track_of(recording), recording)
}

test "a cymbal that comes in late doesn't break the stretch" {
  var recording = drums.start(48_000)
  Drums { cymbal: "." }.play(edit recording, 16)
  Drums {}.play(edit recording, 80)
  expect_followed(track_of(recording), recording)
}

test "a cymbal that comes and goes doesn't break the stretch" {
  var recording = drums.start()
  beats = each(8, 16, 24)
  for turn in 0..96 / beats {
    Drums { cymbal: if turn % 2 == 0 { "..9." } else { "." } }.play(edit recording, beats)
  }

  expect_followed(track_of(recording), recording)
}

type CymbalPeak = Int where 0 <= it <= 28

test "bass that's twice as strong on the beats keeps them, wherever and however loud a cymbal is" (
  on_beats: [Accent; 4],
  halfway: [Ninths; 4],
  thousands: CymbalPeak,
  comes_in: Bar,
  drops_out: Bar,
  bpm: DrumTempo,
  rate: Rate,
  seed: Int,
) {
  set_time_limit(120s)
  var recording = drums.start(rate, seed)
  for bar in 0..20 {
    is_playing = if comes_in < drops_out {
      comes_in <= bar < drops_out
    } else {
      not drops_out <= bar < comes_in
    }

    line = Drums {
      bass: favoring(on_beats, halfway),
      cymbal: if is_playing { "..9." } else { "." },
      cymbal_peak: 1000.0 * F64(thousands),
      slop: 0.008,
    }

    line.play(edit recording, 4, F64(bpm))
  }

  // A bar or two at either end that sound unlike the rest are less sure, and may be left out.
  odd_bars = [comes_in, drops_out].map(bar => min(bar, 20 - bar)).filter(bars => bars <= 2).sum()
  expect_followed(track_of(recording), recording, missing: 6 + 4 * odd_bars)
}

test "a loud bell on a sixteenth doesn't pull the beats off the bass" {
  var recording = drums.start()
  Drums { cymbal: each("...9", ".9..", ".9.9"), cymbal_peak: 14_000.0 }.play(edit recording, 64)
  expect_followed(track_of(recording), recording)
}

test "bass that favors the beats keeps them, whichever sixteenths a cymbal plays between" (
  on_beats: [Accent; 4],
  halfway: [Ninths; 4],
  between: [Ninths; 3],
  thousands: CymbalPeak,
  bpm: DrumTempo,
  seed: Int,
) {
  set_time_limit(120s)
  line = Drums {
    bass: favoring(on_beats, halfway),
    cymbal: ".{between[0]}{between[1]}{between[2]}",
    cymbal_peak: 1000.0 * F64(thousands),
    slop: 0.008,
  }

  var recording = drums.start(seed: seed)
  line.play(edit recording, 48, F64(bpm))
  expect_followed(track_of(recording), recording)
}

test "a bass that's just twice as strong keeps the beats from a bell four times as loud" {
  line = Drums { bass: "4.5.4.0.4.2.4.1.", cymbal: ".008", cymbal_peak: 18_000.0, slop: 0.008 }
  var recording = drums.start(seed: each(0..40))
  line.play(edit recording, 48, 136.0)
  expect_followed(track_of(recording), recording)
}

test "a short tune after a pause is decided by its own bass" {
  var recording = drums.start()
  Drums {}.play(edit recording, 64)
  recording.wait(each(1.5, 1.8, 2.1))
  Drums {}.play(edit recording, 16)
  track = track_of(recording)
  expect_true(track.beats, recording)
  expect tracked_count(track) == 2
}

test "bass that's twice as strong halfway takes the beats there, away from a loud snare" {
  var recording = drums.start()
  Drums { bass: "3.8.", snare: "9...", cymbal: "9..." }.play(edit recording, 48)
  for edit beat in recording.beats { beat += 0.3 }
  expect_followed(track_of(recording), recording)
}

// ---- With swing ----

test "a cymbal that swings doesn't pull the beats off, or make them early" {
  var recording = drums.start()
  Drums { snare: "7...", cymbal: "." }.play(edit recording, 48)
  recording.now = 1.0 + 0.6 * each(0.42, 0.6)
  beats = recording.beats
  Drums { bass: ".", snare: ".", cymbal: "9...", cymbal_peak: 20_000.0 }.play(edit recording, 48)
  recording.beats = beats
  expect_followed(track_of(recording), recording)
}

test "a cymbal that swings in triplets doesn't pull the beats off" {
  line = Drums { cymbal_peak: each(7000.0, 28_000.0), swing: Swing { eighths: 2.0 / 3.0 } }
  var recording = drums.start()
  line.play(edit recording, 64, each(90.0, 112.0, 134.0))
  expect_followed(track_of(recording), recording)
}

test "bass that favors the beats keeps them, however far the drums swing" (
  on_beats: [Accent; 4],
  halfway: [Ninths; 4],
  thousands: CymbalPeak,
  swung: Swung,
  bpm: DrumTempo,
  seed: Int,
) {
  set_time_limit(120s)
  line = Drums {
    bass: favoring(on_beats, halfway),
    cymbal_peak: 1000.0 * F64(thousands),
    slop: 0.008,
    swing: swung.swing(),
  }

  var recording = drums.start(seed: seed)
  line.play(edit recording, 48, F64(bpm))
  expect_followed(track_of(recording), recording)
}

test "a bass's swung pickup isn't taken for the beat that it leads to" {
  line = Drums {
    bass: "8..9....5......6",
    cymbal_peak: 14_000.0,
    swing: Swing { sixteenths: 2.0 / 3.0 },
  }

  var recording = drums.start()
  line.play(edit recording, 48, each(92.0, 107.0, 125.0))
  expect_followed(track_of(recording), recording)
}

// ---- Under other low sound ----

test "a sousaphone's held note doesn't let a cymbal pull the beats off the bass drum" {
  var recording = drums.start()
  Drums {}.play(edit recording, 64)
  recording.add_drone(each(58.3, 87.3), 3500.0, edge: 0.0)
  expect_followed(track_of(recording), recording)
}

type LowNote = Int where 41 <= it <= 155
type Hundreds = Int where 0 <= it <= 35

test "a held low note leaves the bass its say, and has none of its own" (
  hertz: LowNote,
  level: Hundreds,
  bpm: DrumTempo,
  seed: Int,
) {
  set_time_limit(120s)
  line = each(
    Drums { slop: 0.008 },
    Drums { bass: "9.......", slop: 0.008 },
    Drums { bass: ".", snare: "7222", cymbal: "9...", slop: 0.008 },
  )

  var recording = drums.start(seed: seed)
  line.play(edit recording, 48, F64(bpm))
  recording.add_drone(F64(hertz), 100.0 * F64(level), edge: 0.0)
  expect_followed(track_of(recording), recording)
}

test "a bump on the microphone just before a beat doesn't take away the bass's say" {
  var recording = drums.start()
  Drums {}.play(edit recording, 64)
  for edit level in recording.wave { level *= 0.4 }
  recording.bass_drum(recording.beats[40] - 0.03, 30_000.0)
  track = track_of(recording)
  expect_true(track.beats, recording)
  expect track.beats.size >= 56
}

test "an echo of the bass doesn't let a cymbal pull the beats off" {
  var recording = drums.start()
  Drums { cymbal_peak: 14_000.0, slop: 0.008 }.play(edit recording, 64)

  // At this tempo, 0.3 s is halfway to the next beat.
  recording.add_echo(each(0.03, 0.08, 0.15, 0.3), 0.3)
  expect_followed(track_of(recording), recording)
}

// ---- Where the bass doesn't decide ----

test "a bass that leans on a sixteenth doesn't take the beats from a loud cymbal that's on them" {
  line = Drums { bass: each("6..9", "69..", "6..9..6.", "5959"), snare: "7222", cymbal: "9..." }
  var recording = drums.start()
  line.play(edit recording, 48)
  expect_followed(track_of(recording), recording)
}

// The loud cymbal is on the beats here, so a wrong word from the bass would move them off it.
test "bass that's even, nearly even or absent leaves the beats with the loudest sound" (
  thousands: CymbalPeak,
  bpm: DrumTempo,
  rate: Rate,
  seed: Int,
) {
  set_time_limit(120s)
  line = Drums {
    bass: each(".", "7.7.", "6.9."),
    snare: "7222",
    cymbal: "9...",
    cymbal_peak: 7000.0 + 500.0 * F64(thousands),
    slop: 0.008,
  }

  var recording = drums.start(rate, seed)
  line.play(edit recording, 48, F64(bpm))
  expect_followed(track_of(recording), recording)
}
