// At 8 kHz, 60 ms is 480 frames.
test gaps_in_time {
  16_000, 20_000, 16_000, 8000   => 5
  16_000, 20_480, 16_000, 8000   => 5
  16_000, 20_481, 16_000, 8000   => none
  16_000, 19_520, 16_000, 8000   => 5
  16_000, 19_519, 16_000, 8000   => none
  16_000, 7520, 16_000, 8000     => 2
  16_000, 4000, 16_000, 8000     => none
  16_000, 20_500, 16_800, 8000   => 5
  16_000, 20_500, 16_801, 8000   => none
  16_801, 20_500, 16_000, 8000   => none
  16_000, 64_482, 16_001, 8000   => 16
  16_000, 64_483, 16_001, 8000   => none
  3200, 2800, 3200, 8000         => 3
  3200, 2801, 3200, 8000         => 4
  20_000, 10_662, 20_004, 11_025 => 2
  20_000, 10_663, 20_004, 11_025 => none
}

const allowed = Spacing { shortest: 1400, longest: 1600 }

// `beats` beats that are `gap` frames apart, from `pause` frames after the beat before.
data Tune { pause: Size, beats: Size = 5, gap: Size = 1500 }

// Returns what's heard of the tunes at 8 kHz, and then what's carried. It's silent for 200 frames
// to either side of each of the `rests`.
fn tracks(tunes: [Tune], limit: BreakLimit, rests: [Int] = []) -> (Track, Track) {
  var guesses = List<Guess>(), position = 0
  for tune in tunes {
    for beat in 0..tune.beats {
      position += if beat == 0 { tune.pause } else { tune.gap }
      guesses.push(Guess { position, confidence: 1.0 / F32(beat + 1), follows: beat > 0 })
    }
  }

  var samples = List.filled(position + 1000, i16(0))
  for frame in 0..samples.size by 50 {
    if rests.all(rest => (frame - rest).abs() > 200) { samples[frame] = 900 }
  }

  sound = Sound { samples, rate: 8000, channels: 1 }
  heard = Track.from_guesses(sound, allowed, guesses)
  (heard, carry(heard, sound, limit))
}

// The frames that are filled in after the opening tune, whose last beat is at 10,000.
fn filled(tunes: [Tune], limit: BreakLimit, rests: [Int] = []) -> List<Size> {
  (heard, track) = tracks([Tune { pause: 4000 }] + tunes, limit, rests)
  frames = track.beats.filter(beat => beat.confidence == 0.0).map(beat => beat.position)
  if frames.is_empty() {
    expect track.beats == heard.beats and track.stretches == heard.stretches
  }

  frames
}

test "a break is filled evenly, if the limit has room for all its beats" {
  expect filled([Tune { pause: 6002 }], each(3, 16)) == [11_500, 13_001, 14_501]
  expect filled([Tune { pause: 6002 }], each(0, 2)) == []
  expect filled([Tune { pause: 17 * 1500 }], 16).size == 16
  expect filled([Tune { pause: 18 * 1500 }], 16) == []
}

test "a stretch of four beats has no break on either side, and one of five serves both" {
  expect filled([Tune { pause: 3000, beats: 4 }, Tune { pause: 3000 }], 8) == []
  expect filled([Tune { pause: 3000, beats: 5 }, Tune { pause: 3000 }], 8) == [11_500, 20_500]
}

test "a break isn't carried at all if one of its beats would be in silence" {
  expect filled([Tune { pause: 6000 }], 8, [each(11_500, 13_000, 14_500)]) == []
  expect filled([Tune { pause: 6000 }], 8, [12_250]).size == 3
}

test "a break isn't carried at all if one of its gaps would be outside the tempo range" {
  expect filled([Tune { pause: each(4200, 4800) }], 8).size == 2
  expect filled([Tune { pause: each(4199, 4801) }], 8) == []
}

// README.md's rule under "Carrying a break", a stretch at a time. Returns the frames of each
// tracked stretch's beats.
fn model(heard: Track, limit: Int, rests: [Int]) -> List<List<Int>> {
  tunes = heard.beats
    .chunks_by(beat => beat.stretch)
    .map(beats => { beats.map(beat => Int(beat.position)) })

  var joined = List<List<Int>>()
  for at, tune in tunes {
    if at > 0
        and model_fill(tunes[at - 1], tune, limit, rests) is some(missing)
        and edit joined.last() is some(stretch) {
      stretch.extend(missing + tune)
    } else {
      joined.push(tune)
    }
  }

  joined
}

fn model_fill(earlier: [Int], later: [Int], limit: Int, rests: [Int]) -> List<Int>? {
  [.., from, _, _, _, last] = earlier else return none
  [first, _, _, _, to, ..] = later else return none
  (before, after) = (F64(last - from), F64(to - first))
  if max(before, after) / min(before, after) > 1.05 { return none }

  beat = (before + after) / 8.0
  count = try (F64(first - last) / beat).round().to_int()
  late_ms = 1000.0 * (F64(first - last) - F64(count) * beat) / 8000.0
  if late_ms.abs() > 60.0 or not 1 <= count - 1 <= limit { return none }

  frames = List.filled_by(count + 1, i => last + (first - last) * i / count)
  for i in 1..=count {
    if not 1400 <= frames[i] - frames[i - 1] <= 1600 { return none }
  }

  // A frame is audible if one of the clicks is within 20 ms.
  for frame in frames {
    near = List.filled_by(321, i => frame - 160 + i).filter(click => click % 50 == 0)
    if near.all(click => rests.any(rest => (click - rest).abs() <= 200)) { return none }
  }

  copy frames[1..count]
}

type Skipped = Int where 1 <= it <= 18
type Late = Int where -600 <= it <= 600
type Length = Int where 3 <= it <= 12
type Pace = Int where 1450 <= it <= 1550
type Entries = List<(Skipped, Late, Length, Pace)> where it.size <= 6
type Rest = Int where 0 <= it <= 100
type Rests = List<Rest> where it.size <= 3

test "carrying agrees with a plain model, and keeps each beat that was heard" (
  entries: Entries,
  moments: Rests,
  drawn_limit: BreakLimit,
) {
  tunes = [Tune { pause: 0 }]
    + entries.map(((skipped, late, beats, gap)) => Tune { pause: skipped * gap + late, beats, gap })
  rests = moments.map(moment => 750 * moment)
  limit = each(drawn_limit, 16)
  (heard, track) = tracks(tunes, limit, rests)
  stretches = track.beats.chunks_by(beat => beat.stretch)
  expect stretches.map(beats => beats.map(beat => Int(beat.position))) == model(heard, limit, rests)

  sure = track.beats.filter(beat => beat.confidence > 0.0)
  expect sure.map(beat => (beat.position, beat.confidence))
    == heard.beats.map(beat => (beat.position, beat.confidence))
}
