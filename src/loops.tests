import ./confidence { Confidence }
import ./sound { Sound }
import ./spacing { Spacing }
import ./track { Guess }

// At 8 kHz, a gap of 1000 is 480 beats a minute. One of over 1200 leaves an uncertain stretch.
fn track_of(gaps: [Int], confidences: [Confidence] = []) -> Track {
  var guesses = List<Guess>(), position = 0
  for beat in 0..=gaps.size {
    guesses.push(Guess { position, confidence: confidences.get(beat) else 1.0, follows: true })
    position += gaps.get(beat) else 1
  }

  samples = List.filled_by(position + 1, frame => i16(900 * (frame % 2)))
  sound = Sound { samples, rate: 8000, channels: 1 }
  Track.from_guesses(sound, Spacing { shortest: 800, longest: 1200 }, guesses)
}

fn firsts(gaps: [Int], beats: LoopBeats, tolerance: PerMille) -> List<Int> {
  best(track_of(gaps), beats, tolerance, gaps.size).map(suggestion => suggestion.first_beat)
}

test "a loop needs the beat that it ends on" {
  expect firsts([1000; 3], 4, 0) == []
  expect firsts([1000; 4], 4, 0) == [0]
  expect firsts([1000; 4], Int.max_value(), 0) == []
}

test "loops may touch, but don't overlap" {
  expect firsts([1000; 9], 4, 0) == [0, 4]
  expect firsts([1000; 3], 1, 0) == [0, 1, 2]
}

test "a loop doesn't cross an uncertain stretch" {
  expect firsts([1000, 1000, 1201, 1000, 1000, 1000], 3, 1000) == [3]
}

test "the tolerance is exact, whether the band speeds up or slows down" {
  gaps = each([1000, 1000, 1020, 1020], [1020, 1020, 1000, 1000])
  expect firsts(gaps, 4, 20) == [0]
  expect firsts(gaps, 4, 19) == []
}

test "a loop reports its frames, its tempos and its confidence" {
  track = track_of([3000, 1000, 960], [0.0, 0.5, 1.0, 0.0])
  expect best(track, 2, 50, 9) == [
    Loop {
      start: 3000,
      end: 4960,
      first_beat: 1,
      start_bpm: 480.0,
      end_bpm: 500.0,
      confidence: 0.75,
    },
  ]
}

test "the surest and the best matched come first" {
  surest = best(track_of([1000; 6], [0.5, 0.5, 0.5, 1.0, 1.0, 0.5, 0.5]), 2, 0, 1)
  expect surest.map(suggestion => suggestion.first_beat) == [3]
  expect firsts([1000, 1030, 2000, 1000, 1010], 2, 50) == [3, 0]
}

table Stride | frames: Int {
  even       | 1000
  rushed     | 985
  dragged    | 1030
  lost       | 1500
}

type Small = Int where 1 <= it <= 10

// The frames that a loop's two ends take, with the shorter first.
fn ends_of(inside: [Int]) -> List<Int> {
  few = min(4, max(1, inside.size / 2))
  [inside.first_items(few).sum(), inside.last_items(few).sum()].sorted()
}

// A plain version of the rule, which works from the gaps and shares nothing with the code.
fn keeps_the_rules(gaps: [Int], first: Int, beats: Int, per_mille: Int) -> Bool {
  inside = gaps[first..first + beats]
  ends = ends_of(inside)
  inside.all(gap => gap <= 1200) and ends[1] * 1000 <= ends[0] * (1000 + per_mille)
}

test "every allowed loop is suggested or overlaps one that is" (
  strides: List<Stride>,
  beats: Small,
) {
  gaps = strides.map(stride => stride.frames)
  tolerance: PerMille = each(0, 15, 40)
  found = firsts(gaps, beats, tolerance)
  for first in 0..=gaps.size - beats {
    overlapping = found.count(other => (other - first).abs() < beats)
    if found.has(first) {
      expect keeps_the_rules(gaps, first, beats, tolerance) and overlapping == 1
    } else if keeps_the_rules(gaps, first, beats, tolerance) {
      expect overlapping >= 1
    }
  }
}

test "1% between a loop's ends costs as much as a tenth of its confidence" {
  (sureness, expected) = each((Confidence(0.91), [0, 3]), (Confidence(0.89), [3, 0]))
  track = track_of([1000, 1000, 2000, 1000, 1010], [sureness, sureness])
  expect best(track, 2, 50, 9).map(suggestion => suggestion.first_beat) == expected
}

type Tenths = Int where 0 <= it <= 10

test "each loop is the best that's left, and a small array gets the first few" (
  played: List<(Stride, Tenths)>,
  beats: Small,
  room: Small,
) {
  gaps = played.map(((stride, _)) => stride.frames)
  tenths = played.map(((_, sureness)) => Int(sureness))
  track = track_of(gaps, tenths.map(sureness => Confidence(F32(sureness) / 10.0)))
  found = best(track, beats, 40, gaps.size)
  expect best(track, beats, 40, room) == found.first_items(room)

  var rivals = List<Int>()
  for first in 0..=gaps.size - beats {
    if keeps_the_rules(gaps, first, beats, 40) { rivals.push(first) }
  }

  for suggestion in found {
    first = suggestion.first_beat
    expect F64(suggestion.confidence).is_near(mean_of(tenths[first..first + beats]), 1e-5)

    // The library ranks in single precision, so it may take either of two that are this close.
    enough = worth(gaps, tenths, first, beats) + 1e-5
    expect rivals.all(rival => worth(gaps, tenths, rival, beats) <= enough)
    rivals.retain(rival => (rival - first).abs() >= beats)
  }
}

fn mean_of(tenths: [Int]) -> F64 { F64(tenths.sum()) / F64(10 * tenths.size) }

// A loop's mean confidence, less 0.1 for each 1% by which its ends differ.
fn worth(gaps: [Int], tenths: [Int], first: Int, beats: Int) -> F64 {
  ends = ends_of(gaps[first..first + beats])
  percent = 100.0 * F64(ends[1] - ends[0]) / F64(ends[0])
  mean_of(tenths[first..first + beats]) - 0.1 * percent
}

type FewBeats = Int where 2 <= it <= 4
type FewBars = Int where 1 <= it <= 3

// Whether a mark is on this beat. Most beats have none, so that there are whole bars between them.
type Tap = Int where 0 <= it <= 7

test "each loop of bars is the best that's left of those that run from one to one in full bars" (
  played: List<(Stride, Tenths, Tap)>,
  bar: FewBeats,
  bars: FewBars,
) {
  gaps = played.map(((stride, _, _)) => stride.frames)
  tenths = played.map(((_, sureness, _)) => Int(sureness))
  var track = track_of(gaps, tenths.map(sureness => Confidence(F32(sureness) / 10.0)))
  var marks = List<Size>()
  for beat, (_, _, tap) in played {
    if tap == 1 { marks.push(track.beats[beat].position) }
  }

  track.count_bars(marks, bar)
  ones =
    List.filled_by(track.beats.size, beat => beat).filter(beat => track.beats[beat].number == 1)
  beats = bars * bar

  var rivals = List<Int>()
  for at in 0..ones.size - bars {
    if ones[at + bars] - ones[at] == beats and keeps_the_rules(gaps, ones[at], beats, 40) {
      rivals.push(ones[at])
    }
  }

  for suggestion in best(track, beats, 40, gaps.size, :bars) {
    first = suggestion.first_beat
    expect rivals.has(first)
    enough = worth(gaps, tenths, first, beats) + 1e-5
    expect rivals.all(rival => worth(gaps, tenths, rival, beats) <= enough)
    rivals.retain(rival => (rival - first).abs() >= beats)
  }

  expect rivals.is_empty()
}
