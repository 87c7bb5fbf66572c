import ./confidence { Confidence }
import ./sound { Sound }
import ./spacing { Spacing }
import ./track { Guess }

// At 8 kHz, a gap of 1000 is 480 beats a minute. One of over 1200 leaves an uncertain stretch.
fn track_of(gaps: [Int], confidences: [Confidence] = []) -> Track {
  var guesses = List<Guess>(), position = 0
  for beat in 0..=gaps.size {
    guesses.push(Guess { position, confidence: confidences.get(beat) else 1.0, follows: true })
    position += gaps.get(beat) else 1
  }

  samples = List.filled(position, i16(900))
  sound = Sound { samples, rate: 8000, channels: 1 }
  Track.from_guesses(sound, Spacing { shortest: 800, longest: 1200 }, guesses)
}

fn firsts(gaps: [Int], beats: LoopBeats, tolerance: PerMille) -> List<Int> {
  best(track_of(gaps), beats, tolerance, gaps.size).map(suggestion => suggestion.first_beat)
}

test "a loop needs the beat that it ends on" {
  expect firsts([1000; 3], 4, 0) == []
  expect firsts([1000; 4], 4, 0) == [0]
  expect firsts([1000; 4], Int.max_value(), 0) == []
}

test "loops may touch, but don't overlap" {
  expect firsts([1000; 9], 4, 0) == [0, 4]
  expect firsts([1000; 3], 1, 0) == [0, 1, 2]
}

test "a loop doesn't cross an uncertain stretch" {
  expect firsts([1000, 1000, 1201, 1000, 1000, 1000], 3, 1000) == [3]
}

test "the tolerance is exact, whether the band speeds up or slows down" {
  gaps = each([1000, 1000, 1020, 1020], [1020, 1020, 1000, 1000])
  expect firsts(gaps, 4, 20) == [0]
  expect firsts(gaps, 4, 19) == []
}

test "a loop reports its frames, its tempos and its confidence" {
  track = track_of([3000, 1000, 960], [0.0, 0.5, 1.0, 0.0])
  expect best(track, 2, 50, 9) == [
    Loop {
      start: 3000,
      end: 4960,
      first_beat: 1,
      start_bpm: 480.0,
      end_bpm: 500.0,
      confidence: 0.75,
    },
  ]
}

test "the surest and the best matched come first" {
  surest = best(track_of([1000; 6], [0.5, 0.5, 0.5, 1.0, 1.0, 0.5, 0.5]), 2, 0, 1)
  expect surest.map(suggestion => suggestion.first_beat) == [3]
  expect firsts([1000, 1030, 2000, 1000, 1010], 2, 50) == [3, 0]
}

table Stride | frames: Int {
  even       | 1000
  rushed     | 985
  dragged    | 1030
  lost       | 1500
}

type Small = Int where 1 <= it <= 10

// A plain version of the rule, which works from the gaps and shares nothing with the code.
fn is_allowed(gaps: [Int], first: Int, beats: Int, per_mille: Int) -> Bool {
  inside = gaps[first..first + beats]
  few = min(4, max(1, beats / 2))
  ends = [inside.first_items(few).sum(), inside.last_items(few).sum()].sorted()
  inside.all(gap => gap <= 1200) and ends[1] * 1000 <= ends[0] * (1000 + per_mille)
}

test "every allowed loop is suggested or overlaps one that is" (
  strides: List<Stride>,
  beats: Small,
) {
  gaps = strides.map(stride => stride.frames)
  tolerance: PerMille = each(0, 15, 40)
  found = firsts(gaps, beats, tolerance)
  for first in 0..=gaps.size - beats {
    overlapping = found.count(other => (other - first).abs() < beats)
    if found.has(first) {
      expect is_allowed(gaps, first, beats, tolerance) and overlapping == 1
    } else if is_allowed(gaps, first, beats, tolerance) {
      expect overlapping >= 1
    }
  }
}
