import ./spacing { Spacing }
import ./track { Stretch }

// How far a mark reaches, which is 60 ms at 8 kHz.
const reach_frames = 480

// A beat of 4000 frames has a sixteenth every 1000.
const allowed = Spacing { shortest: 3500, longest: 4500 }

// It's silent for 500 frames to either side of each of the `rests`.
fn samples_with(rests: [Int]) -> List<i16> {
  var samples = List.filled_by(50_000, frame => i16(900 * (frame % 2)))
  for rest in rests { samples[max(rest - 500, 0)..rest + 500].fill(0) }

  samples
}

// Marks a recording that has stretches of three beats, which begin at these frames.
fn marked(starts: [Size], marks: [Size], rests: [Int] = []) -> Track {
  samples = samples_with(rests)
  sound = Sound { samples, rate: 8000, channels: 1 }
  found = Track.from_guesses(sound, allowed, starts.flat_map(start => {
    List.filled_by(3, beat => Guess {
      position: start + 4000 * beat,
      confidence: 0.5,
      follows: beat > 0,
    })
  }))

  var between = List<Place>()
  for stretch, span in found.stretches {
    if not span.is_tracked { continue }

    for position in span.start - 3000..span.end + 3000 by 1000 {
      sixteenths = ((position - span.start) / 1000).floor_mod(4)
      if sixteenths > 0 {
        between.push(Place { position, confidence: 0.5, stretch, sixteenths })
      }
    }
  }

  var track = Track.from_guesses(sound, allowed, guesses(found, sound, between, marks))
  track.count_bars(marks, 4)
  track
}

// Each tracked stretch's beats in thousands of frames, with a star on those that are marked.
fn sketch(starts: [Size], marks: [Size], rests: [Int]) -> Text {
  track = marked(starts, marks, rests)
  var parts = List<Text>()
  for at, beat in track.beats {
    if at > 0 and track.beats[at - 1].stretch != beat.stretch { parts.push("|") }
    parts.push("{F64(beat.position) / 1000.0}{if track.mark_beats.has(at) { "*" } else { "" }}")
  }

  parts.join(" ")
}

test "the first mark to reach a stretch settles it" {
  expect sketch([10_000], [14_480, 16_000], []) == "10 14* 18"
  expect sketch([10_000], [12_100, 14_000, 15_000], []) == "12* 16"
  expect sketch([10_000], [14_500, 16_900], []) == "13 17*"
  expect sketch([10_000, 30_000], [15_000], []) == "11 15* | 30 34 38"
  expect sketch([10_000, 30_000], [15_000, 36_000], []) == "11 15* | 32 36*"
}

test "a stretch gains a beat beyond its ends where a mark says so" {
  expect sketch([10_000], [7000], []) == "7* 11 15"
  expect sketch([10_000], [12_000, 20_000], []) == "12* 16 20*"
  expect sketch([10_000], [12_000, 21_000], []) == "12* 16"
  expect sketch([10_000], [6000, 22_000], []) == "10 14 18"
}

test "a beat is reached before a nearer sixteenth, and the earlier sixteenth on a tie" {
  expect sketch([10_000, 20_400], [20_000], []) == "10 14 18 | 20.4* 24.4 28.4"
  expect sketch([10_000, 23_400], [20_200], []) == "12 16 20* | 23.4 27.4 31.4"
  expect sketch([10_000, 23_400], [20_201], []) == "10 14 18 | 20.4* 24.4 28.4"
}

test "a mark whose sixteenth is silent, or inside the next stretch, leaves it to the next mark" {
  expect sketch([10_000], [12_000], [12_000]) == "10 14 18"
  expect sketch([10_000], [12_000, 15_000], [12_000]) == "11 15*"
  expect sketch([10_000, 19_500], [21_000], []) == "10 14 18 | 19.5 23.5 27.5"
}

test "silence cuts a stretch that has moved" {
  expect sketch([10_000], [8000], [12_000]) == "8* | 16"
}

// These count hundreds of frames.
type Pause = Int where 1 <= it <= 70
type Hundreds = Int where 0 <= it <= 480
type Rests = List<Hundreds> where it.size <= 6
type Taps = List<Hundreds> where it.size <= 12

test "an unused mark changes nothing, and a stretch that no used mark is near keeps its beats" (
  pauses: [Pause; 2],
  taps: Taps,
  moments: Rests,
) {
  starts: List<Size> = [4000, 12_000 + 100 * pauses[0], 20_000 + 100 * pauses.sum()]
  rests = moments.map(moment => 100 * moment)
  var marks = taps.map(moment => Size(100 * moment)).sorted()
  marks.dedup()
  track = marked(starts, marks, rests)

  var used = List<Size>()
  for at, mark in marks {
    if track.mark_beats[at] is not none {
      used.push(mark)
    } else {
      without = marked(starts, marks.filter(other => other != mark), rests)
      expect without.beats == track.beats and without.stretches == track.stretches
    }
  }

  expect marked(starts, used, rests).beats == track.beats

  // A stretch has three sixteenths beyond each end.
  near = 3000 + reach_frames
  before = marked(starts, [], rests)
  for stretch in before.stretches {
    if stretch.is_tracked
        and not used.any(mark => stretch.start - near <= mark < stretch.end + near) {
      expect track.stretches.has(stretch)
      expect positions_in(track, stretch) == positions_in(before, stretch)
    }
  }
}

fn positions_in(track: Track, stretch: Stretch) -> List<Size> {
  track.beats.map(beat => beat.position).filter(position => stretch.start <= position < stretch.end)
}
