import ./band { Groove, Take, mono }
import ./miscounts
import ./onsets

// From 80 to 150 beats a minute, at 8 kHz.
const wide = Spacing { shortest: 3200, longest: 6000 }

// The chains through a contour that has just these peaks, at a tempo of 100 steps a beat.
fn through(size: Size, peaks: [(Size, F32)], spacing: Spacing = wide) -> List<List<Size>> {
  var contour = List.filled(size, F32(-0.2))
  for (step, height) in peaks { contour[step] = height }
  chains(contour, List.filled(size.ceil_div(100), 100.0), spacing, 40)
}

fn strokes(first: Size, count: Size) -> List<(Size, F32)> {
  List.filled_by(count, beat => (first + 100 * beat, F32(3)))
}

fn steps(first: Size, count: Size) -> List<Size> {
  List.filled_by(count, beat => first + 100 * beat)
}

test "a louder note off the beat doesn't pull the chain" {
  expect through(800, strokes(30, 8) + [(305, 6.0), (480, 6.0)]) == [steps(30, 8)]
}

test "the chain carries on through a rest" {
  expect through(800, strokes(30, 3) + strokes(530, 3)) == [steps(30, 8)]
}

test "the chain bends to a stroke that's a little late" {
  expect through(400, [(30, 3.0), (130, 3.0), (233, 3.0), (330, 3.0)]) == [[30, 130, 233, 330]]
}

const narrow = Spacing { shortest: 3960, longest: 4040 }

test "a new chain begins where the strokes are too far off to bend to" {
  expect through(1700, strokes(30, 8) + strokes(880, 8), narrow) == [steps(30, 8), steps(880, 8)]
}

test "the chain stays on strokes that are just outside the range" {
  slow = List.filled_by(8, beat => Size(30 + 103 * beat))
  expect through(800, slow.map(step => (step, F32(3))), narrow) == [slow]
}

expect through(0, []).is_empty()

test "the chain finds each beat of a band that speeds up" {
  var recording = Take.new()
  recording.play(each(Groove.all), 48, 98.0, 116.0)
  recording.add_street_noise(0.05)
  samples = recording.samples()
  contour = onsets.contour(onsets.strength(onsets.powers(mono(samples))))
  periods = miscounts.corrected_periods(contour, wide, 40)
  found = chains(contour, periods, wide, 40)
  expect found.size == 1

  // A chain may run on to where the next beat would have been, once the band has stopped.
  played = found[0].filter(step => F64(step) / 200.0 < recording.now - 0.025)
  expect played.size == 48
  expect played.all(step => recording.beat_at(40 * step) is not none)
}
