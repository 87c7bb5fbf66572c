// A contour with a stroke at each of these steps, in every 144.
fn strokes(at: [Int]) -> List<F32> {
  List.filled_by(1000, step => if at.has(step % 144) { F32(3) } else { F32(-0.2) })
}

// The sixteenths between two beats that are 144 steps apart, counted from the first.
fn between(at: [Int]) -> List<Int> {
  around(strokes(at), [144.0, 288.0, 432.0], 0.0, _ => false)[1].map(step => step - 144)
}

test between {
  []            => [36, 72, 108]
  [36, 72, 108] => [36, 72, 108]
  [96]          => [48, 96, 120]
  [48, 72, 120] => [48, 72, 120]
  [24, 48, 96]  => [24, 48, 96]
  [24, 72, 120] => [24, 72, 120]
}

test "there are three more beyond each end, even outside the recording" {
  expect around([], [40.0, 140.0, 260.0], 0.0, _ => false)
    == [[-43, -15, 13], [65, 90, 115], [170, 200, 230], [288, 315, 343]]
}

test "a lone beat's sixteenths go by the tempo" {
  expect around(strokes([]), [200.0], 80.0, _ => false) == [[140, 160, 180], [220, 240, 260]]
}

test "a stroke near a third of the beat stays the same sixteenth as the band's swing wavers" {
  contour = List.filled_by(144 * 60, step => {
    stroke = if step / (144 * 20) == 1 { 41 } else { 46 }
    3.0 - 0.2 * F32(min((step % 144 - stroke).abs(), 4).pow(2))
  })

  rows = around(contour, List.filled_by(59, beat => F64(144 * (beat + 1))), 0.0, _ => false)
  expect rows.all(row => 41 <= row[1] % 144 <= 46)
}

test "a long break keeps the band's swing, whatever is heard in it" {
  contour = List.filled_by(144 * 42, step => {
    stroke = if 12 <= step / 144 < 29 { 60 } else { 96 }
    if step % 144 == stroke { F32(3) } else { F32(-0.2) }
  })

  beats = List.filled_by(40, beat => F64(144 * (beat + 1)))
  rows = around(contour, beats, 0.0, at => 12 <= at < 29)
  expect rows.all(row => row.map(step => step % 144) == [48, 96, 120])
}
