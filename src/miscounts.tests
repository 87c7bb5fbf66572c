import ./onsets

test "the quicker reading is only offered where the eighths are even and it's in the range" {
  // A stroke every 45 steps is even eighths at 133 a minute, and one every 135 is a bare beat
  // at 89.
  (every_steps, fastest, expected) = each((45, 140, 90.0), (135, 140, 135.0), (45, 125, 135.0))
  contour = onsets.contour(List.filled_by(3000, step => if step % every_steps == 0 {
    F32(1)
  } else {
    F32(0)
  }))

  spacing = Spacing.for_tempos(85, fastest, 8000) else panic("the range has tempos")
  expect other_reading(contour, List.filled(30, 135.0), :six, spacing, 40)
    == List.filled(30, expected)
}

test "even sixteenths offer a reading of three or five as four, if that's in the range" {
  contour = onsets.contour(List.filled_by(3000, step => F32(if step % 26 == 0 { 1 } else { 0 })))
  (miscount, slowest, expected) =
    each((Miscount.three, 85, 104.0), (Miscount.five, 85, 104.0), (Miscount.three, 120, 78.0))
  spacing = Spacing.for_tempos(slowest, 160, 8000) else panic("the range has tempos")
  expect other_reading(contour, List.filled(30, 26.0 * miscount.sixteenths), miscount, spacing, 40)
    == List.filled(30, expected)
}
