// The steps halfway between beats 100 steps apart, in a contour whose only peaks are `offset` steps
// after each beat.
fn halfway_with(offset: Size?, size: Size = 500) -> List<Size> {
  contour = List.filled_by(size, step => if step % 100 == offset { F32(3) } else { F32(-0.2) })
  halfway(contour, [100, 200, 300])
}

test "halfway is where the band plays it, or else in the middle" {
  expect halfway_with(each(none, 50, 25, 75)) == [50, 150, 250, 350]
  expect halfway_with(60) == [60, 160, 260, 360]
  expect halfway_with(66) == [66, 166, 266, 366]
  expect halfway_with(34) == [34, 134, 234, 334]
  expect halfway_with(41) == [41, 141, 241, 341]
}

test "halfway stays inside the recording" {
  expect halfway_with(none, 350) == [50, 150, 250]
  expect halfway(List.filled(200, F32(0)), [20, 120]) == [70, 170]
  expect halfway(List.filled(200, F32(0)), [20]).is_empty()
}
