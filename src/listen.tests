// At 40 frames a step, a beat may move by 160.
fn nudged(step: Size, previous: Frame?) -> Int {
  nudged_frame(step, previous, Spacing { shortest: 4010, longest: 4090 }, 40)
}

test nudged {
  100, none => 4000
  101, 0    => 4040
  100, 0    => 4010
  106, 0    => 4090
  107, 0    => 4280
  96, 0     => 3840
}
