const allowed = Spacing { shortest: 1000, longest: 2500 }

// 10,000 frames at 8 kHz, which are silent from 5500 to 6500.
fn track_of(guesses: [Guess]) -> Track {
  samples = List.filled_by(10_000, frame => if 5500 <= frame < 6500 {
    i16(0)
  } else {
    i16(900 * (frame % 2))
  })

  Track.from_guesses(Sound { samples, rate: 8000, channels: 1 }, allowed, guesses)
}

fn following(positions: [Int]) -> List<Guess> {
  positions.map(position => Guess { position, confidence: 0.5, follows: true })
}

// Each tracked stretch is its beats in brackets, and each uncertain one is its range.
fn Track.sketch(self) -> Text {
  var parts = List<Text>()
  for index, stretch in @stretches {
    inside = @beats.filter(beat => beat.stretch == index).map(beat => beat.position)
    parts.push(if stretch.is_tracked { "{inside}" } else { "{stretch.start}..{stretch.end}" })
  }

  parts.join(" ")
}

fn sketch_of(positions: [Int]) -> Text { track_of(following(positions)).sketch() }

test sketch_of {
  []                                  => "0..10000"
  [100, 1100, 3600]                   => "0..100 [100, 1100, 3600] 3601..10000"
  [0, 9999]                           => "[0] 1..9999 [9999]"
  [100, 1099, 3600]                   => "0..100 [100] 101..1099 [1099] 1100..3600 [3600] 3601..10000"
  [4000, 5000, 6000, 7000, 8000]      => "0..4000 [4000, 5000] 5001..7000 [7000, 8000] 8001..10000"
  [-1, 2000, 2000, 2001, 500, 10_000] => "0..2000 [2000] 2001..10000"
}

test "a guess that doesn't follow begins a new stretch, even in tempo" {
  var guesses = following([0, 1000, 2000, 3000])
  guesses[2].follows = false
  expect track_of(guesses).sketch() == "[0, 1000] 1001..2000 [2000, 3000] 3001..10000"
}

test "a beat keeps its guess's confidence" {
  track = track_of([Guess { position: 70, confidence: 0.25, follows: false }])
  expect track.beats == [Beat { position: 70, confidence: 0.25, stretch: 1 }]
}

// The numbers of five beats in one stretch and four in the next.
fn numbered(marks: [Size], beats_in_bar: BarBeats) -> Text {
  var track = track_of(following([0, 1000, 2000, 3000, 4000, 6800, 7800, 8800, 9800]))
  track.count_bars(marks, beats_in_bar)
  stretches = track.beats.chunks_by(beat => beat.stretch)
  stretches.map(beats => beats.map(beat => "{beat.number}").join("")).join(" ")
}

test numbered {
  [], 4                 => "00000 0000"
  [500, 5000], 4        => "00000 0000"
  [0], 4                => "12341 0000"
  [2000], 3             => "23123 0000"
  [9800], 2             => "00000 2121"
  [1000, 3000], 4       => "41212 0000"
  [1000, 1001, 7800], 4 => "41234 4123"
  [3000], 12            => "10111212 0000"
}

test "the pulse is lost from just past a stretch's last beat up to the next one's first" {
  track = track_of(following([100, 1100, 4000]))
  expect track.is_lost_at(each(0, 99, 1101, 3999, 4001))
  expect not track.is_lost_at(each(100, 600, 1100, 4000))
}
