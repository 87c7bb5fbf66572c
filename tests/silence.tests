// Silence gets no beats, and a recorder's offset isn't sound.

import ../brassbeat { find_beats }
import ../src/band { Take }
import ../src/track { Stretch }
import ./helpers { beat_loops, expect_rules, tracked_count, usual }

// A cheap recorder adds a steady level to every sample, which nobody can hear.
fn with_offset(samples: [i16], offset: i16) -> List<i16> { samples.map(sample => sample + offset) }

test "silence, an offset and street noise are each one uncertain stretch" {
  var street = Take.new()
  street.mill_about(20.0, 4.0)
  street.add_street_noise(0.1)
  samples = each(List.filled(80_000, i16(0)), List.filled(80_000, i16(-32768)), street.samples())
  track = find_beats(samples, usual)
  expect track.beats.is_empty()
  expect track.stretches == [Stretch { start: 0, end: samples.size, is_tracked: false }]
}

test "a metronome in dead silence gets a beat on each click, and none where it's muted" {
  samples = List.filled_by(160_000, frame => {
    if frame % 4100 == 2017 and not 60_000 < frame < 66_000 { i16(20_000) } else { i16(0) }
  })

  track = find_beats(samples, usual)
  expect_rules(track, samples, usual)
  expect track.beats.size == samples.count(sample => sample != 0)
  expect tracked_count(track) == 2
}

test "a band that's below the level of silence gets no beats" {
  var recording = Take.new()
  recording.play(:march, 24, 120.0, 120.0)
  samples = recording.samples(0.001).map(sample => sample.clamp(-32, 32))
  expect find_beats(samples, usual).beats.is_empty()
}

test "a recorder's offset doesn't put a beat in a dropout, or a loop across it" {
  var recording = Take.new()
  recording.play(:march, 32, 120.0, 120.0)
  recording.add_street_noise(0.05)
  var samples = recording.samples()
  samples[63_000..66_000].fill(0)
  track = find_beats(with_offset(samples, each(0, 40, -500)), usual)
  expect not track.beats.any(beat => 63_000 <= beat.position < 66_000)
  expect tracked_count(track) == 2

  found = beat_loops(track, 12)
  expect found.size == 2
  expect found.all(cut => cut.end < 63_000 or cut.start >= 66_000)
}

test "a recorder's offset doesn't lift a band above the level of silence" {
  var recording = Take.new()
  recording.play(:march, 24, 120.0, 120.0)
  samples = recording.samples(0.001).map(sample => sample.clamp(-32, 32))
  expect find_beats(with_offset(samples, each(40, -500)), usual).beats.is_empty()
}
