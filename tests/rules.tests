// The rules that must always hold, on drawn parades, marks and breaks.

import ../brassbeat { Settings, find_beats, find_carried_beats, find_marked_beats, unused_mark }
import ../src/band { Groove, Take }
import ../src/breaks { BreakLimit }
import ../src/spacing { Bpm }
import ../src/track { BarBeats }
import ./bands { DrumTempo }
import ./helpers { are_alike, expect_kept, expect_rules, indexes_of, numbers_of, reaches, usual }

type Tempo = Int where 60 <= it <= 200
type Passage = tune(Groove, Tempo) | crowd | dropout

fn samples_of(parade: [Passage]) -> List<i16> {
  var recording = Take.new()
  for passage in parade {
    match passage {
      :tune(groove, bpm) => recording.play(groove, 12, F64(bpm), F64(bpm) * 1.04)
      :crowd => recording.mill_about(2.1, 6.0)
      :dropout => recording.wait(0.9)
    }
  }

  recording.samples()
}

// In thousandths of the recording.
type Share = Int where 0 <= it < 1000
type Shares = List<Share> where it.size <= 12

fn marks_at(shares: Shares, frames: Size) -> List<Int> {
  var marks = shares.map(share => frames * share / 1000).sorted()
  marks.dedup()
  marks
}

type Parade = List<Passage> where it.size <= 4

test "the rules hold for any parade and any range" (parade: Parade, one: Bpm, other: Bpm) {
  set_time_limit(120s)
  samples = samples_of(parade)
  expect_rules(find_beats(samples, usual), samples, usual)

  // Equal tempos have a test of their own, since most of them fit no whole number of frames.
  if one != other {
    settings = Settings { ..usual, slowest_bpm: min(one, other), fastest_bpm: max(one, other) }
    expect_rules(find_beats(samples, settings), samples, settings)
  }
}

test "the rules hold whatever is marked, and the unused marks change nothing" (
  parade: Parade,
  shares: Shares,
  bar: BarBeats,
) {
  set_time_limit(120s)
  samples = samples_of([:tune(:march, 120)] + parade)
  marks = marks_at(shares, samples.size)
  track = find_marked_beats(samples, usual, marks, bar)
  expect_rules(track, samples, usual)

  var used = List<Int>()
  for at, index in indexes_of(track) {
    if index == unused_mark { continue }

    expect reaches(marks[at], track.beats[index]) and numbers_of(track)[index] == 1
    used.push(marks[at])
  }

  again = find_marked_beats(samples, usual, used, bar)
  expect are_alike(again, track)
}

// The band stops for so many beats, and comes back so many milliseconds late.
type RestBeats = Int where 1 <= it <= 17
type LateMs = Int where -80 <= it <= 80
type Stops = List<(RestBeats, LateMs)> where 1 <= it.size <= 2

test "the rules hold whatever is carried and marked" (
  stops: Stops,
  limit: BreakLimit,
  is_faint: Bool,
  shares: Shares,
  groove: Groove,
  bpm: DrumTempo,
) {
  set_time_limit(120s)
  var recording = Take.new()
  recording.play(groove, 12, F64(bpm), F64(bpm))
  for (beats, late) in stops {
    recording.wait(60.0 * F64(beats) / F64(bpm) + F64(late) / 1000.0)
    recording.play(groove, 12, F64(bpm), F64(bpm))
  }

  // A faint street is at the edge of silence.
  recording.add_street_noise(if is_faint { 0.002 } else { 0.05 })
  samples = recording.samples()
  heard = find_beats(samples, usual)
  track = find_carried_beats(samples, usual, [], 4, limit)
  expect_rules(track, samples, usual)
  expect_kept(heard, track)
  for pause in heard.stretches.filter(stretch => not stretch.is_tracked) {
    filled = track.beats.count(beat => pause.start <= beat.position < pause.end)
    expect filled <= limit and (filled == 0) == track.stretches.has(pause)
  }

  marks = marks_at(shares, samples.size)
  settled = find_carried_beats(samples, usual, marks, 4, limit)
  expect_rules(settled, samples, usual)
  used = marks.filter(mark => settled.beats.any(beat => reaches(mark, beat)))
  expect are_alike(find_carried_beats(samples, usual, used, 4, limit), settled)
}
