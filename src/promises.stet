// What the claims on the library's exports mean. These are written apart from the code that they
// check, and some look like copies of it on purpose, so that one slip can't change both.

part of brassbeat

// ---- Finding beats ----

// The first of the settings that makes no sense, if any doesn't.
spec fn settings_problem(samples: [i16], settings: Settings) -> Problem? {
  has_good_rate = 8000 <= settings.sample_rate <= 768_000
  has_whole_frames = settings.channels >= 1 and samples.size % settings.channels == 0
  has_good_range = 20 <= settings.slowest_bpm <= settings.fastest_bpm <= 600
    and (settings.slowest_bpm < settings.fastest_bpm
      or 60 * settings.sample_rate % settings.slowest_bpm == 0)

  if not has_good_rate { return :bad_sample_rate }
  if not has_whole_frames { return :bad_channels }
  if has_good_range { none } else { :bad_tempo_range }
}

// The first problem with the settings, the bar's length or the marks, if there is one.
spec fn marking_problem(
  samples: [i16],
  settings: Settings,
  marks: [Int],
  beats_in_bar: Int,
) -> Problem? {
  has_good_marks = every i, mark in marks {
    0 <= mark and mark * settings.channels < samples.size and (i == 0 or marks[i - 1] < mark)
  }

  if settings_problem(samples, settings) is some(problem) { return problem }
  if not 2 <= beats_in_bar <= 12 { return :bad_bar_length }
  if has_good_marks { none } else { :bad_marks }
}

// What holds of a recording's track, whatever is marked. That the beats strictly increase is a
// claim of every Track.
spec fn keeps_the_rules(track: Track, samples: [i16], settings: Settings) -> Bool {
  if settings.channels < 1 { return false }

  frames = samples.size / settings.channels
  is_inside = every beat in track.beats { beat.position < frames }

  avoids_silence = every beat in track.beats {
    has_sound_near(samples, settings.sample_rate, settings.channels, beat.position)
  }

  // The stretches cover the whole recording, and the loops' tempos are worked out from its rate.
  is_inside
    and keeps_tempo(track, settings)
    and avoids_silence
    and track.end() == frames
    and track.rate == settings.sample_rate
}

// Two neighbouring beats in one tracked stretch keep to the tempo range.
spec fn keeps_tempo(track: Track, settings: Settings) -> Bool {
  every stretch in track.stretches {
    every i in 1..track.beats.size {
      if stretch.start <= track.beats[i - 1].position and track.beats[i].position < stretch.end {
        is_in_tempo(track.beats[i].position - track.beats[i - 1].position, settings)
      }
    }
  }
}

spec fn is_in_tempo(gap: Int, settings: Settings) -> Bool {
  gap * settings.slowest_bpm <= 60 * settings.sample_rate <= gap * settings.fastest_bpm
}

// Each mark has its beat, and the beats are numbered from those.
spec fn counts_its_bars(track: Track, marks: [Int], beats_in_bar: Int) -> Bool {
  // A used mark's beat is a one, and no beat is numbered past the end of its bar.
  track.places_marks(marks)
    and track.beats_in_bar == beats_in_bar
    and track.counts_from_marks()
    and every marked in track.mark_beats {
      if marked is some(one) { track.beats[one].number == 1 }
    }
    and every beat in track.beats { beat.number <= beats_in_bar }
}

// The track is what's heard in the recording, with its breaks carried up to the limit.
spec fn carries_what_is_heard(
  track: Track,
  samples: [i16],
  settings: Settings,
  limit: Int,
) -> Bool {
  rate = SampleRate.of(settings.sample_rate) else return false
  channels = Channels.of(settings.channels) else return false
  slowest = Bpm.of(settings.slowest_bpm) else return false
  fastest = Bpm.of(settings.fastest_bpm) else return false
  spacing = Spacing.for_tempos(slowest, fastest, rate) else return false
  sound = Sound { samples, rate, channels }
  breaks.is_carried_from(listen.hear(sound, spacing).track, track, sound, limit)
}

// With no marks, carrying keeps each beat that find_beats gives, and no stretch that it leaves
// uncertain gets more beats than the limit.
pub proof fn carrying_does_no_harm(samples: [i16], settings: Settings, bar: Int, limit: Int) {
  claim if find_beats(samples, settings) returns heard {
    if find_carried_beats(samples, settings, [], bar, limit) returns track {
      breaks.keeps_beats(heard, track) and breaks.keeps_limit(heard, track, limit)
    }
  }

  if find_beats(samples, settings) returns heard {
    if find_carried_beats(samples, settings, [], bar, limit) returns track {
      compares_with_none_carried(heard, track, samples, settings, limit)
    }
  }
}

// ---- Suggesting loops ----

// The first problem with a loop's length, in beats or in bars, or with the tolerance.
spec fn loop_problem(length: Int, tolerance_per_mille: Int) -> Problem? {
  if length < 1 { return :bad_loop_length }
  if 0 <= tolerance_per_mille <= 1000 { none } else { :bad_tolerance }
}

// The count fits the array, and the items past it are left alone.
spec fn changes_only_the_first(count: Int, after: [Loop], before: [Loop]) -> Bool {
  0 <= count <= after.size == before.size and identical(after[count..], before[count..])
}

// Each of the first `count` loops is valid, and no two overlap. Unless the array is full, no other
// loop could be added.
spec fn keeps_the_loop_rules(
  track: Track,
  suggestions: [Loop],
  count: Int,
  beats: Int,
  cut: loops.Cut,
  per_mille: Int,
) -> Bool {
  if not 0 <= count <= suggestions.size { return false }

  are_valid = every i in 0..count { loops.is_valid(track, suggestions[i], beats, cut, per_mille) }
  are_valid
    and loops.are_apart(suggestions[..count])
    and (count == suggestions.size
      or loops.leaves_none_out(track, suggestions[..count], beats, cut, per_mille))
}
