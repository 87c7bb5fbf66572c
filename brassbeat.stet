// Finds the beats in a street recording whose tempo drifts, and suggests practice loops.

must not panic

import ./src/listen
import ./src/loops { Loop, LoopBeats, PerMille }
import ./src/sound { Channels, SampleRate, Sound, has_sound_near }
import ./src/spacing { Bpm, Spacing }
import ./src/track { Stretch, Track }

// What the samples are, and the tempos to look for in beats per minute. These are plain numbers so
// that a bad one is reported as a Problem, where a ranged type would abort the caller.
pub data Settings { sample_rate: Int, channels: Int, slowest_bpm: Int, fastest_bpm: Int }

// Why a call did nothing.
pub type Problem =
  | bad_sample_rate  // It isn't from min_sample_rate to max_sample_rate.
  | bad_channels     // There are none, or the samples stop partway through a frame.
  // It's backward, isn't within min_bpm to max_bpm, or holds no whole number of frames.
  | bad_tempo_range
  | array_too_small
  | bad_loop_length  // It's less than one beat.
  | bad_tolerance    // It isn't from 0 to 1000.

// Finds the beats in a whole recording of 16-bit samples, whose channels are interleaved.
export fn find_beats(samples: [i16], settings: Settings) -> Track fails Problem {
  claim terminates

  // A recording is refused just when its settings make no sense, and the problem names the first
  // that doesn't.
  spec has_good_rate = 8000 <= settings.sample_rate <= 768_000
  spec has_whole_frames = settings.channels >= 1 and samples.size % settings.channels == 0
  spec has_good_range = 20 <= settings.slowest_bpm <= settings.fastest_bpm <= 600
    and (settings.slowest_bpm < settings.fastest_bpm
      or 60 * settings.sample_rate % settings.slowest_bpm == 0)

  claim succeeds == (has_good_rate and has_whole_frames and has_good_range)
  claim if not has_good_rate {
    fails :bad_sample_rate
  } else if not has_whole_frames {
    fails :bad_channels
  } else if not has_good_range {
    fails :bad_tempo_range
  }

  // The beats lie inside the recording. That they strictly increase is a claim of every Track.
  claim if succeeds {
    every beat in result.beats { beat.position < samples.size / settings.channels }
  }

  // Two neighbouring beats in one tracked stretch keep to the tempo range.
  claim if succeeds {
    every stretch in result.stretches {
      every i in 1..result.beats.size {
        if stretch.start <= result.beats[i - 1].position
            and result.beats[i].position < stretch.end {
          is_in_tempo(result.beats[i].position - result.beats[i - 1].position, settings)
        }
      }
    }
  }

  // Silence gets no beats.
  claim if succeeds {
    every beat in result.beats {
      has_sound_near(samples, settings.sample_rate, settings.channels, beat.position)
    }
  }

  // That includes a recording that stays within -60 dB of any steady level.
  claim every level: Int {
    if succeeds and samples.all(sample => level - 32 <= sample <= level + 32) {
      result.beats.is_empty()
    }
  }

  // The stretches cover the whole recording.
  claim if succeeds { result.end() == samples.size / settings.channels }

  // The loops' tempos are worked out from this.
  claim if succeeds { result.rate == settings.sample_rate }

  rate = SampleRate.of(settings.sample_rate) else fail :bad_sample_rate
  channels = Channels.of(settings.channels) else fail :bad_channels
  if samples.size % channels != 0 { fail :bad_channels }
  slowest = Bpm.of(settings.slowest_bpm) else fail :bad_tempo_range
  fastest = Bpm.of(settings.fastest_bpm) else fail :bad_tempo_range
  spacing = Spacing.for_tempos(slowest, fastest, rate) else fail :bad_tempo_range

  sound = Sound { samples, rate, channels }
  Track.from_guesses(sound, spacing, listen.guesses(sound, spacing))
}

spec fn is_in_tempo(gap: Int, settings: Settings) -> Bool {
  gap * settings.slowest_bpm <= 60 * settings.sample_rate <= gap * settings.fastest_bpm
}

// How many items fill_beats needs room for.
export fn beat_count(track: Track) -> Int { track.beats.size }

// Writes each beat's frame and its confidence, which is from 0 to 1, and returns how many there
// are.
export fn fill_beats(track: Track, edit positions: [Int], edit confidences: [F32]) -> Int
    fails Problem {
  claim fails == (min(positions.size, confidences.size) < beat_count(track))
  claim if fails {
    positions == old positions and identical(confidences, old confidences)
  }

  claim if succeeds { result == beat_count(track) == track.beats.size }
  claim if succeeds {
    every i, beat in track.beats {
      positions[i] == beat.position and identical(confidences[i], beat.confidence)
    }
  }

  claim if succeeds {
    every i in 0..result { 0.0 <= confidences[i] <= 1.0 }
  }

  // The items past the count are left alone.
  claim if succeeds {
    positions[result..] == (old positions)[result..]
      and identical(confidences[result..], (old confidences)[result..])
  }

  if min(positions.size, confidences.size) < track.beats.size { fail :array_too_small }
  for i, beat in track.beats {
    (positions[i], confidences[i]) = (beat.position, beat.confidence)
  }

  track.beats.size
}

// How many items fill_stretches needs room for.
export fn stretch_count(track: Track) -> Int { track.stretches.size }

// Writes the stretches in order, and returns how many there are. Together they cover the recording.
export fn fill_stretches(track: Track, edit stretches: [Stretch]) -> Int fails Problem {
  claim fails == (stretches.size < stretch_count(track))
  claim if fails { stretches == old stretches }
  claim if succeeds {
    result == stretch_count(track) and stretches[..result] == track.stretches
  }

  // The items past the count are left alone.
  claim if succeeds { stretches[result..] == (old stretches)[result..] }

  if stretches.size < track.stretches.size { fail :array_too_small }
  stretches[..track.stretches.size].copy_from(track.stretches)
  track.stretches.size
}

// Writes loops of `beats` beats, best first, and returns how many. They don't overlap, and it stops
// when the array is full. The tempos at a loop's two ends differ by at most `tolerance_per_mille`
// thousandths of the slower one, so 20 allows 2%.
export fn suggest_loops(
  track: Track,
  beats: Int,
  tolerance_per_mille: Int,
  edit suggestions: [Loop],
) -> Int fails Problem {
  claim terminates
  claim fails == (beats < 1 or not 0 <= tolerance_per_mille <= 1000)
  claim if beats < 1 { fails :bad_loop_length } else if fails { fails :bad_tolerance }
  claim if fails { identical(suggestions, old suggestions) }
  claim if succeeds { 0 <= result <= suggestions.size }
  claim if succeeds {
    every i in 0..result {
      loops.spans_exactly(track, suggestions[i], beats)
        and loops.avoids_uncertainty(track, suggestions[i].start, suggestions[i].end)
        and loops.has_matching_ends(track, suggestions[i].first_beat, beats, tolerance_per_mille)
        and loops.reports_its_tempos(track, suggestions[i], beats)
        and 0.0 <= suggestions[i].confidence <= 1.0
    }
  }

  claim if succeeds { loops.are_apart(suggestions[..result]) }

  // Unless the array is full, no other loop could be added.
  claim if succeeds and result < suggestions.size {
    loops.leaves_none_out(track, suggestions[..result], beats, tolerance_per_mille)
  }

  // The items past the count are left alone.
  claim if succeeds {
    identical(suggestions[result..], (old suggestions)[result..])
  }

  length = LoopBeats.of(beats) else fail :bad_loop_length
  tolerance = PerMille.of(tolerance_per_mille) else fail :bad_tolerance
  found = loops.best(track, length, tolerance, suggestions.size)
  suggestions[..found.size].copy_from(found)
  found.size
}
