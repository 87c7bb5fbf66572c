// The lemmas behind the claims on the library's exports.

part of brassbeat

// The track keeps its gaps in frames, and the claims speak of beats a minute.
proof fn spacing_keeps_tempo(track: Track, settings: Settings) {
  require every gap: Int {
    if track.spacing.allows(gap) { is_in_tempo(gap, settings) }
  }

  claim keeps_tempo(track, settings)
}

// A step of carrying_does_no_harm. At a limit of 0 a track has just the beats that were heard, so
// what holds against those holds against it. That needs no body, but the prover only sees it
// quickly when it's stated apart from all else that the two calls claim.
proof fn compares_with_none_carried(
  heard: Track,
  track: Track,
  samples: [i16],
  settings: Settings,
  limit: Int,
) {
  require carries_what_is_heard(heard, samples, settings, 0),
    carries_what_is_heard(track, samples, settings, limit)
  claim breaks.keeps_beats(heard, track) and breaks.keeps_limit(heard, track, limit)
}
