// The lemmas behind the claims on carrying a break.

part of breaks

pub proof fn numbers_dont_matter(
  heard: Track,
  track: Track,
  numbered: Track,
  sound: Sound,
  limit: Int,
) {
  require is_carried_from(heard, track, sound, limit), numbered.has_beats_of(track)
  claim is_carried_from(heard, numbered, sound, limit)

  prove every from in 0..track.beats.size {
    every to in 0..track.beats.size {
      every at in 1..heard.beats.size {
        if bridges(track, from, to, heard.beats[at - 1], heard.beats[at]) {
          bridges(numbered, from, to, heard.beats[at - 1], heard.beats[at])
        }
      }
    }
  }
}

// What `bridges` needs of the guesses.
spec fn leads_up(
  guesses: [Guess],
  from: Int,
  to: Int,
  last: Beat,
  first: Beat,
  spacing: Spacing,
) -> Bool {
  0 <= from < to < guesses.size
    and every i in from + 1..to {
      guesses[i].confidence == 0.0
        and guesses[i].position == even_frame(last.position, first.position, i - from, to - from)
    }
    and every i in from + 1..to + 1 {
      (guesses[i].follows and spacing.allows(guesses[i].position - guesses[i - 1].position))
        == (to - from > 1 or last.stretch == first.stretch)
    }
}

// `indexes` has the index in the track of each beat that was heard.
proof fn limit_is_kept(heard: Track, track: Track, limit: Int, indexes: [Int]) {
  require indexes.size == heard.beats.size
  require every k, index in indexes {
    0 <= index < track.beats.size and track.beats[index].position == heard.beats[k].position
  }

  require if indexes.is_empty() {
    track.beats.is_empty()
  } else {
    indexes[0] == 0 and indexes[indexes.size - 1] == track.beats.size - 1
  }

  require every k in 1..indexes.size { indexes[k] - indexes[k - 1] - 1 <= limit }
  claim keeps_limit(heard, track, limit)

  prove every stretch in heard.stretches {
    every to in 0..track.beats.size {
      every from in 0..to + 1 {
        if not stretch.is_tracked
            and stretch.start <= track.beats[from].position
            and track.beats[to].position < stretch.end {
          to - from + 1 <= limit
        }
      }
    }
  } by {
    if indexes.find_where(index => index >= from) is some(next) { prove indexes[next] > to }
  }
}

proof fn even_gap_is_allowed(last: Int, first: Int, i: Int, gaps: Int, spacing: Spacing) {
  require 0 <= i < gaps <= 17, gaps * spacing.shortest <= first - last <= gaps * spacing.longest
  claim spacing.allows(even_frame(last, first, i + 1, gaps) - even_frame(last, first, i, gaps))
}
