// The beats that were found, and the stretches that they divide the recording into. The analysis
// only makes guesses. This module decides which become beats, so the rules hold whatever it
// guesses.

import ./confidence { Confidence }
import ./reach { is_within_60_ms }
import ./sound { SampleRate, Sound, has_sound_near }
import ./spacing { Spacing }

export const min_bar_beats = 2
export const max_bar_beats = 12

pub type BarBeats = Int where min_bar_beats <= it <= max_bar_beats

// With no marks nothing is counted, so any length would do.
pub const usual_bar_beats = 4

// The frames from `start` up to but not including `end`. A tracked stretch runs from its first beat
// to just past its last. Any other is uncertain: the pulse is lost there, and it has no beats.
pub data Stretch { start: Int, end: Int, is_tracked: Bool }

// `stretch` is the index of the stretch that the beat is in. `number` is the beat's place in its
// bar, from 1, or 0 where there's no count.
pub data Beat { position: Size, confidence: Confidence, stretch: Size, number: Size = 0 }

// A guess `follows` if the pulse was held from the guess before it.
pub data Guess { position: Int, confidence: Confidence, follows: Bool }

// The beats and stretches of one recording. It keeps no reference to the samples. `mark_beats` has
// the index of each mark's beat, or none for a mark that's unused.
pub type Track {
  pub readonly beats: List<Beat>,
  pub readonly stretches: List<Stretch>,
  pub readonly spacing: Spacing,
  pub readonly rate: SampleRate,
  pub readonly mark_beats: List<Size?> = [],
  pub readonly beats_in_bar: BarBeats = usual_bar_beats,
}
  // Beats strictly increase.
  claim every j in 0..@beats.size {
    every i in 0..j { @beats[i].position < @beats[j].position }
  }

  // Each beat lies in a tracked stretch, and neighbours in one stretch keep to the tempo range.
  claim every beat in @beats {
    beat.stretch < @stretches.size
      and @stretches[beat.stretch].is_tracked
      and @stretches[beat.stretch].start <= beat.position < @stretches[beat.stretch].end
  }
  claim every i in 1..@beats.size {
    if @beats[i - 1].stretch == @beats[i].stretch {
      @spacing.allows(@beats[i].position - @beats[i - 1].position)
    }
  }

  // A tracked stretch runs from its first beat to just past its last, so it's never without one.
  claim every stretch in @stretches {
    if stretch.is_tracked {
      has_beat_at(@beats, stretch.start) and has_beat_at(@beats, stretch.end - 1)
    }
  }

  // Stretches follow each other from frame 0 with no gap or overlap, and take turns to be tracked.
  claim if @stretches.size > 0 { @stretches[0].start == 0 }
  claim every stretch in @stretches { 0 <= stretch.start < stretch.end }
  claim every i in 1..@stretches.size {
    @stretches[i - 1].end == @stretches[i].start
      and @stretches[i - 1].is_tracked != @stretches[i].is_tracked
  }
  claim every j in 0..@stretches.size {
    every i in 0..j { @stretches[i].end <= @stretches[j].start }
  }

spec fn has_beat_at(beats: [Beat], frame: Int) -> Bool {
  any beat in beats { beat.position == frame }
}

// No tracked stretch runs on into the crowd. Each of its frames is on a beat, or between two that
// are no further apart than the slowest tempo allows.
pub proof fn tracked_frames_are_amid_beats(track: Track, stretch: Stretch, frame: Int) {
  require track.stretches.has(stretch), stretch.is_tracked, stretch.start <= frame < stretch.end
  claim any before in track.beats {
    any after in track.beats {
      before.position <= frame <= after.position <= before.position + track.spacing.longest
    }
  }

  if track.beats.find_where(beat => beat.position >= frame) is some(next) {
    if track.beats[next].position > frame {
      prove next > 0 and stretch.start <= track.beats[next - 1].position < frame
    }
  }
}

// Keeps each guess that has sound under it and comes after the beats so far. Where a guess is left
// out, or is too near or too far from the last for the tempo range, the pulse is marked as lost.
pub fn Track.from_guesses(sound: Sound, spacing: Spacing, guesses: [Guess]) -> Track {
  claim result.spacing == spacing and result.rate == sound.rate
  claim result.end() == sound.frames()
  claim every beat in result.beats {
    has_sound_near(sound.samples, sound.rate, sound.channels, beat.position)
  }

  // Each beat is one of the guesses, and none that's audible and in order is dropped.
  claim every beat in result.beats { is_guessed(guesses, beat) }
  claim every at, guess in guesses {
    if sound.is_audible_at(guess.position) and comes_later(guesses, at) {
      has_beat_at(result.beats, guess.position)
    }
  }

  // If they're all like that, the beats are just the guesses.
  claim if are_sound(guesses, sound) { result.mirrors(guesses) }

  var track = Track { beats: [], stretches: [], spacing, rate: sound.rate }
  var kept_previous = false
  for next, guess in guesses {
    invariant if are_sound(guesses, sound) {
      track.mirrors(guesses[..next]) and kept_previous == (next > 0)
    }

    invariant every beat in track.beats { is_guessed(guesses[..next], beat) }
    invariant every at in 0..next {
      if sound.is_audible_at(guesses[at].position) and comes_later(guesses, at) {
        has_beat_at(track.beats, guesses[at].position)
      }
    }

    invariant track.spacing == spacing and track.end() <= sound.frames() and track.ends_on_beat()
    invariant every beat in track.beats {
      has_sound_near(sound.samples, sound.rate, sound.channels, beat.position)
    }

    kept_previous = sound.is_audible_at(guess.position)
      and track.offer(guess.position, guess.confidence, guess.follows and kept_previous)
  }

  track.add_uncertain_until(sound.frames())
  track
}

spec fn is_guessed(guesses: [Guess], beat: Beat) -> Bool {
  any guess in guesses {
    guess.position == beat.position and guess.confidence == beat.confidence
  }
}

// Each guess is audible, and leaves room for an uncertain stretch before the next.
pub spec fn are_sound(guesses: [Guess], sound: Sound) -> Bool {
  every at, guess in guesses {
    sound.is_audible_at(guess.position)
      and (at == 0 or guesses[at - 1].position + 1 < guess.position)
  }
}

// There's a beat for each guess. It shares a stretch with the one before just if the guess follows,
// inside the tempo range.
pub spec fn Track.mirrors(self, guesses: [Guess]) -> Bool {
  @beats.size == guesses.size and every at, guess in guesses {
    @beats[at].position == guess.position
      and @beats[at].confidence == guess.confidence
      and (at == 0
        or (@beats[at - 1].stretch == @beats[at].stretch)
          == (guess.follows and @spacing.allows(guess.position - guesses[at - 1].position)))
  }
}

// Whether a guess is past all those before it, with room for an uncertain stretch in between.
spec fn comes_later(guesses: [Guess], at: Int) -> Bool {
  0 <= at < guesses.size and every i in 0..at { guesses[i].position + 1 < guesses[at].position }
}

// Finds each mark's beat, and numbers the beats from those.
pub fn Track.count_bars(edit self, marks: [Size], beats_in_bar: BarBeats) {
  claim @has_beats_of(old self) and @spacing == old @spacing and @rate == old @rate
  claim @places_marks(marks)
  claim @beats_in_bar == beats_in_bar and @counts_from_marks()

  positions = @beats.map(beat => beat.position)
  @mark_beats = marks.map(mark => reach.nearest(positions, mark, @rate))
  @beats_in_bar = beats_in_bar

  ones = @mark_beats.filter_map(beat => beat).sorted()
  numbers = List.filled_by(@beats.size, at => @number_of(at, ones))
  spec before = self
  prove every at, number in numbers { before.counts_as(at, number) }
  @beats = List.filled_by(@beats.size, at => Beat { ..@beats[at], number: numbers[at] })
  prove every at, beat in @beats { @counts_as(at, beat.number) } by {
    prove beat.number == numbers[at] and before.counts_as(at, beat.number)
    prove every one in 0..@beats.size { @is_marked_with(one, at) == before.is_marked_with(one, at) }
    prove every one in 0..@beats.size { @governs(one, at) == before.governs(one, at) }
  }
}

// The track covers this recording, at this range of tempos, and has no beat in its silence.
pub spec fn Track.is_of(self, sound: Sound, spacing: Spacing) -> Bool {
  @spacing == spacing
    and @rate == sound.rate
    and @end() == sound.frames()
    and every beat in @beats {
      beat.position < sound.frames()
        and has_sound_near(sound.samples, sound.rate, sound.channels, beat.position)
    }
}

// The two have the same stretches and beats, however those are numbered.
pub spec fn Track.has_beats_of(self, other: Track) -> Bool {
  @stretches == other.stretches and @beats.size == other.beats.size and every i, beat in @beats {
    beat.position == other.beats[i].position
      and beat.confidence == other.beats[i].confidence
      and beat.stretch == other.beats[i].stretch
  }
}

// A beat's number in its bar. `ones` lists the marked beats in order.
fn Track.number_of(self, at: Size, ones: [Size]) -> Size {
  proved require at < @beats.size and every one in ones { one < @beats.size and @is_marked(one) }
  proved require every one in 0..@beats.size {
    if @is_marked(one) { ones.has(one) }
  }

  proved require every j in 0..ones.size {
    every i in 0..j { ones[i] <= ones[j] }
  }

  claim @counts_as(at, result)

  prove every j in 0..@beats.size {
    every i in 0..j { @beats[i].stretch <= @beats[j].stretch }
  }

  stretch = @beats[at].stretch
  next = ones.partition_point(marked => marked <= at)
  one = if next > 0 and @beats[ones[next - 1]].stretch == stretch {
    ones[next - 1]
  } else if next < ones.size and @beats[ones[next]].stretch == stretch {
    ones[next]
  } else {
    return 0
  }

  prove @governs(one, at)
  (at - one).floor_mod(@beats_in_bar) + 1
}

// A mark's beat is the nearest, or the earlier of two. It's unused just if none is within 60 ms.
pub spec fn Track.places_marks(self, marks: [Int]) -> Bool {
  @mark_beats.size == marks.size and every m, mark in marks {
    if @mark_beats[m] is some(own) {
      own < @beats.size
        and is_within_60_ms(@beats[own].position, mark, @rate)
        and every i, beat in @beats {
          ((@beats[own].position - mark).abs(), own) <= ((beat.position - mark).abs(), i)
        }
    } else {
      every beat in @beats { not is_within_60_ms(beat.position, mark, @rate) }
    }
  }
}

pub spec fn Track.counts_from_marks(self) -> Bool {
  every at, beat in @beats { @counts_as(at, beat.number) }
}

// A beat is counted from the mark that governs it, and has no number if its stretch has no mark.
spec fn Track.counts_as(self, at: Int, number: Int) -> Bool {
  if any one in 0..@beats.size { @is_marked_with(one, at) } {
    any one in 0..@beats.size {
      @governs(one, at) and number == (at - one).floor_mod(@beats_in_bar) + 1
    }
  } else {
    number == 0
  }
}

// Whether `one` is the last marked beat up to `at` in its stretch, or else the stretch's first.
spec fn Track.governs(self, one: Int, at: Int) -> Bool {
  @is_marked_with(one, at) and every other in 0..@beats.size {
    if @is_marked_with(other, at) {
      if one <= at { not one < other <= at } else { one <= other }
    }
  }
}

// Whether `one` is a mark's beat, in the same stretch as the beat `at`.
spec fn Track.is_marked_with(self, one: Int, at: Int) -> Bool {
  0 <= one < @beats.size
    and 0 <= at < @beats.size
    and @beats[one].stretch == @beats[at].stretch
    and @is_marked(one)
}

spec fn Track.is_marked(self, beat: Int) -> Bool {
  any marked in @mark_beats { marked is some(index) and index == beat }
}

// Whether this frame is in an uncertain stretch.
pub fn Track.is_lost_at(self, frame: Int) -> Bool {
  at = @stretches.partition_point(stretch => stretch.end <= frame)
  @stretches.get(at) is some(stretch) and not stretch.is_tracked
}

// The frame at which the stretches end.
pub fn Track.end(self) -> Int {
  if @stretches.last() is some(last) { last.end } else { 0 }
}

// This is so while a track is being built, until its uncertain tail is added.
spec fn Track.ends_on_beat(self) -> Bool {
  last = @beats.last() else return @stretches.is_empty()
  last.stretch == @stretches.size - 1 and last.position + 1 == @end()
}

// Returns whether the beat was added.
fn Track.offer(edit self, position: Size, confidence: Confidence, follows: Bool) -> Bool {
  proved require @ends_on_beat()
  claim @ends_on_beat() and @spacing == old @spacing
  claim if result { @end() == position + 1 } else { identical(self, old self) }

  if follows and @beats.last() is some(last) and @spacing.allows(position - last.position) {
    @stretches[last.stretch].end = position + 1
  } else if position > @end() or @stretches.is_empty() {
    @add_uncertain_until(position)
    @stretches.push(Stretch { start: position, end: position + 1, is_tracked: true })
  } else {
    return false
  }

  @beats.push(Beat { position, confidence, stretch: @stretches.size - 1 })
  true
}

fn Track.add_uncertain_until(edit self, end: Int) {
  proved require @ends_on_beat()

  start = @end()
  if start < end { @stretches.push(Stretch { start, end, is_tracked: false }) }
}
