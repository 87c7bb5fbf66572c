// Lets the marks say which sixteenth is the beat, in each stretch that they reach.

import ./confidence { Confidence }
import ./reach
import ./sound { Sound }
import ./track { Guess, Track }

// How many sixteenths after a beat that was found with no marks.
pub type Sixteenths = Int where 0 <= it <= 3

// Somewhere that a stretch could have a beat.
pub data Place { position: Size, confidence: Confidence, stretch: Size, sixteenths: Sixteenths }

// What the marks have made of a stretch so far. Its beats will be those of its places that are from
// `first` to `last`, and on the sixteenth that it's `settled` on.
data Verdict { first: Int, last: Int, settled: Sixteenths? = none }

// Returns the beats as the marks leave them, given the track that was found with no marks and the
// sixteenths of its stretches. A mark only counts if that's sure to leave a beat within its reach,
// so one that ends up unused has changed nothing.
pub fn guesses(track: Track, sound: Sound, between: [Place], marks: [Size]) -> List<Guess> {
  proved require every place in between { place.stretch < track.stretches.size }

  beats = track.beats.map(beat => {
    Place {
      position: beat.position,
      confidence: beat.confidence,
      stretch: beat.stretch,
      sixteenths: 0,
    }
  })

  sixteenths = between.sorted_by(place => place.position)
  (beat_frames, sixteenth_frames) = (positions(beats), positions(sixteenths))
  var verdicts =
    track.stretches.map(stretch => Verdict { first: stretch.start, last: stretch.end - 1 })
  for mark in marks {
    if reach.nearest(beat_frames, mark, track.rate) is some(at) {
      verdicts[beats[at].stretch].admit(beats[at])
    } else if reach.nearest(sixteenth_frames, mark, track.rate) is some(at) {
      place = sixteenths[at]
      if sound.is_audible_at(place.position) and has_room(verdicts, place) {
        verdicts[place.stretch].admit(place)
      }
    }
  }

  kept = (beats + sixteenths)
    .filter(place => verdicts[place.stretch].keeps(place))
    .sorted_by(place => place.position)
  List.filled_by(kept.size, at => Guess {
    position: kept[at].position,
    confidence: kept[at].confidence,
    follows: at > 0 and kept[at - 1].stretch == kept[at].stretch,
  })
}

fn positions(places: [Place]) -> List<Size> { places.map(place => place.position) }

// Whether a beat here would leave an uncertain stretch between its own and the tracked ones on each
// side. Those are two away, since the kinds take turns.
fn has_room(verdicts: [Verdict], place: Place) -> Bool {
  if verdicts.get(place.stretch - 2) is some(before) and place.position - 1 <= before.last {
    return false
  }

  not (verdicts.get(place.stretch + 2) is some(after) and after.first <= place.position + 1)
}

// The first mark settles the stretch. Nothing shows that the band plays beyond a stretch's ends, so
// it only gains a beat there if a mark says so.
fn Verdict.admit(edit self, place: Place) {
  if @settled is none { @settled = place.sixteenths }
  if @settled == place.sixteenths {
    (@first, @last) = (min(@first, place.position), max(@last, place.position))
  }
}

fn Verdict.keeps(self, place: Place) -> Bool {
  place.sixteenths == (@settled else 0) and @first <= place.position <= @last
}
