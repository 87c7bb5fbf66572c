// Runs the stages of the analysis, from samples to guesses at the beats.

import ./chain
import ./onsets { StepFrames }
import ./phase { Hearing, Held }
import ./pulse
import ./sound { Sound }
import ./spacing { Spacing }
import ./tempo
import ./track { Guess }

// A position in the recording, with room for a nudge past its end.
type Frame = Int where 0 <= it <= 1 << 57

// Returns the beats that seem to follow a real pulse, in order.
pub fn guesses(sound: Sound, spacing: Spacing) -> List<Guess> {
  require spacing.shortest >= onsets.step_frames(sound.rate)

  step_frames = onsets.step_frames(sound.rate)
  var pieces = List<List<Guess>>()
  for run in runs(sound, spacing, step_frames) {
    var previous: Frame? = none
    for beat, step in run.steps {
      position = place(step, previous, spacing, step_frames)
      follows = previous is some(before) and spacing.allows(position - before)
      guess = Guess { position, confidence: run.confidences[beat], follows }
      if follows and edit pieces.last() is some(piece) {
        piece.push(guess)
      } else {
        pieces.push([guess])
      }

      previous = position
    }
  }

  // A band that's outside the range breaks its run every few beats, and those scraps are no pulse.
  pieces.filter(piece => piece.size >= pulse.shortest_run).flat_map(piece => piece)
}

fn runs(sound: Sound, spacing: Spacing, step_frames: StepFrames) -> List<Held> {
  require spacing.shortest >= step_frames
  claim phase.runs_lie_below(result, sound.frames() / onsets.step_frames(sound.rate))

  powers = onsets.powers(sound)
  contour = onsets.contour(onsets.strength(powers))
  periods = tempo.periods(contour, spacing, step_frames)
  hearing = Hearing { powers, contour, periods }
  var best = hearing.runs(chain.chains(contour, periods, spacing, step_frames))
  for sixteenths in tempo.miscounts {
    invariant phase.runs_lie_below(best, contour.size)

    other = tempo.other_reading(contour, periods, sixteenths, spacing, step_frames)
    if other == periods { continue }

    again = Hearing { powers, contour, periods: other }
    best = hearing.choose(best, again.runs(chain.chains(contour, other, spacing, step_frames)))
  }

  best
}

// 20 ms, which is about as far as a beat can move and still be heard on its stroke.
const furthest_nudge_steps = 4

// Returns the frame for a beat at this step. Steps are coarser than frames, so at the edge of the
// tempo range a beat may have to be nudged to keep its distance from the previous one. If that
// would take it off its stroke, it stays, and the pulse is lost there.
fn place(step: Size, previous: Frame?, spacing: Spacing, step_frames: StepFrames) -> Frame {
  proved require step * step_frames <= 1 << 56

  heard = step * step_frames
  before = previous else return heard
  nudged = heard.clamp(before + spacing.shortest, before + spacing.longest)
  if (nudged - heard).abs() <= furthest_nudge_steps * step_frames { nudged } else { heard }
}
