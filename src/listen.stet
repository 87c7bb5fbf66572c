// Runs the stages of the analysis, from samples to a track.

import ./breaks { BreakLimit }
import ./chain
import ./detours
import ./evidence { Evidence }
import ./miscounts
import ./onsets { StepFrames }
import ./phase
import ./pulse
import ./run { Run, runs_lie_below }
import ./settle { Place }
import ./sixteenths
import ./slips
import ./sound { Sound }
import ./spacing { Spacing }
import ./spans { Span }
import ./tempo
import ./track { Guess, Track }

// A position in the recording, with room for a nudge past its end.
type Frame = Int where 0 <= it <= 1 << 57

// The track with no marks and no break carried, and the onsets and tempos that it was found from.
pub data Heard { track: Track, contour: List<F32>, periods: List<F64> }
  where periods.size == contour.size.ceil_div(tempo.block_steps)

// Returns the beats that were heard, carried through breaks, and then settled by the marks.
pub fn track_of(sound: Sound, spacing: Spacing, marks: [Size], limit: BreakLimit) -> Track {
  require spacing.shortest >= onsets.step_frames(sound.rate)
  claim result.is_of(sound, spacing)
  claim if marks.is_empty() {
    breaks.is_carried_from(hear(sound, spacing).track, result, sound, limit)
  }

  heard = hear(sound, spacing)
  found = if limit == 0 { heard.track } else { breaks.carry(heard.track, sound, limit) }
  if marks.is_empty() or heard.contour.is_empty() { return found }

  between = sixteenths_of(found, heard, sound.frames(), onsets.step_frames(sound.rate))
  Track.from_guesses(sound, spacing, settle.guesses(found, sound, between, marks))
}

// Finds the beats that seem to follow a real pulse.
pub fn hear(sound: Sound, spacing: Spacing) -> Heard {
  require spacing.shortest >= onsets.step_frames(sound.rate)
  claim result.track.is_of(sound, spacing)

  step_frames = onsets.step_frames(sound.rate)
  powers = onsets.powers(sound)
  contour = onsets.contour(onsets.strength(powers))
  periods = miscounts.corrected_periods(contour, spacing, step_frames)
  evidence = Evidence { powers, contour, periods }
  runs = best_runs(evidence, spacing, step_frames)
  guesses = in_range(runs, detours.find(evidence, runs), spacing, step_frames)
  track = Track.from_guesses(sound, spacing, guesses)
  Heard { track, contour, periods }
}

// Returns the parts of the runs that keep to the tempo range, and aren't `astray`.
fn in_range(runs: [Run], astray: [Span], spacing: Spacing, step_frames: StepFrames) -> List<Guess> {
  proved require runs_lie_below(runs, (1 << 56) / step_frames)

  var pieces = List<List<Guess>>()
  for run in runs {
    var previous: Frame? = none
    for beat, step in run.steps {
      if spans.cover(astray, step) {
        previous = none
        continue
      }

      position = nudged_frame(step, previous, spacing, step_frames)
      follows = previous is some(before) and spacing.allows(position - before)
      guess = Guess { position, confidence: run.confidences[beat], follows }
      if follows and edit pieces.last() is some(piece) {
        piece.push(guess)
      } else {
        pieces.push([guess])
      }

      previous = position
    }
  }

  // A band that's outside the range breaks its run every few beats, and those scraps are no pulse.
  pieces.filter(piece => piece.size >= pulse.shortest_run).flat_map(piece => piece)
}

// Returns the runs of each tune, at whichever reading of its tempo the bass prefers.
fn best_runs(evidence: Evidence, spacing: Spacing, step_frames: StepFrames) -> List<Run> {
  require spacing.shortest >= step_frames
  claim runs_lie_below(result, evidence.contour.size)

  var best = runs_at(evidence, spacing, step_frames)
  for periods in miscounts.other_readings(evidence, spacing, step_frames) {
    others = runs_at(Evidence { ..evidence, periods }, spacing, step_frames)
    best = miscounts.better_reading(evidence, best, others)
  }

  best
}

// Returns the runs in which the pulse is held at the evidence's tempos, in order. Each is moved by
// half a beat or a sixteenth if that's where its bass is.
fn runs_at(evidence: Evidence, spacing: Spacing, step_frames: StepFrames) -> List<Run> {
  require spacing.shortest >= step_frames
  claim runs_lie_below(result, evidence.contour.size)

  chains = chain.chains(evidence.contour, evidence.periods, spacing, step_frames)
  var found = List<Run>()
  for run in slips.rejoined(evidence, chains) {
    if phase.bass_elsewhere(evidence, run.steps) is some(beats) {
      found.append(pulse.runs(evidence, beats))
    } else {
      found.push(run)
    }
  }

  found
}

// Returns the sixteenths of each tracked stretch that are in the recording, placed as they would be
// if they were its beats.
fn sixteenths_of(found: Track, heard: Heard, frames: Size, step_frames: StepFrames) -> List<Place> {
  require heard.periods.size > 0
  claim every spot in result { spot.stretch < found.stretches.size }

  var places = List<Place>()
  for beats in found.beats.chunks_by(beat => beat.stretch) {
    // A beat may have been nudged past the last whole step.
    block = min(beats[0].position / step_frames / tempo.block_steps, heard.periods.size - 1)
    steps = beats.map(beat => F64(beat.position) / F64(step_frames))
    rows = sixteenths.around(heard.contour, steps, heard.periods[block], at => {
      0 < at < beats.size and heard.track.is_lost_at(beats[at].position - 1)
    })

    for column in 0..3 {
      var previous: Frame? = none
      for at, row in rows {
        // A recording may be trimmed to its first stroke, and a beat sits just ahead of that.
        if not -furthest_nudge_steps <= row[column] <= frames / step_frames { continue }

        position = nudged_frame(max(row[column], 0), previous, found.spacing, step_frames)
        if position >= frames { continue }

        beat = beats[max(at - 1, 0)]
        places.push(Place {
          position,
          confidence: beat.confidence,
          stretch: beat.stretch,
          sixteenths: column + 1,
        })

        previous = position
      }
    }
  }

  places
}

// 20 ms, which is about as far as a beat can move and still be heard on its stroke.
const furthest_nudge_steps = 4

// Returns the frame for a beat at this step. Steps are coarser than frames, so at the edge of the
// tempo range a beat may have to be nudged to keep its distance from the previous one. If that
// would take it off its stroke, it stays, and the pulse is lost there.
fn nudged_frame(step: Size, previous: Frame?, spacing: Spacing, step_frames: StepFrames) -> Frame {
  proved require step * step_frames <= 1 << 56

  heard = step * step_frames
  before = previous else return heard
  nudged = heard.clamp(before + spacing.shortest, before + spacing.longest)
  if (nudged - heard).abs() <= furthest_nudge_steps * step_frames { nudged } else { heard }
}
