// Settles which is the beat and which is the "and". The chain follows whatever is loudest, which
// may be a cymbal between the beats, so the bass has the last word over each whole run.

import ./bass
import ./evidence { Evidence }
import ./leans
import ./offbeats
import ./run { Run, lies_below, runs_in, runs_lie_below }
import ./spans

// Returns the steps between these that the bass puts the beat on, if it does. A bass may well lean
// on a sixteenth, so one only takes the beat if it's favored over all three of the others.
pub fn bass_elsewhere(evidence: Evidence, steps: [Size]) -> List<Size>? {
  claim if result is some(beats) { lies_below(beats, evidence.contour.size) }

  early = offbeats.sixteenths_after(evidence.contour, steps, 1)
  half = offbeats.halfway(evidence.contour, steps)
  late = offbeats.sixteenths_after(evidence.contour, steps, 3)
  if leads(evidence, early, [steps, half, late]) { return early }
  if leads(evidence, late, [steps, half, early]) { return late }
  if leans.favors_but_for_a_lean(evidence.powers, half, steps) { half } else { none }
}

fn leads(evidence: Evidence, steps: [Size], rivals: [[Size]]) -> Bool {
  rivals.all(others => leans.favors_but_for_a_lean(evidence.powers, steps, others))
}

// Chooses between two readings of the tempo. The first stands, except where the bass favors the
// beats of the second and more of it falls on them.
pub fn choose(evidence: Evidence, first: [Run], second: [Run]) -> List<Run> {
  proved require runs_lie_below(first, evidence.contour.size)
    and runs_lie_below(second, evidence.contour.size)
  claim runs_lie_below(result, evidence.contour.size)

  var runs = List<Run>()
  for tune in spans.merged((first + second).map(run => run.span())) {
    (usual, rivals) = (runs_in(tune, first), runs_in(tune, second))
    is_better = bass_on(evidence, rivals) > bass_on(evidence, usual)
      and rivals.all(run => on_bass(evidence, run.steps) is not none)
    runs.extend(if is_better { rivals } else { usual })
  }

  runs
}

fn bass_on(evidence: Evidence, runs: [Run]) -> F32 {
  runs.sum(run => bass.strength(evidence.powers, run.steps))
}

// Returns these steps or those halfway between them, if the bass favors either.
pub fn on_bass(evidence: Evidence, steps: [Size]) -> List<Size>? {
  claim if lies_below(steps, evidence.contour.size) and result is some(beats) {
    lies_below(beats, evidence.contour.size)
  }

  others = offbeats.halfway(evidence.contour, steps)

  // The steps may run through a slip, and one in the first or last few bars may be a stumble.
  if leans.favors_but_for_an_inner_lean(evidence.powers, steps, others) { return copy steps }

  if leans.favors_but_for_an_inner_lean(evidence.powers, others, steps) { others } else { none }
}
