// Settles which is the beat and which is the "and". The chain follows whatever is loudest, which
// may be a cymbal between the beats, so the bass has the last word over each whole run.

import ./evidence { Evidence }
import ./leans
import ./offbeats
import ./run { lies_below }

// Returns the steps between these that the bass puts the beat on, if it does. A bass may well lean
// on a sixteenth, so one only takes the beat if it's favored over all three of the others.
pub fn bass_elsewhere(evidence: Evidence, steps: [Size]) -> List<Size>? {
  claim if result is some(beats) { lies_below(beats, evidence.contour.size) }

  early = offbeats.sixteenths_after(evidence.contour, steps, 1)
  half = offbeats.halfway(evidence.contour, steps)
  late = offbeats.sixteenths_after(evidence.contour, steps, 3)
  if leads(evidence, early, [steps, half, late]) { return early }
  if leads(evidence, late, [steps, half, early]) { return late }
  if leans.favors_but_for_a_lean(evidence.powers, half, steps) { half } else { none }
}

fn leads(evidence: Evidence, steps: [Size], rivals: [[Size]]) -> Bool {
  rivals.all(others => leans.favors_but_for_a_lean(evidence.powers, steps, others))
}

// Returns these steps or those halfway between them, if the bass favors either.
pub fn on_bass(evidence: Evidence, steps: [Size]) -> List<Size>? {
  claim if lies_below(steps, evidence.contour.size) and result is some(beats) {
    lies_below(beats, evidence.contour.size)
  }

  others = offbeats.halfway(evidence.contour, steps)

  // The steps may run through a slip, and one in the first or last few bars may be a stumble.
  if leans.favors_but_for_an_inner_lean(evidence.powers, steps, others) { return copy steps }

  if leans.favors_but_for_an_inner_lean(evidence.powers, others, steps) { others } else { none }
}
