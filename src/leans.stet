// The rule on a lean. The bass may go another way for up to four bars, and that doesn't move the
// beat. If it stays there for five, the band has stumbled, and the beat has really moved.
//
// Each stage that weighs the bass has its own question to ask here:
// - Does the bass put a whole run's beat on these steps? `favors_but_for_a_lean`
// - The same, where the steps may run on past a stumble? `favors_but_for_an_inner_lean`
// - Which of a chain's slips were the band's own? `between_stumbles`
// - Did some beats leave the grid for no more than a lean? `is_only_a_lean`

import ./bass { favors, strength }
import ./evidence { Evidence }
import ./meter { common_time_beats }
import ./offbeats
import ./onsets { Powers }
import ./signal { best_of, mean }
import ./spans { Span }

pub const lean_beats = 4 * common_time_beats
const stumble_beats = 5 * common_time_beats

// Whether the bass favors `steps`, or would but for one lean toward `others`.
pub fn favors_but_for_a_lean(powers: Powers, steps: [Size], others: [Size]) -> Bool {
  if favors(powers, steps, others) { return true }

  from = find_lean(powers, steps, others) else return false
  favors_the_rest(powers, steps, others, from)
}

// The same, but the lean needs a bar on each side. Nothing shows that the bass comes back from one
// at an end, so that may be a stumble.
pub fn favors_but_for_an_inner_lean(powers: Powers, steps: [Size], others: [Size]) -> Bool {
  if favors(powers, steps, others) { return true }

  from = find_lean(powers, steps, others) else return false
  beats_after = min(steps.size, others.size) - from - lean_beats
  min(from, beats_after) >= common_time_beats and favors_the_rest(powers, steps, others, from)
}

// Divides a tune at each slip that was the band's own. After one of those the bass stays on the
// other side for longer than a lean.
pub fn between_stumbles(
  evidence: Evidence,
  tune: Span,
  steady: [Size],
  slips: [Size],
) -> List<Span> {
  var stumbles = List<Size>(), was_in_step: Bool? = none
  for piece in tune.divided(slips) {
    steps = piece.within(steady)
    others = offbeats.halfway(evidence.contour, steps)
    is_in_step = outlasts_a_lean(evidence.powers, steps, others)
    if not is_in_step and not outlasts_a_lean(evidence.powers, others, steps) { continue }

    if was_in_step == not is_in_step { stumbles.push(piece.start) }
    was_in_step = is_in_step
  }

  tune.divided(stumbles)
}

// Whether the beats that strayed were only following a lean. `beside` is where they would have been
// on the grid, and `length` is how many of its beats it is from their first to their last.
pub fn is_only_a_lean(powers: Powers, strays: [Size], beside: [Size], length: F64) -> Bool {
  length < F64(stumble_beats - 1) or not outlasts_a_lean(powers, strays, beside)
}

// Whether the bass favors `steps` for longer than a lean, so that it does without their best bars.
fn outlasts_a_lean(powers: Powers, steps: [Size], others: [Size]) -> Bool {
  if min(steps.size, others.size) < stumble_beats { return false }

  from = strongest_bars(powers, steps, others)
  favors(powers, without_bars(steps, from), without_bars(others, from))
}

// The first beat of the strongest lean toward `others`. It has to be shorter than the rest, and
// it's no lean if the bass favors them over the whole.
fn find_lean(powers: Powers, steps: [Size], others: [Size]) -> Size? {
  claim if result is some(from) { from + lean_beats <= min(steps.size, others.size) }

  if min(steps.size, others.size) <= 2 * lean_beats or favors(powers, others, steps) { return none }

  from = strongest_bars(powers, others, steps)
  to = from + lean_beats
  if strength(powers, others[from..to]) >= strength(powers, steps[from..to]) { from } else { none }
}

// Whether the bass favors `steps` once the lean is left out, and no other bar goes against them.
fn favors_the_rest(powers: Powers, steps: [Size], others: [Size], from: Size) -> Bool {
  require from + lean_beats <= min(steps.size, others.size)

  (own, rivals) = (without_bars(steps, from), without_bars(others, from))
  for at in 0..=min(own.size, rivals.size) - common_time_beats {
    end = at + common_time_beats
    if favors(powers, rivals[at..end], own[at..end]) { return false }
  }

  favors(powers, own, rivals)
}

// The first beat of the four bars in which `steps` most outweigh `others`.
fn strongest_bars(powers: Powers, steps: [Size], others: [Size]) -> Size {
  require min(steps.size, others.size) >= lean_beats
  claim result + lean_beats <= min(steps.size, others.size)

  leads = List.filled_by(min(steps.size, others.size), at => {
    strength(powers, [steps[at]]) - strength(powers, [others[at]])
  })

  best_of(List.filled_by(leads.size - lean_beats + 1, from => mean(leads[from..from + lean_beats])))
}

fn without_bars(steps: [Size], from: Size) -> List<Size> {
  require from + lean_beats <= steps.size

  steps[..from] + steps[from + lean_beats..]
}
