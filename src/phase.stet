// Settles which is the beat and which is the "and". The chain follows whatever is loudest, which
// may be a cymbal between the beats, so the bass has the last word over each whole run.

import ./bass
import ./evidence { Evidence }
import ./leans
import ./offbeats
import ./pulse
import ./run { Run, lies_below, runs_in, runs_lie_below }
import ./spans { Span }
import ./tempo

// Returns the runs in which the chains hold the pulse, in order. Each is moved by half a beat or a
// sixteenth if that's where its bass is.
pub fn runs(evidence: Evidence, chains: [List<Size>]) -> List<Run> {
  proved require every chain in chains { lies_below(chain, evidence.contour.size) }
  claim runs_lie_below(result, evidence.contour.size)

  var found = List<Run>()
  for run in rejoined(evidence, chains) {
    if bass_elsewhere(evidence, run.steps) is some(beats) {
      found.append(pulse.runs(evidence, beats))
    } else {
      found.push(run)
    }
  }

  found
}

// Returns the steps between these that the bass puts the beat on, if it does. A bass may well lean
// on a sixteenth, so one only takes the beat if it's favored over all three of the others.
fn bass_elsewhere(evidence: Evidence, steps: [Size]) -> List<Size>? {
  claim if result is some(beats) { lies_below(beats, evidence.contour.size) }

  early = offbeats.sixteenths_after(evidence.contour, steps, 1)
  half = offbeats.halfway(evidence.contour, steps)
  late = offbeats.sixteenths_after(evidence.contour, steps, 3)
  if leads(evidence, early, [steps, half, late]) { return early }
  if leads(evidence, late, [steps, half, early]) { return late }
  if leans.favors_but_for_a_lean(evidence.powers, half, steps) { half } else { none }
}

fn leads(evidence: Evidence, steps: [Size], rivals: [[Size]]) -> Bool {
  rivals.all(others => leans.favors_but_for_a_lean(evidence.powers, steps, others))
}

// Chooses between two readings of the tempo. The first stands, except where the bass favors the
// beats of the second and more of it falls on them.
pub fn choose(evidence: Evidence, first: [Run], second: [Run]) -> List<Run> {
  proved require runs_lie_below(first, evidence.contour.size)
    and runs_lie_below(second, evidence.contour.size)
  claim runs_lie_below(result, evidence.contour.size)

  var runs = List<Run>()
  for tune in spans.merged((first + second).map(run => run.span())) {
    (usual, rivals) = (runs_in(tune, first), runs_in(tune, second))
    is_better = bass_on(evidence, rivals) > bass_on(evidence, usual)
      and rivals.all(run => on_bass(evidence, run.steps) is not none)
    runs.extend(if is_better { rivals } else { usual })
  }

  runs
}

fn bass_on(evidence: Evidence, runs: [Run]) -> F32 {
  runs.sum(run => bass.strength(evidence.powers, run.steps))
}

// When a cymbal comes in or the bass leans the other way, the chain slips: one ends, and the next
// begins half a beat off. Where the pulse goes on through a slip, and the bass of the whole passage
// says where the beat is, its pieces are replaced by a run that keeps to that beat.
fn rejoined(evidence: Evidence, chains: [List<Size>]) -> List<Run> {
  proved require every chain in chains { lies_below(chain, evidence.contour.size) }
  claim runs_lie_below(result, evidence.contour.size)

  var pieces = List<Run>()
  for chain in chains {
    invariant runs_lie_below(pieces, evidence.contour.size)

    pieces.append(pulse.runs(evidence, chain))
  }

  steady = straightened(evidence, chains)
  slips = chains.filter_map(chain => chain.first())

  var runs = List<Run>()
  for tune in spans.merged((pieces + pulse.runs(evidence, steady)).map(run => run.span())) {
    invariant runs_lie_below(runs, evidence.contour.size)

    for passage in leans.between_stumbles(evidence, tune, steady, slips) {
      steps = passage.within(steady)
      if has_slip(steps, slips) and on_bass(evidence, steps) is some(beats) {
        runs.append(pulse.runs(evidence, beats))
      } else {
        runs.extend(runs_in(passage, pieces))
      }
    }
  }

  runs
}

// A chain that begins within a beat or so of either end has only found where the music begins or
// ends.
fn has_slip(steps: [Size], slips: [Size]) -> Bool {
  [_, start, .., end, _] = steps else return false
  not (Span { start, end }).within(slips).is_empty()
}

// Returns these steps or those halfway between them, if the bass favors either.
fn on_bass(evidence: Evidence, steps: [Size]) -> List<Size>? {
  claim if lies_below(steps, evidence.contour.size) and result is some(beats) {
    lies_below(beats, evidence.contour.size)
  }

  others = offbeats.halfway(evidence.contour, steps)

  // The steps may run through a slip, and one in the first or last few bars may be a stumble.
  if leans.favors_but_for_an_inner_lean(evidence.powers, steps, others) { return copy steps }

  if leans.favors_but_for_an_inner_lean(evidence.powers, others, steps) { others } else { none }
}

// Returns one chain through the whole recording. Each of the chains is moved by half a beat if that
// puts it more nearly in step with the one before, and the gaps between them are filled.
fn straightened(evidence: Evidence, chains: [List<Size>]) -> List<Size> {
  proved require every chain in chains { lies_below(chain, evidence.contour.size) }
  claim lies_below(result, evidence.contour.size)

  var steady = List<Size>()
  for chain in chains {
    invariant lies_below(steady, evidence.contour.size)

    first = chain.first() else continue
    last = steady.last() else {
      steady.extend(chain)
      continue
    }

    period = evidence.periods[first / tempo.block_steps]
    distance = F64(first - last) / period
    is_in_step = (distance - distance.round()).abs() < 0.25
    moved = if is_in_step { copy chain } else { offbeats.halfway(evidence.contour, chain) }
    earliest = last + (period / 2.0).to_int_clamped(0, evidence.contour.size)
    from = moved.find_where(step => step > earliest) else continue
    gap = moved[from] - last
    beats = (F64(gap) / period).round().to_int_clamped(1, gap)
    for beat in 1..beats { steady.push(last + beat * (gap / beats)) }

    steady.extend(moved[from..])
  }

  steady
}
