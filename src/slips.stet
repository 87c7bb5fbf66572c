// Mends the chain's slips. When a cymbal comes in or the bass leans the other way, one chain ends,
// and the next begins half a beat off, though the band has played straight on.

import ./evidence { Evidence }
import ./leans
import ./offbeats
import ./phase
import ./pulse
import ./run { Run, lies_below, runs_in, runs_lie_below }
import ./spans { Span }
import ./tempo

// Returns the runs in which the chains hold the pulse, in order. Where the pulse goes on through a
// slip, and the bass of the whole passage says where the beat is, its pieces are replaced by a run
// that keeps to that beat.
pub fn rejoined(evidence: Evidence, chains: [List<Size>]) -> List<Run> {
  proved require every chain in chains { lies_below(chain, evidence.contour.size) }
  claim runs_lie_below(result, evidence.contour.size)

  var pieces = List<Run>()
  for chain in chains {
    invariant runs_lie_below(pieces, evidence.contour.size)

    pieces.append(pulse.runs(evidence, chain))
  }

  steady = straightened(evidence, chains)
  slips = chains.filter_map(chain => chain.first())

  var runs = List<Run>()
  for tune in spans.merged((pieces + pulse.runs(evidence, steady)).map(run => run.span())) {
    invariant runs_lie_below(runs, evidence.contour.size)

    for passage in leans.between_stumbles(evidence, tune, steady, slips) {
      steps = passage.within(steady)
      if has_slip(steps, slips) and phase.on_bass(evidence, steps) is some(beats) {
        runs.append(pulse.runs(evidence, beats))
      } else {
        runs.extend(runs_in(passage, pieces))
      }
    }
  }

  runs
}

// A chain that begins within a beat or so of either end has only found where the music begins or
// ends.
fn has_slip(steps: [Size], slips: [Size]) -> Bool {
  [_, start, .., end, _] = steps else return false
  not (Span { start, end }).within(slips).is_empty()
}

// Returns one chain through the whole recording. Each of the chains is moved by half a beat if that
// puts it more nearly in step with the one before, and the gaps between them are filled.
fn straightened(evidence: Evidence, chains: [List<Size>]) -> List<Size> {
  proved require every chain in chains { lies_below(chain, evidence.contour.size) }
  claim lies_below(result, evidence.contour.size)

  var steady = List<Size>()
  for chain in chains {
    invariant lies_below(steady, evidence.contour.size)

    first = chain.first() else continue
    last = steady.last() else {
      steady.extend(chain)
      continue
    }

    period = evidence.periods[first / tempo.block_steps]
    distance = F64(first - last) / period
    is_in_step = (distance - distance.round()).abs() < 0.25
    moved = if is_in_step { copy chain } else { offbeats.halfway(evidence.contour, chain) }
    earliest = last + (period / 2.0).to_int_clamped(0, evidence.contour.size)
    from = moved.find_where(step => step > earliest) else continue
    gap = moved[from] - last
    beats = (F64(gap) / period).round().to_int_clamped(1, gap)
    for beat in 1..beats { steady.push(last + beat * (gap / beats)) }

    steady.extend(moved[from..])
  }

  steady
}
