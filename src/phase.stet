// Settles which is the beat and which is the "and". The chain follows whatever is loudest, which
// may be a cymbal between the beats, so the bass has the last word over each whole run.

import ./bass
import ./onsets { Powers }
import ./pulse
import ./signal { best_of, mean, window }
import ./tempo

// What the earlier stages made of the recording.
pub data Hearing { powers: Powers, contour: List<F32>, periods: List<F64> }
  where periods.size == contour.size.ceil_div(tempo.block_steps)

// A run of beats in which the pulse is held.
pub data Held { steps: List<Size>, confidences: List<F32> }
  where steps.size == confidences.size and steps.size > 0

// Returns the runs in which the chains hold the pulse, in order. Each is moved by half a beat if
// that's where its bass is.
pub fn Hearing.runs(self, chains: [List<Size>]) -> List<Held> {
  chains.flat_map(chain => @held(chain)).flat_map(run => {
    others = halfway(@contour, run.steps)
    if bass.favors(@powers, others, run.steps) { @held(others) } else { [run] }
  })
}

fn Hearing.held(self, chain: [Size]) -> List<Held> {
  if chain.size < pulse.shortest_run { return [] }

  confidences = pulse.confidences(@contour, @periods, chain)
  pulse.held_runs(confidences).map(run => Held {
    steps: copy chain[run.from..run.to],
    confidences: copy confidences[run.from..run.to],
  })
}

// Returns the steps halfway between a chain's beats, and half a beat beyond each end.
fn halfway(contour: [F32], chain: [Size]) -> List<Size> {
  if chain.size < 2 { return [] }

  last = chain.size - 1
  middles = List.filled_by(chain.size + 1, at => {
    if at == 0 { return (3 * chain[0] - chain[1]) / 2 }
    if at > last {
      (3 * chain[last] - chain[last - 1]) / 2
    } else {
      (chain[at - 1] + chain[at]) / 2
    }
  })

  var steps = List<Size>()
  for at, middle in middles {
    beat = at.clamp(1, last)
    nearby = middles[max(at - swing_beats, 0)..min(at + swing_beats + 1, middles.size)]
    step = middle + swing(contour, nearby, chain[beat] - chain[beat - 1])
    if 0 <= step < contour.size { steps.push(step) }
  }

  steps
}

// A band's swing is judged from two bars on each side.
const swing_beats = 8

// What it costs to look an eighth of a beat from the middle, where a drum stroke earns about 3. It
// keeps to the middle when nothing is played there.
const swing_cost: F32 = 0.5

// How many steps after these middles the band plays, to within an eighth of a beat either way.
fn swing(contour: [F32], middles: [Int], gap: Int) -> Int {
  reach = max(gap / 8, 1)
  scores = List.filled_by(2 * reach + 1, at => {
    shift = at - reach
    heard = middles.sum(middle => mean(window(contour, middle + shift, middle + shift + 1)))
    heard / F32(middles.size) - swing_cost * (F32(shift) / F32(reach)).powi(2)
  })

  best_of(scores) - reach
}
