// Finds the steps between a chain's beats at which the bass is weighed against those beats.
//
// sixteenths.stet also finds where a band swings, and neither can do the other's job. The bass is
// weighed over and over, and mustn't be credited with a neighbour's stroke. So this is a quick
// search for one offbeat at a time, which keeps firmly near to where it would be if played
// straight.

import ./meter { swing_beats }
import ./run { lies_below }
import ./signal { best_of, mean, window }

// Returns the steps halfway between a chain's beats, and half a beat beyond each end.
pub fn halfway(contour: [F32], chain: [Size]) -> List<Size> {
  claim lies_below(result, contour.size)

  if chain.size < 2 { return [] }

  middles = straight_steps(chain, 2)
  var steps = List<Size>()
  for at, middle in middles {
    beat = at.clamp(1, chain.size - 1)
    nearby = middles[max(at - swing_beats, 0)..min(at + swing_beats + 1, middles.size)]
    step = middle + swing(contour, nearby, chain[beat] - chain[beat - 1])
    if 0 <= step < contour.size { steps.push(step) }
  }

  steps
}

// Returns the steps that are so many sixteenths after a chain's beats. They all have the same
// swing, or they could gather a sixteenth's stroke from one beat and a swung "and" from the next.
pub fn sixteenths_after(contour: [F32], chain: [Size], sixteenths: Offbeat) -> List<Size> {
  claim lies_below(result, contour.size)

  [first, .., last] = chain else return []
  straight = straight_steps(chain, sixteenths)
  shift = swing(contour, straight, (last - first) / (chain.size - 1))
  var steps = List<Size>()
  for step in straight {
    if 0 <= step + shift < contour.size { steps.push(step + shift) }
  }

  steps
}

// How many sixteenths after a beat.
pub type Offbeat = Int where 1 <= it <= 3

// Where a band that plays straight is so many sixteenths after each beat, beginning with the one
// that would come before the chain's first.
fn straight_steps(chain: [Size], sixteenths: Offbeat) -> List<LooseStep> {
  require chain.size >= 2
  claim result.size == chain.size + 1

  last = chain.size - 1
  List<LooseStep>.filled_by(chain.size + 1, at => {
    before = if at == 0 { 2 * chain[0] - chain[1] } else { chain[at - 1] }
    after = if at > last { 2 * chain[last] - chain[last - 1] } else { chain[at] }
    ((4 - sixteenths) * before + sixteenths * after) / 4
  })
}

// A step that may lie a little outside the recording.
type LooseStep = Int where -(1 << 57) <= it <= 1 << 57

// What it costs to look a sixth of a beat from straight, where a drum stroke earns about 3. It
// stays straight when nothing is played there, and keeps off a swung sixteenth that's next to a
// beat.
const shift_cost: F32 = 0.9

// How many steps after the `straight` ones the band plays, to within a sixth of a beat either way.
// That reaches an "and" that swings in triplets, and stops short of a straight sixteenth.
fn swing(contour: [F32], straight: [LooseStep], gap: Int) -> Int {
  proved require gap <= 1 << 56
  claim result.abs() <= 1 << 56

  reach = max(gap / 6, 1)
  scores = List.filled_by(2 * reach + 1, at => {
    shift = at - reach
    heard = straight.sum(step => mean(window(contour, step + shift, step + shift + 1)))
    heard / F32(straight.size) - shift_cost * (F32(shift) / F32(reach)).powi(2)
  })

  best_of(scores) - reach
}
