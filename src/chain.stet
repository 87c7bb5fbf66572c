// Picks the steadiest chain of beats through the onsets, by dynamic programming.

import ./onsets { StepFrames }
import ./spacing { Spacing }
import ./tempo { block_steps }

// A gap that's 5% off the estimated tempo costs 1, where a drum stroke earns about 3. So one loud
// note off the beat can't pull the chain over to it.
const stiffness = 400.0

// A gap is never more than this factor from the estimate.
const widest_stretch = 1.2

// A stroke halfway between two beats earns this share of one on the beat. Without it, a chain that
// counts a fast tune in half time would settle on the loudest syncopated note.
const halfway_weight = 0.3

// What it costs to give up on a chain and begin another, as when the band comes back in off the old
// beat.
const restart_cost = 12.0

// The best way to put a beat at a step: the beat before it, and the total up to here.
data Link { before: Size?, is_restart: Bool, total: F64 }

// Returns the chains in order, each as the steps of its beats. They run through silence and noise
// too, and may stray outside the tempo range, since a chain that was held inside it would slide off
// the strokes. It's for later stages to say where they follow a real pulse that's in the range.
pub fn chains(
  contour: [F32],
  periods: [F64],
  spacing: Spacing,
  step_frames: StepFrames,
) -> List<List<Size>> {
  require periods.size == contour.size.ceil_div(block_steps), spacing.shortest >= step_frames
  claim every chain in result {
    every step in chain { step < contour.size }
  }

  shortest = spacing.shortest / step_frames
  var links = List<Link>()
  var restart = Link { before: none, is_restart: true, total: 0.0 }
  for step in 0..contour.size {
    invariant links.size == step
    invariant if restart.before is some(before) { before < step }

    // A new chain can follow the best one that ended at least a beat ago.
    if step >= shortest {
      total = links[step - shortest].total - restart_cost
      if total > restart.total {
        restart = Link { before: step - shortest, is_restart: true, total }
      }
    }

    var best = restart
    period = periods[step / block_steps]
    nearest = (period / widest_stretch).to_int_clamped(1, step + 1)
    furthest = (period * widest_stretch).to_int_clamped(0, step)
    for gap in nearest..=furthest {
      strain = F64(gap) / period - 1.0
      halfway = halfway_weight * F64(contour[step - gap / 2])
      total = links[step - gap].total + halfway - stiffness * strain * strain
      if total > best.total { best = Link { before: step - gap, is_restart: false, total } }
    }

    links.push(Link { ..best, total: best.total + F64(contour[step]) })
  }

  walk_back(links)
}

spec fn all_point_back(links: [Link]) -> Bool {
  every step, link in links {
    if link.before is some(before) { before < step }
  }
}

fn walk_back(links: [Link]) -> List<List<Size>> {
  proved require all_point_back(links)
  claim every chain in result {
    every step in chain { step < links.size }
  }

  var found = List<List<Size>>(), chain = List<Size>()
  var next = links.find_max_by(link => link.total)
  while next is some(step) {
    decreases if next is some(at) { at + 1 } else { 0 }

    chain.push(step)
    if links[step].is_restart {
      chain.reverse()
      found.push(replace(edit chain, []))
    }

    next = links[step].before
  }

  found.reverse()
  found
}
