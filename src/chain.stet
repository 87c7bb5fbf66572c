// Picks the steadiest chain of beats through the onsets, by dynamic programming.

import ./onsets { StepFrames }
import ./spacing { Spacing }
import ./tempo { block_steps }

// A gap that's 5% off the estimated tempo costs 1, where a drum stroke earns about 3. So one loud
// note off the beat can't pull the chain over to it.
const stiffness = 400.0

// A gap is never more than this factor from the estimate.
const widest_stretch = 1.2

// A stroke halfway between two beats earns this share of one on the beat. Without it, a chain that
// counts a fast tune in half time would settle on the loudest syncopated note.
const halfway_weight = 0.3

// What it costs to give up on a chain and begin another, as when the band comes back in off the old
// beat.
const restart_cost = 12.0

// The best way to put a beat at a step: the beat before it, and the total up to here.
data Link { before: Size?, is_restart: Bool, total: F64 }

// Returns the chains in order, each as the steps of its beats. They run through silence and noise
// too, and it's for a later stage to say where they follow a real pulse.
pub fn chains(
  contour: [F32],
  periods: [F64],
  spacing: Spacing,
  step_frames: StepFrames,
) -> List<List<Size>> {
  require periods.size == contour.size.ceil_div(block_steps)

  // These are rounded outward, so that a tempo at the edge of the range can still be followed.
  shortest = spacing.shortest / step_frames
  longest = spacing.longest.ceil_div(step_frames)

  var links = List<Link>()
  var leader: Size? = none
  for step in 0..contour.size {
    if step >= shortest { leader = better(links, leader, step - shortest) }

    var best = Link { before: none, is_restart: true, total: 0.0 }
    if leader is some(before) and links[before].total > restart_cost {
      best = Link { before, is_restart: true, total: links[before].total - restart_cost }
    }

    period = periods[step / block_steps]
    nearest = max((period / widest_stretch).to_int_clamped(0, longest), shortest)
    furthest = min((period * widest_stretch).to_int_clamped(0, longest), step)
    for gap in nearest..=furthest {
      strain = F64(gap) / period - 1.0
      halfway = halfway_weight * F64(contour[step - gap / 2])
      total = links[step - gap].total + halfway - stiffness * strain * strain
      if total > best.total { best = Link { before: step - gap, is_restart: false, total } }
    }

    links.push(Link { ..best, total: best.total + F64(contour[step]) })
  }

  walk_back(links)
}

fn better(links: [Link], leader: Size?, step: Size) -> Size {
  if leader is some(at) and links[at].total >= links[step].total { at } else { step }
}

fn walk_back(links: [Link]) -> List<List<Size>> {
  var found = List<List<Size>>(), chain = List<Size>()
  var next = links.find_max_by(link => link.total)
  while next is some(step) {
    chain.push(step)
    if links[step].is_restart {
      chain.reverse()
      found.push(replace(edit chain, []))
    }

    next = links[step].before
  }

  found.reverse()
  found
}
