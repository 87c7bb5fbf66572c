// Estimates the tempo as it drifts, from the distances at which the onsets repeat.

import ./onsets { StepFrames, steps_per_second }
import ./signal { best_of, likeness }
import ./spacing { Spacing }

// There is one estimate for each half second, from the six seconds around it.
pub const block_steps = steps_per_second / 2
const reach = 3 * steps_per_second

// The tempos that are tried are about 1% apart.
pub const candidate_ratio = 1.01

// What it costs to move to the next candidate between two blocks, and to jump to any other, as
// when a dirge breaks into a fast number. One block of steady playing earns about 0.5.
const drift_cost: F32 = 0.03
const jump_cost: F32 = 1.0

// Returns the steps between beats in each block of the contour. They're inside the tempo range, and
// may be miscounted, which miscounts.stet deals with.
//
// Unless this is inline, its caller is small enough to be inlined into listen.hear. That one's
// frame then stays on the stack through the later stages, and the header asks C for 4 KB more.
pub inline fn periods(contour: [F32], spacing: Spacing, step_frames: StepFrames) -> List<F64> {
  claim result.size == contour.size.ceil_div(block_steps)

  (shortest, longest) = period_range(spacing, step_frames)
  best_path(contour, candidates(shortest, longest))
}

// The fewest and the most steps between beats.
pub fn period_range(spacing: Spacing, step_frames: StepFrames) -> (F64, F64) {
  (F64(spacing.shortest) / F64(step_frames), F64(spacing.longest) / F64(step_frames))
}

// The path through the candidate tempos that fits the most blocks while changing least.
fn best_path(contour: [F32], tried: [Candidate]) -> List<F64> {
  require tried.size > 0
  claim result.size == contour.size.ceil_div(block_steps)

  blocks = contour.size.ceil_div(block_steps)
  var totals = List.filled(tried.size, F32(0))
  var origins = List<List<Size>>()
  for block in 0..blocks {
    invariant totals.size == tried.size and origins.size == block
    invariant every row in origins {
      row.size == tried.size and every from in row { from < tried.size }
    }

    leader = best_of(totals)
    arrivals = List.filled_by(tried.size, at => best_arrival(totals, leader, at))
    center = block_center(contour, block)
    totals = List.filled_by(tried.size, at => {
      arrivals[at].total + tried[at].favor * fit(contour, center, tried[at].period)
    })

    origins.push(arrivals.map(arrival => arrival.from))
  }

  var path = List.filled(blocks, 0.0), at = best_of(totals)
  for block in reverse 0..blocks {
    invariant 0 <= at < tried.size

    path[block] = tried[at].period
    at = origins[block][at]
  }

  path
}

pub fn block_center(contour: [F32], block: Size) -> Size {
  min(block * block_steps + block_steps / 2, contour.size)
}

data Candidate { period: F64, favor: F32 }

// Music that fits one tempo also fits half of it and often double, so tempos near the middle of the
// range are favored.
fn candidates(shortest: F64, longest: F64) -> List<Candidate> {
  claim result.size > 0

  octaves = (longest / shortest).log2()
  intervals = (octaves / candidate_ratio.log2()).ceil().to_int_clamped(1, 1000)
  List.filled_by(intervals + 1, at => {
    above_shortest = octaves * F64(at) / F64(intervals)
    off_center = above_shortest - octaves / 2.0
    Candidate {
      period: shortest * above_shortest.exp2(),
      favor: F32((-0.5 * off_center * off_center).exp()),
    }
  })
}

data Arrival { from: Size, total: F32 }

// The best way to reach a candidate from the block before. Totals are counted from the leader's,
// so that they don't grow and lose precision over a long recording.
fn best_arrival(totals: [F32], leader: Size, at: Size) -> Arrival {
  require leader < totals.size, at < totals.size
  claim result.from < totals.size

  var best = Arrival { from: leader, total: -jump_cost }
  for from in max(at - 2, 0)..min(at + 3, totals.size) {
    total = totals[from] - totals[leader] - drift_cost * F32((at - from) * (at - from))
    if total > best.total { best = Arrival { from, total } }
  }

  best
}

// How well the music around `center` repeats after one beat, half a bar and a bar. A syncopated
// figure such as 3+3+2 repeats after three sixteenths too, but only the real beat fits the bar.
pub fn fit(contour: [F32], center: Size, period: F64) -> F32 {
  var total = F32(0)
  for beats in [1.0, 2.0, 4.0] {
    total += repetition(contour, center, (beats * period).round().to_int_clamped(0, contour.size))
  }

  total / 3.0
}

fn repetition(contour: [F32], center: Size, lag: Size) -> F32 {
  start = max(center - reach - lag / 2, 0)
  end = min(center + reach - lag / 2, contour.size - lag)
  if start >= end { return 0.0 }
  likeness(contour[start..end], contour[start + lag..end + lag])
}

// Random claps and shouts fit their best tempo about this well, and a band at least twice as well.
pub const chance_fit: F32 = 0.12
pub const band_fit: F32 = 2.0 * chance_fit

// Whether two periods differ by no more than a band drifts.
pub fn is_same_tempo(period: F64, other: F64) -> Bool { (period / other - 1.0).abs() < 0.05 }
