// Estimates the tempo as it drifts, from the distances at which the onsets repeat.

import ./onsets { StepFrames, steps_per_second }
import ./signal { best_of, likeness, ramp }
import ./spacing { Spacing }

// There is one estimate for each half second, from the six seconds around it.
pub const block_steps = steps_per_second / 2
const reach = 3 * steps_per_second

// The tempos that are tried are about 1% apart.
const candidate_ratio = 1.01

// What it costs to move to the next candidate between two blocks, and to jump to any other, as
// when a dirge breaks into a fast number. One block of steady playing earns about 0.5.
const drift_cost: F32 = 0.03
const jump_cost: F32 = 1.0

// Returns the steps between beats in each block of the contour. They may be outside the tempo
// range, where the band is and the best tempo inside it was a miscount.
pub fn periods(contour: [F32], spacing: Spacing, step_frames: StepFrames) -> List<F64> {
  claim result.size == contour.size.ceil_div(block_steps)

  shortest = F64(spacing.shortest) / F64(step_frames)
  longest = F64(spacing.longest) / F64(step_frames)
  recounted(contour, best_path(contour, candidates(shortest, longest)), (shortest * longest).sqrt())
}

// The path through the candidate tempos that fits the most blocks while changing least.
fn best_path(contour: [F32], tried: [Candidate]) -> List<F64> {
  require tried.size > 0
  claim result.size == contour.size.ceil_div(block_steps)

  blocks = contour.size.ceil_div(block_steps)
  var totals = List.filled(tried.size, F32(0))
  var origins = List<List<Size>>()
  for block in 0..blocks {
    invariant totals.size == tried.size and origins.size == block
    invariant every row in origins {
      row.size == tried.size and every from in row { from < tried.size }
    }

    leader = best_of(totals)
    arrivals = List.filled_by(tried.size, at => best_arrival(totals, leader, at))
    center = block_center(contour, block)
    totals = List.filled_by(tried.size, at => {
      arrivals[at].total + tried[at].favor * fit(contour, center, tried[at].period)
    })

    origins.push(arrivals.map(arrival => arrival.from))
  }

  var path = List.filled(blocks, 0.0), at = best_of(totals)
  for block in reverse 0..blocks {
    invariant 0 <= at < tried.size

    path[block] = tried[at].period
    at = origins[block][at]
  }

  path
}

fn block_center(contour: [F32], block: Size) -> Size {
  min(block * block_steps + block_steps / 2, contour.size)
}

data Candidate { period: F64, favor: F32 }

// Music that fits one tempo also fits half of it and often double, so tempos near the middle of the
// range are favored.
fn candidates(shortest: F64, longest: F64) -> List<Candidate> {
  claim result.size > 0

  octaves = (longest / shortest).log2()
  intervals = (octaves / candidate_ratio.log2()).ceil().to_int_clamped(1, 1000)
  List.filled_by(intervals + 1, at => {
    above_shortest = octaves * F64(at) / F64(intervals)
    off_center = above_shortest - octaves / 2.0
    Candidate {
      period: shortest * above_shortest.exp2(),
      favor: F32((-0.5 * off_center * off_center).exp()),
    }
  })
}

data Arrival { from: Size, total: F32 }

// The best way to reach a candidate from the block before. Totals are counted from the leader's,
// so that they don't grow and lose precision over a long recording.
fn best_arrival(totals: [F32], leader: Size, at: Size) -> Arrival {
  require leader < totals.size, at < totals.size
  claim result.from < totals.size

  var best = Arrival { from: leader, total: -jump_cost }
  for from in max(at - 2, 0)..min(at + 3, totals.size) {
    total = totals[from] - totals[leader] - drift_cost * F32((at - from) * (at - from))
    if total > best.total { best = Arrival { from, total } }
  }

  best
}

// How well the music around `center` repeats after one beat, half a bar and a bar. A syncopated
// figure such as 3+3+2 repeats after three sixteenths too, but only the real beat fits the bar.
fn fit(contour: [F32], center: Size, period: F64) -> F32 {
  var total = F32(0)
  for beats in [1.0, 2.0, 4.0] {
    total += repetition(contour, center, (beats * period).round().to_int_clamped(0, contour.size))
  }

  total / 3.0
}

fn repetition(contour: [F32], center: Size, lag: Size) -> F32 {
  start = max(center - reach - lag / 2, 0)
  end = min(center + reach - lag / 2, contour.size - lag)
  if start >= end { return 0.0 }
  likeness(contour[start..end], contour[start + lag..end + lag])
}

// Random claps and shouts fit their best tempo about this well, and a band at least twice as well.
const chance_fit: F32 = 0.12

// Returns how plainly the music around `center` has this period, from 0 to 1. If the band's tempo
// is outside the range, the best that's inside it is often three, five or six of the band's
// sixteenths. Those repeat too, so the period is also set against the tempos that it could be
// mistaken for.
pub fn clarity(contour: [F32], center: Size, period: F64) -> F32 {
  own = fit(contour, center, period)
  if own <= chance_fit { return 0.0 }

  var rival = own
  for sixteenths in miscounts {
    rival = max(rival, fit(contour, center, period * 4.0 / sixteenths))
  }

  ramp(own, chance_fit, 2.0 * chance_fit) * ramp(own / rival, 0.8, 1.0)
}

// When a cymbal evens out the eighths or the sixteenths, the onsets repeat about as well after any
// number of them as after a beat. So the estimate may be this many sixteenths, and not four.
pub const miscounts = [6.0, 3.0, 5.0]

// One way to count a block, and how much better its bars repeat than the path's own.
data Count { period: F64, gain: F32 }

// How many of the band's sixteenths the path may have taken for a beat. It only comes to seven for
// a band that's well over the range.
const recounts = [6.0, 3.0, 5.0, 7.0]

// There's the path's own count, and then one for each of those.
const ways = recounts.size + 1

type Way = Int where 0 <= it < ways

// What it costs to change tempo by way of another count. Four bars of a figure in threes earn less
// than it takes to leave the band's tempo and come back.
const recount_cost: F32 = 3.0

// Returns the path with its miscounts put right. A syncopated line may repeat better after six
// sixteenths than after four, but its bars only come round at the band's own tempo.
fn recounted(contour: [F32], path: [F64], middle: F64) -> List<F64> {
  claim result.size == path.size

  choices = List.filled_by(path.size, block => {
    counts(contour, block_center(contour, block), path[block], middle)
  })

  var totals = [F32(0); ways], origins = List.filled(path.size, [Way(0); ways])
  for block in 0..path.size {
    previous = copy totals
    for way, count in choices[block] {
      var arrivals = copy previous
      for from, before in choices[max(block - 1, 0)] {
        if not is_same_tempo(before.period, count.period) { arrivals[from] -= recount_cost }
      }

      origin = best_of(arrivals)
      origins[block][way] = origin
      totals[way] = arrivals[origin] - previous[best_of(previous)] + count.gain
    }
  }

  var chosen = List.filled(path.size, 0.0), at: Way = best_of(totals)
  for block in reverse 0..path.size {
    chosen[block] = choices[block][at].period
    at = origins[block][at]
  }

  chosen
}

// Whether two periods differ by no more than a band drifts.
pub fn is_same_tempo(period: F64, other: F64) -> Bool { (period / other - 1.0).abs() < 0.05 }

// Where bars repeat about as well either way, the path's own count stands.
const tie_margin: F32 = 0.01

// A count whose beats hardly repeat loses so many times what it lacks, so that a real change of
// tempo soon pays for itself.
const misfit_weight: F32 = 3.0

// The ways to count the music around `center`. Each but the first is halved or doubled if that's
// nearer the `middle` of the range.
fn counts(contour: [F32], center: Size, period: F64, middle: F64) -> [Count; ways] {
  own = fit(contour, center, period)
  var found = [Count { period, gain: 0.0 }; ways]
  for at, sixteenths in recounts {
    other = period * 4.0 / sixteenths
    rival = fit(contour, center, other)
    gain = if rival > max(0.4 * own, 2.0 * chance_fit) {
      bar_gain(contour, center, period, sixteenths) - tie_margin
    } else {
      misfit_weight * (rival - own)
    }

    found[at + 1] = Count { period: other * (middle / other).log2().round().exp2(), gain }
  }

  found
}

// How much better the music repeats after half a bar, a bar and two bars, if this period is really
// so many sixteenths. Over that distance a candidate can be a whole stroke out, so the period is
// first found more exactly.
fn bar_gain(contour: [F32], center: Size, period: F64, sixteenths: F64) -> F32 {
  half_bars = List.filled_by(11, at => 2.0 * period * (1.0 + 0.0015 * F64(at - 5)))
  fits = half_bars.map(half_bar => fit(contour, center, half_bar))
  exact = best_of(fits)
  fit(contour, center, half_bars[exact] * 4.0 / sixteenths) - fits[exact]
}

// Returns the periods as they would be if each were really this many sixteenths, wherever that's in
// the range and plausible. It's for the bass to say which reading is right.
pub fn other_reading(
  contour: [F32],
  periods: [F64],
  sixteenths: F64,
  spacing: Spacing,
  step_frames: StepFrames,
) -> List<F64> {
  require periods.size == contour.size.ceil_div(block_steps)
  claim result.size == periods.size

  shortest = F64(spacing.shortest) / F64(step_frames) / candidate_ratio
  longest = F64(spacing.longest) / F64(step_frames) * candidate_ratio
  List.filled_by(periods.size, block => {
    period = periods[block]
    other = period * 4.0 / sixteenths
    if not shortest <= other <= longest { return period }

    center = block_center(contour, block)
    least = max(0.7 * fit(contour, center, period), 2.0 * chance_fit)
    if fit(contour, center, other) > least { other } else { period }
  })
}
