// Guards against a miscounted tempo. When a cymbal evens out the eighths or the sixteenths, or a
// line is syncopated, the onsets repeat about as well after three or six sixteenths as after four.
// The same happens to a band that's outside the tempo range, where the estimate can't follow it.
//
// Three stages act on that, in this order. Each has something to go on that the one before lacked.
// 1. `corrected_periods` changes the tempo before there are any beats, wherever another count's
//    bars repeat better. It alone can leave the tempo range, but it can't help where the bars
//    repeat alike.
// 2. `clarity` marks each beat down if its tempo fits less well than a rival does just there. The
//    first stage holds one count for bars on end, so this is what doubts the beats that it missed.
//    It can only take beats away.
// 3. `other_readings` offers the rivals that fit nearly as well, listen.stet finds the runs at
//    each, and `better_reading` lets the bass choose. That settles the ties, but only for a bass
//    that favors the beat, and only inside the range.

import ./bass
import ./evidence { Evidence }
import ./onsets { StepFrames }
import ./phase
import ./run { Run, runs_in, runs_lie_below }
import ./signal { best_of, ramp }
import ./spacing { Spacing }
import ./spans
import ./tempo {
  band_fit, block_center, block_steps, candidate_ratio, chance_fit, fit, is_same_tempo,
}

// How many of the band's sixteenths the estimate may have taken for a beat. It only comes to seven
// for a band that's well over the range, so that's corrected, but is no rival in the later stages.
table Miscount | sixteenths: F64 | is_rival: Bool {
  six          | 6.0             | true
  three        | 3.0             | true
  five         | 5.0             | true
  seven        | 7.0             | false
}

// The band's own period, if the one that was estimated is this miscount.
fn Miscount.true_period(self, period: F64) -> F64 { period * 4.0 / @sixteenths }

// ---- 1. Correcting the estimate ----

// Returns the steps between beats in each block, as tempo.stet estimates them, with the miscounts
// put right.
pub fn corrected_periods(contour: [F32], spacing: Spacing, step_frames: StepFrames) -> List<F64> {
  claim result.size == contour.size.ceil_div(block_steps)

  (shortest, longest) = tempo.period_range(spacing, step_frames)
  recounted(contour, tempo.periods(contour, spacing, step_frames), (shortest * longest).sqrt())
}

// Picks a count for each block of the path. A syncopated line may repeat better after six
// sixteenths than after four, but its bars only come round at the band's own tempo.
fn recounted(contour: [F32], path: [F64], middle: F64) -> List<F64> {
  claim result.size == path.size

  choices = List.filled_by(path.size, block => {
    counts(contour, block_center(contour, block), path[block], middle)
  })

  var totals = [F32(0); ways], origins = List.filled(path.size, [Way(0); ways])
  for block in 0..path.size {
    previous = copy totals
    for way, count in choices[block] {
      var arrivals = copy previous
      for from, before in choices[max(block - 1, 0)] {
        if not is_same_tempo(before.period, count.period) { arrivals[from] -= recount_cost }
      }

      origin = best_of(arrivals)
      origins[block][way] = origin
      totals[way] = arrivals[origin] - previous[best_of(previous)] + count.gain
    }
  }

  var chosen = List.filled(path.size, 0.0), at: Way = best_of(totals)
  for block in reverse 0..path.size {
    chosen[block] = choices[block][at].period
    at = origins[block][at]
  }

  chosen
}

// One way to count a block, and how much better its bars repeat than the path's own.
data Count { period: F64, gain: F32 }

// There's the path's own count, and then one for each miscount.
const ways = Miscount.all.size + 1

type Way = Int where 0 <= it < ways

// What it costs to change tempo by way of another count. Four bars of a figure in threes earn less
// than it takes to leave the band's tempo and come back.
const recount_cost: F32 = 3.0

// A count is judged by its bars if its beats fit this share as well as the path's own. It's low,
// since a figure in threes can hide the band's real beat. At 0.7, four such bars put the count out.
const recount_share: F32 = 0.4

// Where bars repeat about as well either way, the path's own count stands.
const tie_margin: F32 = 0.01

// A count whose beats hardly repeat loses so many times what it lacks, so that a real change of
// tempo soon pays for itself.
const misfit_weight: F32 = 3.0

// The ways to count the music around `center`. Each but the first is halved or doubled if that's
// nearer the `middle` of the range.
fn counts(contour: [F32], center: Size, period: F64, middle: F64) -> [Count; ways] {
  own = fit(contour, center, period)
  var found = [Count { period, gain: 0.0 }; ways]
  for at, miscount in Miscount.all {
    other = miscount.true_period(period)
    rival = fit(contour, center, other)
    gain = if rival > max(recount_share * own, band_fit) {
      bar_gain(contour, center, period, miscount) - tie_margin
    } else {
      misfit_weight * (rival - own)
    }

    found[at + 1] = Count { period: other * (middle / other).log2().round().exp2(), gain }
  }

  found
}

// The period is tried at five steps of this share to each side. That reaches past halfway to the
// next candidate, and at 100 a minute a step moves the end of two bars by 7 ms, well inside an
// onset.
const fine_step = 0.0015

// How much better the music repeats after half a bar, a bar and two bars, if this period is really
// that miscount. Over that distance a candidate can be a whole stroke out, so the period is first
// found more exactly.
fn bar_gain(contour: [F32], center: Size, period: F64, miscount: Miscount) -> F32 {
  half_bars = List.filled_by(11, at => 2.0 * period * (1.0 + fine_step * F64(at - 5)))
  fits = half_bars.map(half_bar => fit(contour, center, half_bar))
  exact = best_of(fits)
  fit(contour, center, miscount.true_period(half_bars[exact])) - fits[exact]
}

// ---- 2. Marking down the beats ----

// Returns how plainly the music around `center` has this period, from 0 to 1. That's set against
// chance, and against the tempos that it could be a miscount of.
pub fn clarity(contour: [F32], center: Size, period: F64) -> F32 {
  own = fit(contour, center, period)
  if own <= chance_fit { return 0.0 }

  var rival = own
  for miscount in Miscount.all {
    if miscount.is_rival {
      rival = max(rival, fit(contour, center, miscount.true_period(period)))
    }
  }

  ramp(own, chance_fit, band_fit) * ramp(own / rival, 0.8, 1.0)
}

// ---- 3. Letting the bass choose ----

// Returns each other set of periods that the recording could plausibly have.
pub fn other_readings(
  evidence: Evidence,
  spacing: Spacing,
  step_frames: StepFrames,
) -> List<List<F64>> {
  claim every reading in result { reading.size == evidence.periods.size }

  Miscount.all
    .filter(miscount => miscount.is_rival)
    .map(
      miscount => other_reading(evidence.contour, evidence.periods, miscount, spacing, step_frames)
    )
    .filter(reading => reading != evidence.periods)
}

// A rival is offered if it fits this share as well as the period that stands. That's higher than
// `recount_share`, since the bass is only to settle a near tie, and each reading costs another
// search for beats. The exact value isn't delicate, and the Stet tests also pass at 0.4 and 0.9.
const reading_share: F32 = 0.7

// Returns the periods as they would be if each were this miscount, wherever that's in the range and
// plausible.
fn other_reading(
  contour: [F32],
  periods: [F64],
  miscount: Miscount,
  spacing: Spacing,
  step_frames: StepFrames,
) -> List<F64> {
  require periods.size == contour.size.ceil_div(block_steps)
  claim result.size == periods.size

  (shortest, longest) = tempo.period_range(spacing, step_frames)
  List.filled_by(periods.size, block => {
    period = periods[block]
    other = miscount.true_period(period)
    if not shortest / candidate_ratio <= other <= longest * candidate_ratio { return period }

    center = block_center(contour, block)
    least = max(reading_share * fit(contour, center, period), band_fit)
    if fit(contour, center, other) > least { other } else { period }
  })
}

// Chooses between two readings of the tempo. The first stands, except where the bass favors the
// beats of the second and more of it falls on them.
pub fn better_reading(evidence: Evidence, first: [Run], second: [Run]) -> List<Run> {
  proved require runs_lie_below(first, evidence.contour.size)
    and runs_lie_below(second, evidence.contour.size)
  claim runs_lie_below(result, evidence.contour.size)

  var runs = List<Run>()
  for tune in spans.merged((first + second).map(run => run.span())) {
    (usual, rivals) = (runs_in(tune, first), runs_in(tune, second))
    is_better = bass_strength(evidence, rivals) > bass_strength(evidence, usual)
      and rivals.all(run => phase.on_bass(evidence, run.steps) is not none)
    runs.extend(if is_better { rivals } else { usual })
  }

  runs
}

fn bass_strength(evidence: Evidence, runs: [Run]) -> F32 {
  runs.sum(run => bass.strength(evidence.powers, run.steps))
}
