// Finds where a few bars led the beats astray. A bass figure can pull the chain to another
// sixteenth or another tempo, and what shows it is that the beats then come back in step.

import ./evidence { Evidence }
import ./leans { lean_beats }
import ./pulse
import ./run { Run }
import ./spans { Span }
import ./tempo

// The chain may leave early and come back late, so a detour can take twice as long as its lean.
const longest_beats = 2 * lean_beats

// Returns the detours in order, each from just past the last good beat up to the next one.
pub fn find(evidence: Evidence, runs: [Run]) -> List<Span> {
  legs = runs.flat_map(run => legs_of(run.steps))
  steps = runs.flat_map(run => copy run.steps)
  var found = List<Span>()
  for at, before in legs {
    for after in legs[at + 1..] {
      if beats_between(before, after) > F64(longest_beats) { break }

      grid = grid_between(before, after) else continue
      taken = (Span { start: before.last, end: after.first + 1 }).within(steps)
      if goes_astray(evidence, taken, grid) {
        found.push(Span { start: grid.step(0.5), end: after.first })
        break
      }
    }
  }

  spans.merged(found)
}

// The steps of the first and last of some evenly spaced beats, and their gaps at those two ends.
data Leg { first: Size, last: Size, opening: F64, closing: F64 }

// A leg is made of overlapping groups of so many gaps, whose beats are this near to even.
const group_gaps = 8
const even_within = 0.05

fn legs_of(steps: [Size]) -> List<Leg> {
  var legs = List<Leg>(), was_even = false
  for from in 0..steps.size - group_gaps {
    group = steps[from..from + group_gaps + 1]
    grid = Grid { first: group[0], last: group[group_gaps], gaps: group_gaps }
    is_even = group.all(step => grid.miss(step) <= even_within)

    // A group's outer beats may have begun to slide.
    (first, last) = (group[1], group[group_gaps - 1])
    gap = F64(last - first) / F64(group_gaps - 2)
    if is_even and was_even and edit legs.last() is some(leg) {
      (leg.last, leg.closing) = (last, gap)
    } else if is_even {
      legs.push(Leg { first, last, opening: gap, closing: gap })
    }

    was_even = is_even
  }

  legs
}

// Even beats from one step to another.
data Grid { first: Size, last: Size, gaps: Size }

fn Grid.gap(self) -> F64 { F64(@last - @first) / F64(@gaps) }

fn Grid.step(self, beat: F64) -> Size { (F64(@first) + beat * @gap()).to_int_clamped(0, 1 << 56) }

// How many beats a step is after the first, and how far it is from the nearest.
fn Grid.beat_at(self, step: Size) -> F64 { F64(step - @first) / @gap() }
fn Grid.miss(self, step: Size) -> F64 { (@beat_at(step) - @beat_at(step).round()).abs() }

fn beats_between(before: Leg, after: Leg) -> F64 {
  2.0 * F64(after.first - before.last) / (before.closing + after.opening)
}

// Returns the beats that would join two legs, if they have the same tempo and are on the same
// sixteenth.
fn grid_between(before: Leg, after: Leg) -> Grid? {
  beats = beats_between(before, after)
  gaps = beats.round().to_int_clamped(1, longest_beats)
  if (beats - F64(gaps)).abs() > 0.125 or not tempo.is_same_tempo(before.closing, after.opening) {
    return none
  }

  Grid { first: before.last, last: after.first, gaps }
}

// A beat has strayed once it's most of a sixteenth from the grid.
const stray_beats = 0.1875

// Whether the beats that were `taken` leave the grid while the band plays on, and not for so long
// that the band has stumbled.
fn goes_astray(evidence: Evidence, taken: [Size], grid: Grid) -> Bool {
  [first, .., last] = taken.filter(step => grid.miss(step) > stray_beats) else return false
  if not lurches(taken, grid.gap()) { return false }

  for beat in 0..grid.gaps {
    (step, next) = (grid.step(F64(beat)), grid.step(F64(beat) + 1.0))
    if pulse.is_rest(evidence.powers, evidence.contour, step, next) { return false }
  }

  strays = (Span { start: first, end: last + 1 }).within(taken)
  beside = List.filled_by(strays.size, at => grid.step(grid.beat_at(first).round() + F64(at)))
  leans.is_only_a_lean(evidence.powers, strays, beside, grid.beat_at(last) - grid.beat_at(first))
}

// Whether some three gaps differ from the next three by a sixth of a beat. A tempo that rises and
// falls can also leave the grid, but more smoothly than that.
fn lurches(steps: [Size], gap: F64) -> Bool {
  for at in 6..steps.size {
    if F64(steps[at] - 2 * steps[at - 3] + steps[at - 6]).abs() > gap / 6.0 { return true }
  }

  false
}
