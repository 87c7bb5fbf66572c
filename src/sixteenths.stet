// Finds where the band plays the three sixteenths between its beats, for a mark to choose from. The
// beats may themselves be on any sixteenth, so the swing may seem to go either way.
//
// offbeats.stet does the like for the bass, but only looks near each straight sixteenth, and passes
// over a soft stroke. A mark may put the beats on any of the three, so this search places them
// together and follows soft strokes too. It's slower, and only runs if there are marks.

import ./meter { swing_beats }
import ./signal { mean, window }

// A beat is divided into this many cells, which are about a step each at a marching tempo.
const cells = 144

type Cell = Int where 0 <= it <= cells

// How strong the onsets are at each cell, from one beat to the next.
type Rhythm = [F32; cells + 1]

// Returns the steps of the three sixteenths before each beat, and then of those after the last.
// They may be outside the recording. A lone beat has no gaps to go by, and takes `period`.
//
// `is_break` says whether the gap before a beat is part of a break. What's heard there isn't the
// band, so those gaps are passed over, and keep the swing that came before them.
pub fn around(
  contour: [F32],
  beats: [F64],
  period: F64,
  is_break: fn(Size) -> Bool,
) -> List<[Int; 3]> {
  require beats.size > 0
  claim result.size == beats.size + 1

  before = beats[0] - mean_gap(beats.first_items(end_beats), period)
  after = beats[beats.size - 1] + mean_gap(beats.last_items(end_beats), period)
  bounds = [before] + beats + [after]
  played = List<Size>.filled_by(beats.size + 1, at => at).filter(at => not is_break(at))
  rhythms = played.map(at => rhythm_between(contour, bounds[at], bounds[at + 1]))

  var found = List<[Int; 3]>(), was: Cell? = none, next = 0
  var early: Cell = cells / 4, half: Cell = cells / 2, late: Cell = 3 * cells / 4
  for at in 0..beats.size + 1 {
    if played.get(next) == at {
      nearby = rhythms[max(next - swing_beats, 0)..min(next + swing_beats + 1, rhythms.size)]
      rhythm = mean_rhythm(nearby)
      half = best_half(rhythm, was)
      was = half
      (early, late) = (best_split(rhythm, 0, half), best_split(rhythm, half, cells))
      next += 1
    }

    (from, to) = (bounds[at], bounds[at + 1])
    found.push([step_at(early, from, to), step_at(half, from, to), step_at(late, from, to)])
  }

  found
}

// The tempo beyond an end is taken from this many beats, since one gap alone is uneven.
const end_beats = 5

fn mean_gap(beats: [F64], period: F64) -> F64 {
  [first, .., last] = beats else return period
  (last - first) / F64(beats.size - 1)
}

fn step_at(cell: Cell, from: F64, to: F64) -> Int {
  (from + (to - from) * F64(cell) / F64(cells)).round().to_int_clamped(-(1 << 56), 1 << 56)
}

fn rhythm_between(contour: [F32], from: F64, to: F64) -> Rhythm {
  var rhythm = [F32(0); cells + 1]
  for cell in 0..=cells {
    step = step_at(cell, from, to)
    rhythm[cell] = mean(window(contour, step, step + 1))
  }

  rhythm
}

fn mean_rhythm(rhythms: [Rhythm]) -> Rhythm {
  var levels = [F32(0); cells + 1]
  for rhythm in rhythms {
    for cell in 0..=cells { levels[cell] += rhythm[cell] }
  }

  for edit level in levels { level /= F32(rhythms.size) }
  levels
}

// What it costs to divide a beat or an eighth as far off its middle as triplets do, where a drum
// stroke earns about 3. It's small, since the one may be a soft stroke among loud ones, but keeps
// to the middle when nothing is played.
const swing_cost: F32 = 0.2

// What it costs for the "and" to move that far from one beat to the next.
const change_cost: F32 = 0.6

// A lone stroke between two beats is more likely an "and" than a sixteenth.
const sixteenth_weight: F32 = 0.9

// Where the beat divides into eighths. It's judged along with the sixteenths that it leaves on each
// side, so that it doesn't take a loud one of those. A stroke near a third of the beat could be
// either, and a line of sixteenths mustn't hop on and off it. So this keeps near where it `was`,
// and may follow a stroke further out than it would begin.
fn best_half(rhythm: Rhythm, was: Cell?) -> Cell {
  margin = if was is none { swing_margin(cells) } else { cells / 4 }
  best_between(margin, cells - margin, half => {
    early = worth(rhythm, 0, best_split(rhythm, 0, half), half)
    late = worth(rhythm, half, best_split(rhythm, half, cells), cells)
    change = if was is some(before) { strain(half - before, cells) } else { 0.0 }
    worth(rhythm, 0, half, cells) + sixteenth_weight * (early + late) - change_cost * change
  })
}

fn best_split(rhythm: Rhythm, from: Cell, to: Cell) -> Cell {
  require from <= to

  margin = swing_margin(to - from)
  best_between(from + margin, to - margin, cell => worth(rhythm, from, cell, to))
}

// The shorter part of a beat or an eighth. That's a little past triplets, to have their whole peak.
fn swing_margin(length: Cell) -> Cell { length * 3 / 10 }

fn best_between(first: Cell, last: Cell, score: fn(Cell) -> F32) -> Cell {
  var best = first, most = score(first)
  for cell in first + 1..=last {
    next = score(cell)
    if next > most { (best, most) = (cell, next) }
  }

  best
}

// How well this cell would do to divide `from..to`.
fn worth(rhythm: Rhythm, from: Cell, cell: Cell, to: Cell) -> F32 {
  rhythm[cell] - swing_cost * strain(2 * cell - from - to, 2 * (to - from))
}

// This is 1 for a shift of a sixth of the length.
fn strain(shift: Int, length: Int) -> F32 { (6.0 * F32(shift) / F32(length)).powi(2) }
