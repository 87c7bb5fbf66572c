// Judges how sure each beat of a chain is, and where the chain has lost the pulse.

import ./confidence { Confidence }
import ./evidence { Evidence }
import ./meter { common_time_beats }
import ./miscounts
import ./onsets { Powers }
import ./run { Run, lies_below, runs_lie_below }
import ./signal { likeness, magnitude, mean, ramp, window }
import ./tempo

// Returns the parts of a chain in which the pulse is held, in order.
pub fn runs(evidence: Evidence, chain: [Size]) -> List<Run> {
  proved require lies_below(chain, evidence.contour.size)
  claim runs_lie_below(result, evidence.contour.size)

  if chain.size < shortest_run { return [] }

  sureness = confidences(evidence.powers, evidence.contour, evidence.periods, chain)
  held_ranges(sureness).map(range => Run {
    steps: copy chain[range.from..range.to],
    confidences: copy sureness[range.from..range.to],
  })
}

// Returns a confidence from 0 to 1 for each beat. A chain will find loud moments even in a crowd's
// noise, so loudness shows little. What shows a pulse is that the rhythm within a beat comes round
// again on other beats, and that the chain didn't have to lurch to reach it.
fn confidences(powers: Powers, contour: [F32], periods: [F64], chain: [Size]) -> List<Confidence> {
  require chain.size >= 2, periods.size == contour.size.ceil_div(tempo.block_steps)
  proved require every step in chain { step < contour.size }
  claim result.size == chain.size

  rhythms =
    List.filled_by(chain.size, beat => { rhythm(contour, chain[beat], gap_after(chain, beat)) })

  rests =
    List.filled_by(chain.size - 1, beat => is_rest(powers, contour, chain[beat], chain[beat + 1]))

  List.filled_by(chain.size, beat => {
    // A missed beat's rhythm may reach as far as the band's return, and seem like any other.
    if rests.get(beat - 1) == true or rests.get(beat) == true { return 0.0 }

    // The better side counts, so that the beats next to a pause aren't marked down for it.
    echo = max(recurrence(rhythms, beat, -1), recurrence(rhythms, beat, 1))
    clarity = miscounts.clarity(contour, chain[beat], periods[chain[beat] / tempo.block_steps])
    confidence.nearest(echo * clarity * steadiness(chain, beat))
  })
}

// A drum stroke is about 3 in the contour, so anything over this is plainly a stroke.
const plain_onset: F32 = 1.0

// The street's own wavering is less than this share of its level, and of the band's strokes.
const street_share: F32 = 0.5
const band_share: F32 = 0.15

// Whether there's only the street on two beats in a row, and between them. A soft stroke stands out
// from a quiet street, and one in a loud street is still near those in the bar on either side.
pub fn is_rest(powers: Powers, contour: [F32], beat: Size, next: Size) -> Bool {
  if window(contour, beat, next + 1).any(onset => onset > plain_onset) { return false }

  bar = common_time_beats * (next - beat)
  band = min(powers.loudest_rise(beat - bar, beat), powers.loudest_rise(next, next + bar))
  powers.loudest_rise(beat, next + 1)
    < min(street_share * powers.level(beat, next + 1), band_share * band)
}

// The last beat has no gap after it, and takes the one before.
fn gap_after(chain: [Size], beat: Size) -> Int {
  require beat < chain.size, chain.size >= 2

  from = min(beat, chain.size - 2)
  chain[from + 1] - chain[from]
}

// Both sixteenths and triplets fall on these.
const cells = 24

type Rhythm = [F32; cells]

// The contour over one beat, stretched to a fixed size. It begins an eighth of a beat early, so
// that it has all of the beat's own stroke and none of the next one's.
fn rhythm(contour: [F32], step: Size, gap: Int) -> Rhythm {
  proved require gap.abs() <= contour.size

  var levels = [F32(0); cells]
  for cell in 0..cells {
    from = step + (gap * (cell - cells / 8)).floor_div(cells)
    levels[cell] = mean(window(contour, from, from + gap.ceil_div(cells)))
  }

  average = mean(levels)
  for edit level in levels { level -= average }
  levels
}

// How like a beat is to those half a bar, a bar and two bars away, before it or after it.
fn recurrence(rhythms: [Rhythm], beat: Size, direction: Int) -> F32 {
  require beat < rhythms.size, -1 <= direction <= 1

  var usual = [F32(0); cells], count = F32(0)
  for distance in [2, 4, 8] {
    other = rhythms.get(beat + direction * distance) else continue
    for cell in 0..cells { usual[cell] += other[cell] }
    count += 1.0
  }

  if magnitude(usual) == 0.0 { return 0.0 }

  // A faint click, such as a recorder being switched on, can have a beat's shape without its
  // weight.
  weight = magnitude(rhythms[beat]) / (magnitude(usual) / count)
  likeness(rhythms[beat], usual) * ramp(weight, 0.1, 0.4)
}

// Players' gaps differ by a few percent from one to the next. Twice that is a slip.
const human_unevenness: F32 = 0.05

// 1 if the gaps on either side of a beat are about equal, falling to 0 as they differ.
fn steadiness(chain: [Size], beat: Size) -> F32 {
  require beat < chain.size, chain.size >= 2

  before = F32(gap_after(chain, max(beat - 1, 0)))
  after = F32(gap_after(chain, beat))
  unevenness = (after - before).abs() / max(before, after)
  ramp(unevenness, 2.0 * human_unevenness, human_unevenness)
}

// The beats `from..to` of a chain.
data BeatRange { from: Size, to: Size } where from <= to

// A beat that's surer than this counts toward a pulse, and one that's less sure counts against it.
const even_odds: F32 = 0.45

// How much may count against a pulse before it's lost. That's more than one missed beat, and less
// than two.
const patience: F32 = 0.8

// Random noise can keep time for a few beats, but seldom for two bars.
pub const shortest_run = 8

// Returns the ranges of beats in which the pulse is held, in order.
fn held_ranges(confidences: [F32]) -> List<BeatRange> {
  claim every range in result { range.from < range.to <= confidences.size }

  var ranges = List<BeatRange>(), from = 0
  while from < confidences.size {
    to = from + held_count(confidences[from..])
    range = trimmed(confidences, BeatRange { from, to })
    if range.to - range.from >= shortest_run { ranges.push(range) }
    from = to + 1
  }

  ranges
}

// How many beats from the first one make the strongest case for a pulse.
fn held_count(confidences: [F32]) -> Size {
  claim result <= confidences.size

  var total = F32(0), peak = F32(0), count = 0
  for beat, confidence in confidences {
    total += confidence - even_odds
    if total > peak { (peak, count) = (total, beat + 1) }
    if total <= max(peak - patience, 0.0) { break }
  }

  count
}

// Claps don't keep time for longer than this, so what's less sure beyond it is the band from afar.
const longest_trim = shortest_run

// Claps next to the music can half resemble it. So a run begins and ends with two beats that are
// nearly as sure as its average, if those are near enough to its ends.
fn trimmed(confidences: [F32], range: BeatRange) -> BeatRange {
  require range.to <= confidences.size
  claim result.to <= range.to

  // However sure the rest is, an end loses no more than two bars.
  claim result.from <= range.from + 8 and range.to - 8 <= result.to

  least = 0.85 * mean(confidences[range.from..range.to])
  var from = range.from, to = range.to
  while to - from >= 2 and from - range.from < longest_trim {
    if min(confidences[from], confidences[from + 1]) >= least { break }
    from += 1
  }

  while to - from >= 2 and range.to - to < longest_trim {
    if min(confidences[to - 2], confidences[to - 1]) >= least { break }
    to -= 1
  }

  BeatRange { from, to }
}
