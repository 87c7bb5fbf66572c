// Runs of beats, which the stages hand to each other before there's a track.

import ./confidence { Confidence }
import ./spans { Span }

// A run of beats in which the pulse is held.
pub data Run { steps: List<Size>, confidences: List<Confidence> }
  where steps.size == confidences.size and steps.size > 0

pub fn Run.span(self) -> Span { Span { start: @steps[0], end: @steps[@steps.size - 1] + 1 } }

// The runs that begin in this span. They have to be in order.
pub fn runs_in(span: Span, runs: [Run]) -> [Run] { span.among(runs, run => run.span().start) }

pub spec fn lies_below(steps: [Size], size: Int) -> Bool {
  every step in steps { step < size }
}

pub spec fn runs_lie_below(runs: [Run], size: Int) -> Bool {
  every run in runs { lies_below(run.steps, size) }
}
