// What the stages that judge a chain of beats have to go on.

import ./onsets { Powers }
import ./tempo

// The power in each band and the onsets at each step, and the steps between beats in each block.
pub data Evidence { powers: read Powers, contour: [F32], periods: [F64] }
  where periods.size == contour.size.ceil_div(tempo.block_steps)
