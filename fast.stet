// The vector version, which picks the quicker of two ways to get the same result.

import ./ball { Ball }
import ./cleaned { Cleaned }
import ./levels { extremes }
import ./model { is_split }
import ./staircase
import ./sweep

pub fn clean(spectrum: [i32], ball: Ball) -> Cleaned {
  claim never panics
  claim terminates
  claim is_split(spectrum, ball, result)

  if spectrum.is_empty() { return Cleaned { baseline: [], peaks: [] } }

  (lowest, highest) = extremes(spectrum)
  span = u32(Int(highest) - lowest)
  if sweep.cost(ball, span) < staircase.cost(ball, span, spectrum.size) {
    sweep.clean(spectrum, ball, lowest, span)
  } else {
    staircase.clean(spectrum, ball, lowest, span)
  }
}
