// The vector version, which picks the quicker of two ways to get the same result.

import ../bridging/fast_bridging { bridge }
import ./ball { Ball }
import ./cleaned { Cleaned }
import ./cleaning_model { is_cleaned, is_split }
import ./vector/scale { extremes }
import ./vector/staircase
import ./vector/sweep

pub fn clean(spectrum: [i32], ball: Ball, bad_pixels: [Int]) -> Cleaned {
  claim never panics
  claim terminates
  claim is_cleaned(spectrum, ball, bad_pixels, result)

  // With nothing to bridge, this only saves copying the spectrum.
  if bad_pixels.is_empty() { return roll_ball(spectrum, ball) }

  bridged = bridge(spectrum, bad_pixels)
  var split = roll_ball(bridged.readings, ball)

  // The ball doesn't roll beneath a marked end, where the baseline is the nearest unmarked reading.
  (start, end) = (bridged.start, bridged.end())
  if start > 0 {
    split.baseline = List.filled(start, spectrum[start]) + split.baseline
    split.peaks = List.filled(start, u32(0)) + split.peaks
  }

  if end < spectrum.size {
    split.baseline.grow_to(spectrum.size, spectrum[end - 1])
    split.peaks.grow_to(spectrum.size, 0)
  }

  // Only a marked reading can differ from the bridged one, so only those need another look.
  spec smooth = split
  for i, at in bad_pixels {
    invariant every j in 0..spectrum.size {
      if bad_pixels[..i].has(j) {
        split.baseline[j] == min(smooth.baseline[j], spectrum[j])
          and split.baseline[j] + split.peaks[j] == spectrum[j]
      } else {
        split.baseline[j] == smooth.baseline[j] and split.peaks[j] == smooth.peaks[j]
      }
    }

    if not 0 <= at < spectrum.size { continue }

    // A dead pixel reads less than the ball reaches, and the baseline may never be above a reading.
    split.baseline[at] = min(split.baseline[at], spectrum[at])
    split.peaks[at] = u32(Int(spectrum[at]) - split.baseline[at])
  }

  split
}

// Splits readings that have no bad pixels, or whose bad pixels have been bridged.
fn roll_ball(spectrum: [i32], ball: Ball) -> Cleaned {
  claim never panics
  claim terminates
  claim is_split(spectrum, ball, result)

  if spectrum.is_empty() { return Cleaned { baseline: [], peaks: [] } }

  (lowest, highest) = extremes(spectrum)
  span = u32(Int(highest) - lowest)
  if sweep.cost(ball, span) < staircase.cost(ball, span, spectrum.size) {
    sweep.clean(spectrum, ball, lowest, span)
  } else {
    staircase.clean(spectrum, ball, lowest, span)
  }
}
