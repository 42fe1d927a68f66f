// The vector version, which picks the quicker of two ways to get the same result.

import ../bridging/fast_bridging { bridge }
import ./ball { Ball }
import ./cleaned { Cleaned }
import ./cleaning_model { is_marked_split, is_split }
import ./vector/scale { extremes }
import ./vector/staircase
import ./vector/sweep

pub fn clean(spectrum: [i32], ball: Ball) -> Cleaned {
  claim never panics
  claim terminates
  claim is_split(spectrum, ball, result)

  if spectrum.is_empty() { return Cleaned { baseline: [], peaks: [] } }

  (lowest, highest) = extremes(spectrum)
  span = u32(Int(highest) - lowest)
  if sweep.cost(ball, span) < staircase.cost(ball, span, spectrum.size) {
    sweep.clean(spectrum, ball, lowest, span)
  } else {
    staircase.clean(spectrum, ball, lowest, span)
  }
}

pub fn clean_marked(spectrum: [i32], ball: Ball, marks: [Int]) -> Cleaned {
  claim never panics
  claim terminates
  claim is_marked_split(spectrum, ball, marks, result)

  bridged = bridge(spectrum, marks)
  var split = clean(bridged.readings, ball)

  // The ball doesn't roll beneath a marked end, where the baseline is the nearest unmarked reading.
  (start, end) = (bridged.start, bridged.end())
  if start > 0 {
    split.baseline = List.filled(start, spectrum[start]) + split.baseline
    split.peaks = List.filled(start, u32(0)) + split.peaks
  }

  if end < spectrum.size {
    split.baseline.grow_to(spectrum.size, spectrum[end - 1])
    split.peaks.grow_to(spectrum.size, 0)
  }

  // Only a marked reading can differ from the bridged one, so only those need another look.
  spec smooth = split
  for i, at in marks {
    invariant every j in 0..spectrum.size {
      if marks[..i].has(j) {
        split.baseline[j] == min(smooth.baseline[j], spectrum[j])
          and split.baseline[j] + split.peaks[j] == spectrum[j]
      } else {
        split.baseline[j] == smooth.baseline[j] and split.peaks[j] == smooth.peaks[j]
      }
    }

    if not 0 <= at < spectrum.size { continue }

    // A dead pixel reads less than the ball reaches, and the baseline may never be above a reading.
    split.baseline[at] = min(split.baseline[at], spectrum[at])
    split.peaks[at] = u32(Int(spectrum[at]) - split.baseline[at])
  }

  split
}
