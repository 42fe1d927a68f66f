// Finds which summits are lines, in one pass.

// The signal has to climb by the threshold from its lowest since the last line, and then fall by
// the threshold from its highest since that. The first run at that height is the next line.
pub fn line_positions(signal: [u32], threshold: Int) -> List<Int> {
  // Every summit is at least 1 above each of its sides.
  swing = max(threshold, 1)

  var positions = List<Int>(), has_climbed = false, valley = 0, top_first = 0, top_last = 0
  for at, level in signal {
    if not has_climbed {
      if level < signal[valley] {
        valley = at
      } else if level - signal[valley] >= swing {
        (has_climbed, top_first, top_last) = (true, at, at)
      }
    } else if level > signal[top_first] {
      (top_first, top_last) = (at, at)
    } else if level == signal[top_first] and at == top_last + 1 {
      top_last = at
    } else if signal[top_first] - level >= swing {
      positions.push((top_first + top_last) / 2)
      (has_climbed, valley) = (false, at)
    }
  }

  positions
}
