// Finds which summits are lines, in one pass.

import ./listing_model { has_dark_ends, is_line_at, is_summit_at, positions_before }

part proofs/summits

// The signal has to climb by the threshold from its lowest since the last line, and then fall by
// the threshold from its highest since that. The first run at that height is the next line.
pub fn line_positions(signal: [u32], threshold: Int) -> List<Int> {
  proved require has_dark_ends(signal)
  claim result == positions_before(signal, threshold, signal.size)

  // Every summit is at least 1 above each of its sides.
  swing = max(threshold, 1)

  var positions = List<Int>(), has_climbed = false, valley = 0, top_first = 0, top_last = 0
  spec var last_line = 0
  for at, level in signal {
    // Everything left of the valley is settled.
    invariant positions == positions_before(signal, threshold, valley)

    // The last line hides any summit that doesn't climb out of the valley.
    invariant valley == 0 or has_fallen_from(signal, swing, last_line, valley)

    // So far, no summit since the valley is clear of a taller one on its right.
    invariant never_falls(signal, swing, valley, at)
    invariant if not has_climbed { stays_in_valley(signal, swing, valley, at) }
    invariant if has_climbed { is_top(signal, swing, valley, top_first, top_last, at) }

    if not has_climbed {
      if level < signal[valley] {
        proof valley_has_no_line(signal, threshold, last_line, valley, at)
        valley = at
      } else if level - signal[valley] >= swing {
        (has_climbed, top_first, top_last) = (true, at, at)
      }
    } else if level > signal[top_first] {
      (top_first, top_last) = (at, at)
    } else if level == signal[top_first] and at == top_last + 1 {
      top_last = at
    } else if signal[top_first] - level >= swing {
      proof top_is_the_only_line(signal, threshold, valley, top_first, top_last, at)
      spec last_line = (top_first + top_last) / 2
      positions.push((top_first + top_last) / 2)
      (has_climbed, valley) = (false, at)
    }
  }

  // The signal ends at 0, so the last climb has been followed by a fall.
  prove not has_climbed

  // What's left is a valley.
  proof valley_has_no_line(signal, threshold, last_line, valley, signal.size)
  positions
}
