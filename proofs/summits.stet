// Why one pass finds the same lines as a search from each summit.

part of summits

// The signal has come down by the swing from this summit, and is at its lowest since then.
spec fn has_fallen_from(signal: [u32], swing: Int, summit: Int, valley: Int) -> Bool {
  0 <= summit < valley < signal.size
    and is_summit_at(signal, summit)
    and signal[summit] - signal[valley] >= swing
    and every at in summit..valley { signal[at] >= signal[valley] }
}

spec fn never_falls(signal: [u32], swing: Int, first: Int, end: Int) -> Bool {
  0 <= first <= end <= signal.size and every from in first..end {
    every to in from..end { signal[from] - signal[to] < swing }
  }
}

spec fn stays_in_valley(signal: [u32], swing: Int, valley: Int, end: Int) -> Bool {
  0 <= valley <= end <= signal.size
    and every at in valley..end { 0 <= signal[at] - signal[valley] < swing }
}

// `first..=last` is the first of the highest runs since the valley, and is the swing above it.
spec fn is_top(signal: [u32], swing: Int, valley: Int, first: Int, last: Int, end: Int) -> Bool {
  0 <= valley < first <= last < end <= signal.size
    and signal[first] - signal[valley] >= swing
    and (every at in valley..first { signal[at] < signal[first] })
    and (every at in first..last + 1 { signal[at] == signal[first] })
    and (every at in last..end { signal[at] <= signal[first] })
    and (last + 1 == end or signal[last + 1] < signal[first])
}

proof fn skip_to(signal: [u32], threshold: Int, first: Int, end: Int) {
  require 0 <= first <= end, every at in first..end { not is_line_at(signal, threshold, at) }
  decreases end - first
  claim positions_before(signal, threshold, end) == positions_before(signal, threshold, first)

  if end > first { skip_to(signal, threshold, first, end - 1) }
}

// Even with a threshold below 1, the signal dips below a line on the way to any other summit.
proof fn line_falls_by_swing(signal: [u32], threshold: Int, position: Int, other: Int) {
  require is_line_at(signal, threshold, position), is_summit_at(signal, other)
  require 0 <= position < signal.size, is_taller(signal, other, position)
  claim falls_on_the_way(signal, max(threshold, 1), position, other)

  prove every first in 1..position + 1 {
    every last in position..signal.size - 1 {
      if is_summit(signal, first, last) and position == (first + last) / 2 {
        other < first or other > last
      }
    }
  }
}

// A summit in a valley is too low, or else the last line is taller and there's no fall on the way.
proof fn valley_has_no_line(signal: [u32], threshold: Int, last_line: Int, valley: Int, end: Int) {
  spec swing = max(threshold, 1)

  require has_dark_ends(signal), stays_in_valley(signal, swing, valley, end)
  require valley == 0 or has_fallen_from(signal, swing, last_line, valley)

  claim positions_before(signal, threshold, end) == positions_before(signal, threshold, valley)

  prove every at in valley..end { not is_line_at(signal, threshold, at) } by {
    if valley > 0 and is_line_at(signal, threshold, at) {
      line_falls_by_swing(signal, threshold, at, last_line)
    }
  }

  skip_to(signal, threshold, valley, end)
}

// The top is clear of taller summits on both sides, and no other summit since the valley is clear
// of the top.
proof fn top_is_the_only_line(
  signal: [u32],
  threshold: Int,
  valley: Int,
  first: Int,
  last: Int,
  end: Int,
) {
  spec swing = max(threshold, 1)
  spec top = (first + last) / 2

  require is_top(signal, swing, valley, first, last, end), never_falls(signal, swing, valley, end)
  require end < signal.size, signal[first] - signal[end] >= swing

  claim has_fallen_from(signal, swing, top, end)
  claim positions_before(signal, threshold, end)
    == positions_before(signal, threshold, valley) + [top]

  prove is_summit(signal, first, last)
  prove is_summit_at(signal, top)
  prove every at in first..last + 1 {
    if is_summit_at(signal, at) { at == top }
  }

  prove every other in 0..signal.size {
    if is_summit_at(signal, other) and is_taller(signal, other, top) {
      falls_on_the_way(signal, threshold, top, other)
    }
  } by {
    prove other < valley or other > end
  }

  prove is_line_at(signal, threshold, top)
  prove every at in valley..end { at == top or not is_line_at(signal, threshold, at) } by {
    if at != top and is_line_at(signal, threshold, at) {
      prove is_summit_at(signal, at)
      prove at < first or at > last
      line_falls_by_swing(signal, threshold, at, top)
    }
  }

  skip_to(signal, threshold, valley, top)
  skip_to(signal, threshold, top + 1, end)
}
