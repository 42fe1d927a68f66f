// Why one pass finds the same lines as a search from each summit.

part of summits

// The signal has come down by the swing from this summit, and is at its lowest since then.
spec fn has_fallen_from(signal: [u32], swing: Int, summit: Int, valley: Int) -> Bool {
  0 <= summit < valley < signal.size
    and is_summit_at(signal, summit)
    and signal[summit] - signal[valley] >= swing
    and every at in summit..valley { signal[at] >= signal[valley] }
}

spec fn never_falls(signal: [u32], swing: Int, first: Int, end: Int) -> Bool {
  0 <= first <= end <= signal.size and every from in first..end {
    every to in from..end { signal[from] - signal[to] < swing }
  }
}

spec fn stays_in_valley(signal: [u32], swing: Int, valley: Int, end: Int) -> Bool {
  0 <= valley <= end <= signal.size
    and every at in valley..end { 0 <= signal[at] - signal[valley] < swing }
}

// `first..=last` is the first of the highest runs since the valley, and is the swing above it.
spec fn is_top(signal: [u32], swing: Int, valley: Int, first: Int, last: Int, end: Int) -> Bool {
  0 <= valley < first <= last < end <= signal.size
    and signal[first] - signal[valley] >= swing
    and (every at in valley..first { signal[at] < signal[first] })
    and (every at in first..last + 1 { signal[at] == signal[first] })
    and (every at in last..end { signal[at] <= signal[first] })
    and (last + 1 == end or signal[last + 1] < signal[first])
}

proof fn skip_to(signal: [u32], threshold: Int, first: Int, end: Int) {
  require 0 <= first <= end, every at in first..end { not is_line_at(signal, threshold, at) }
  decreases end - first
  claim positions_before(signal, threshold, end) == positions_before(signal, threshold, first)

  if end > first { skip_to(signal, threshold, first, end - 1) }
}

// A summit in a valley is too low, or else the last line is taller and there's no fall on the way.
proof fn valley_has_no_line(signal: [u32], threshold: Int, last_line: Int, valley: Int, end: Int) {
  spec swing = max(threshold, 1)

  require has_dark_ends(signal), stays_in_valley(signal, swing, valley, end)
  require valley == 0 or has_fallen_from(signal, swing, last_line, valley)

  claim positions_before(signal, threshold, end) == positions_before(signal, threshold, valley)
}

// The top is clear of taller summits on both sides, and no other summit since the valley is clear
// of the top.
proof fn top_is_the_only_line(
  signal: [u32],
  threshold: Int,
  valley: Int,
  first: Int,
  last: Int,
  end: Int,
) {
  spec swing = max(threshold, 1)
  spec top = (first + last) / 2

  require is_top(signal, swing, valley, first, last, end), never_falls(signal, swing, valley, end)
  require end < signal.size, signal[first] - signal[end] >= swing

  claim has_fallen_from(signal, swing, top, end)
  claim positions_before(signal, threshold, end)
    == positions_before(signal, threshold, valley) + [top]

  prove is_summit_at(signal, top)

  skip_to(signal, threshold, valley, top)
  skip_to(signal, threshold, top + 1, end)
}
