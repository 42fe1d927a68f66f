// What follows from the model alone.

part of listing_model

pub proof fn positions_are_apart(signal: [u32], threshold: Int, end: Int) {
  spec positions = positions_before(signal, threshold, end)

  decreases max(end, 0)

  claim are_apart(signal, positions)
  claim every i in 0..positions.size { positions[i] < end and is_summit_at(signal, positions[i]) }

  if end > 0 { positions_are_apart(signal, threshold, end - 1) }
}

pub proof fn signal_is_like_peaks(readings: [i32], peaks: [u32], floor: Int) {
  spec signal = raised_of(readings, signal_of(peaks, floor))

  require readings.size == peaks.size, floor >= 0, has_dark_ends(peaks), has_short_stretches(peaks)

  claim has_dark_ends(signal) and has_short_stretches(signal)
}

pub proof fn run_is_raised_as_one(readings: [i32], signal: [u32], first: Int, last: Int) {
  spec is_raised = first + 2 <= last and is_lit(signal, first, last)

  require signal.size == readings.size, 0 <= first <= last < readings.size
  require every reading in readings { reading <= readings[first] }
  require every at in first..last + 1 { readings[at] == readings[first] }
  require first == 0 or readings[first - 1] != readings[first]
  require last == readings.size - 1 or readings[last + 1] != readings[first]

  claim every at in first..last + 1 {
    raised_at(readings, signal, at)
      == if is_raised { highest_of(signal, first, last) } else { signal[at] }
  }
}

pub proof fn no_marks_close_up_nothing<T: Exact>(values: [T], is_marked: [Bool]) {
  require values.size == is_marked.size, not is_marked.has(true)
  claim identical(closed_up(values, is_marked), values)

  prove every end in 0..=values.size { unmarked_before(is_marked, end) == range_list(0, end) }
}

// A bend is at most twice the distance between two i32s, so the default threshold can't overflow.
pub const bend_limit = 1 << 33

// Why measuring a line can't overflow, or divide by 0. No list is longer than `Size.max_items()`,
// so that bounds every position.
pub proof fn core_is_bounded(signal: [u32], height: Int, first: Int, end: Int) {
  spec core = core_of(signal, height, first, end)

  require 0 <= first <= end <= signal.size, end <= Size.max_items()
  decreases end - first

  claim 0 <= core.weight <= (end - first) * u32.max_value()
  claim 0 <= core.moment <= Size.max_items() * core.weight
  claim every at in first..end {
    if 2 * signal[at] >= height { core.weight >= signal[at] }
  }

  if end > first { core_is_bounded(signal, height, first, end - 1) }
}

// Its positions are small enough that moving it along by any Size can't overflow.
pub spec fn can_shift(line: Line) -> Bool {
  0 <= line.first <= line.position <= line.last <= Size.max_items()
    and 0 <= line.center <= 100 * Size.max_items()
}

pub proof fn center_is_bounded(moment: Int, weight: Int, center: Int) {
  require is_center(moment, weight, center), weight > 0, 0 <= moment <= Size.max_items() * weight
  claim 0 <= center <= 100 * Size.max_items()
}

proof fn only_one_median(values: [Int], a: Int, b: Int) {
  require is_median(values, a), is_median(values, b)
  claim a == b
}

proof fn only_one_line(signal: [u32], positions: [Int], i: Int, a: Line, b: Line) {
  require is_nth_line(signal, positions, i, a), is_nth_line(signal, positions, i, b)
  claim a == b
}

proof fn only_one_set_of_lines(signal: [u32], positions: [Int], a: [Line], b: [Line]) {
  require are_lines(signal, positions, a), are_lines(signal, positions, b)
  claim a == b

  prove every i in 0..a.size { a[i] == b[i] } by { only_one_line(signal, positions, i, a[i], b[i]) }
}

pub proof fn only_one_listing(
  bridged: Bridged,
  peaks: [u32],
  threshold: Int?,
  least_width: Int,
  a: Listing,
  b: Listing,
) {
  require is_listing(bridged, peaks, threshold, least_width, a)
  require is_listing(bridged, peaks, threshold, least_width, b)
  claim a == b

  start_only_shifts_listing(bridged, bridged, peaks, threshold, least_width, a, b)
}

spec fn are_in_order(lines: [Line]) -> Bool {
  every right in 0..lines.size {
    every left in 0..right { lines[left].last < lines[right].first }
  }
}

proof fn line_ends_before_later_one(
  signal: [u32],
  positions: [Int],
  lines: [Line],
  left: Int,
  right: Int,
) {
  require are_lines(signal, positions, lines), 0 <= left < right < lines.size
  decreases right - left
  claim lines[left].last < lines[right].first

  if left + 1 < right {
    line_ends_before_later_one(signal, positions, lines, left, right - 1)
  }
}

// The lines are in order, and each is a summit that has the signal of its stretch for its area.
pub proof fn lines_are_in_order(
  signal: [u32],
  threshold: Int,
  least_width: Int,
  start: Int,
  lines: [Line],
) {
  spec positions = positions_before(signal, threshold, signal.size)

  require are_listed(signal, threshold, least_width, start, lines)

  claim are_in_order(lines) and every line in lines { is_on_summit(signal, start, line) }

  positions_are_apart(signal, threshold, signal.size)
  prove every all: List<Line> {
    if are_lines(signal, positions, all) {
      are_in_order(all.filter(line => line.width >= least_width))
        and every line in all.filter(line => line.width >= least_width) {
          is_on_summit(signal, 0, line)
        }
    }
  } by {
    prove every right in 0..all.size {
      every left in 0..right { all[left].last < all[right].first }
    } by {
      line_ends_before_later_one(signal, positions, all, left, right)
    }
  }
}

spec fn is_on_summit(signal: [u32], start: Int, line: Line) -> Bool {
  start <= line.first <= line.position <= line.last < start + signal.size
    and is_summit_at(signal, line.position - start)
    and line.area == signal[line.first - start..line.last - start + 1].sum()
}

pub proof fn no_peaks_make_no_lines(
  bridged: Bridged,
  peaks: [u32],
  threshold: Int?,
  least_width: Int,
  listing: Listing,
) {
  spec signal = raised_of(bridged.readings, signal_of(peaks, listing.floor))

  require is_listing(bridged, peaks, threshold, least_width, listing)
  require every at in 0..peaks.size { peaks[at] == 0 }

  claim listing.lines.size == 0

  prove every at in 0..signal.size { signal[at] == 0 }
}

// A flat top is level once it's raised, so it holds the middle of at most one summit.
pub proof fn flat_top_has_one_summit(readings: [i32], signal: [u32], first: Int, last: Int) {
  spec raised = raised_of(readings, signal)

  require signal.size == readings.size, is_flat_top(readings, signal, first, last)

  claim every a in first..last + 1 {
    every b in a + 1..last + 1 { not (is_summit_at(raised, a) and is_summit_at(raised, b)) }
  }

  run_is_raised_as_one(readings, signal, first, last)
}

pub proof fn wide_lines_are_some_of_all(
  bridged: Bridged,
  peaks: [u32],
  threshold: Int?,
  least_width: Int,
  all: Listing,
  wide: Listing,
) {
  spec signal = raised_of(bridged.readings, signal_of(peaks, all.floor))
  spec start = bridged.start
  spec positions = positions_before(signal, all.threshold, signal.size)

  require is_listing(bridged, peaks, threshold, 0, all)
  require is_listing(bridged, peaks, threshold, least_width, wide)

  claim wide.lines == all.lines.filter(line => line.width >= least_width)

  only_one_median(closed_up(peaks, bridged.is_marked).map(peak => Int(peak)), all.floor, wide.floor)
  only_one_median(bends_of(closed_up(bridged.readings, bridged.is_marked)), all.noise, wide.noise)
  prove every lines: List<Line> {
    if are_lines(signal, positions, lines) {
      identical(lines.filter(line => line.width >= 0), lines)
    }
  } by {
    filter_all(lines, line => line.width >= 0)
  }

  kept = all.lines.filter(line => line.width >= least_width)
  prove every lines: List<Line> {
    if are_shifted(lines, all.lines, start) {
      are_shifted(lines.filter(line => line.width >= least_width), kept, start)
    }
  } by {
    wide_lines_stay_shifted(lines, all.lines, start, least_width)
  }

  start_only_shifts_lines(signal, all.threshold, least_width, start, start, wide.lines, kept)
}

proof fn wide_lines_stay_shifted(a: [Line], b: [Line], shift: Int, least_width: Int) {
  require are_shifted(a, b, shift)
  decreases a.size
  claim are_shifted(
    a.filter(line => line.width >= least_width),
    b.filter(line => line.width >= least_width),
    shift,
  )

  if a.size > 0 {
    wide_lines_stay_shifted(a[..a.size - 1], b[..b.size - 1], shift, least_width)
  }
}

// Where the bridged spectrum starts changes nothing in its list but the positions.
pub proof fn start_only_shifts_listing(
  bridged: Bridged,
  moved: Bridged,
  peaks: [u32],
  threshold: Int?,
  least_width: Int,
  a: Listing,
  b: Listing,
) {
  require moved.readings == bridged.readings, moved.is_marked == bridged.is_marked
  require is_listing(bridged, peaks, threshold, least_width, a)
  require is_listing(moved, peaks, threshold, least_width, b)
  claim (b.floor, b.noise, b.threshold) == (a.floor, a.noise, a.threshold)
  claim are_shifted(a.lines, b.lines, moved.start - bridged.start)

  only_one_median(closed_up(peaks, bridged.is_marked).map(peak => Int(peak)), a.floor, b.floor)
  only_one_median(bends_of(closed_up(bridged.readings, bridged.is_marked)), a.noise, b.noise)
  signal = raised_of(bridged.readings, signal_of(peaks, a.floor))
  start_only_shifts_lines(
    signal, a.threshold, least_width, bridged.start, moved.start, a.lines, b.lines,
  )
}

proof fn start_only_shifts_lines(
  signal: [u32],
  threshold: Int,
  least_width: Int,
  from: Int,
  to: Int,
  a: [Line],
  b: [Line],
) {
  spec positions = positions_before(signal, threshold, signal.size)

  require are_listed(signal, threshold, least_width, from, a)
  require are_listed(signal, threshold, least_width, to, b)

  claim are_shifted(a, b, to - from)

  prove every all_a: List<Line> {
    every all_b: List<Line> {
      if are_lines(signal, positions, all_a) and are_lines(signal, positions, all_b) {
        identical(all_a, all_b)
      }
    }
  } by {
    only_one_set_of_lines(signal, positions, all_a, all_b)
  }
}
