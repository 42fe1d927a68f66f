// What follows from the model alone.

part of listing_model

pub proof fn positions_are_apart(signal: [u32], threshold: Int, end: Int) {
  spec positions = positions_before(signal, threshold, end)

  decreases max(end, 0)

  claim are_apart(signal, positions)
  claim every i in 0..positions.size { positions[i] < end and is_summit_at(signal, positions[i]) }

  if end > 0 { positions_are_apart(signal, threshold, end - 1) }
}

pub proof fn signal_is_like_peaks(readings: [i32], peaks: [u32], floor: Int) {
  spec signal = raised_of(readings, signal_of(peaks, floor))

  require readings.size == peaks.size, floor >= 0, has_dark_ends(peaks), has_short_stretches(peaks)

  claim has_dark_ends(signal) and has_short_stretches(signal)
}

pub proof fn run_is_raised_as_one(readings: [i32], signal: [u32], first: Int, last: Int) {
  spec is_raised = first + 2 <= last and is_lit(signal, first, last)

  require signal.size == readings.size, 0 <= first <= last < readings.size
  require every reading in readings { reading <= readings[first] }
  require every at in first..last + 1 { readings[at] == readings[first] }
  require first == 0 or readings[first - 1] != readings[first]
  require last == readings.size - 1 or readings[last + 1] != readings[first]

  claim every at in first..last + 1 {
    raised_at(readings, signal, at)
      == if is_raised { highest_of(signal, first, last) } else { signal[at] }
  }
}

pub proof fn no_marks_close_up_nothing<T: Exact>(values: [T], is_marked: [Bool]) {
  require values.size == is_marked.size, not is_marked.has(true)
  claim identical(closed_up(values, is_marked), values)

  prove every end in 0..=values.size { unmarked_before(is_marked, end) == range_list(0, end) }
}

// Why measuring a line can't overflow, or divide by 0.
pub proof fn core_is_bounded(signal: [u32], height: Int, first: Int, end: Int) {
  spec core = core_of(signal, height, first, end)

  require 0 <= first <= end <= signal.size, end <= 1 << 56
  decreases end - first

  claim 0 <= core.weight <= (end - first) * u32.max_value()
  claim 0 <= core.moment <= (1 << 56) * core.weight and core.moment <= end * core.weight
  claim every at in first..end {
    if 2 * signal[at] >= height { core.weight >= signal[at] }
  }

  if end > first { core_is_bounded(signal, height, first, end - 1) }
}

// So moving a center along by where the signal starts can't overflow.
pub proof fn center_is_bounded(moment: Int, weight: Int, center: Int, end: Int) {
  require is_center(moment, weight, center), weight > 0, 0 <= moment <= end * weight
  claim 0 <= center <= 100 * end
}

proof fn only_one_median(values: [Int], a: Int, b: Int) {
  require is_median(values, a), is_median(values, b)
  claim a == b
}

proof fn only_one_line(signal: [u32], start: Int, positions: [Int], i: Int, a: Line, b: Line) {
  require is_nth_line(signal, start, positions, i, a), is_nth_line(signal, start, positions, i, b)
  claim a == b

  prove a.first == b.first and a.last == b.last
}

proof fn only_one_set_of_lines(signal: [u32], start: Int, positions: [Int], a: [Line], b: [Line]) {
  require are_lines(signal, start, positions, a), are_lines(signal, start, positions, b)
  claim a == b

  prove every i in 0..a.size { a[i] == b[i] } by {
    only_one_line(signal, start, positions, i, a[i], b[i])
  }
}

proof fn only_one_set_of_wide_lines(
  signal: [u32],
  start: Int,
  threshold: Int,
  least_width: Int,
  a: [Line],
  b: [Line],
) {
  spec positions = positions_before(signal, threshold, signal.size)

  require are_wide_lines(signal, start, threshold, least_width, a)
  require are_wide_lines(signal, start, threshold, least_width, b)

  claim a == b

  prove every all_a: List<Line> {
    every all_b: List<Line> {
      if are_lines(signal, start, positions, all_a) and are_lines(signal, start, positions, all_b) {
        identical(all_a, all_b)
      }
    }
  } by {
    only_one_set_of_lines(signal, start, positions, all_a, all_b)
  }
}

pub proof fn only_one_listing(
  bridged: Bridged,
  peaks: [u32],
  threshold: Int?,
  least_width: Int,
  a: Listing,
  b: Listing,
) {
  require is_listing(bridged, peaks, threshold, least_width, a)
  require is_listing(bridged, peaks, threshold, least_width, b)
  claim a == b

  only_one_median(closed_up(peaks, bridged.is_marked).map(peak => Int(peak)), a.floor, b.floor)
  only_one_median(bends_of(closed_up(bridged.readings, bridged.is_marked)), a.noise, b.noise)
  only_one_set_of_wide_lines(
    raised_of(bridged.readings, signal_of(peaks, a.floor)),
    bridged.start,
    a.threshold,
    least_width,
    a.lines,
    b.lines,
  )
}

spec fn are_in_order(lines: [Line]) -> Bool {
  every right in 0..lines.size {
    every left in 0..right { lines[left].last < lines[right].first }
  }
}

proof fn line_ends_before_later_one(
  signal: [u32],
  start: Int,
  positions: [Int],
  lines: [Line],
  left: Int,
  right: Int,
) {
  require are_lines(signal, start, positions, lines), 0 <= left < right < lines.size
  decreases right - left
  claim lines[left].last < lines[right].first

  if left + 1 < right {
    line_ends_before_later_one(signal, start, positions, lines, left, right - 1)
  }
}

pub proof fn lines_are_in_order(
  signal: [u32],
  start: Int,
  threshold: Int,
  least_width: Int,
  lines: [Line],
) {
  spec positions = positions_before(signal, threshold, signal.size)

  require are_wide_lines(signal, start, threshold, least_width, lines)

  claim are_in_order(lines) and every line in lines { is_measured(signal, start, line) }
  claim every line in lines { is_summit_at(signal, line.position - start) }

  positions_are_apart(signal, threshold, signal.size)
  prove every all: List<Line> {
    if are_lines(signal, start, positions, all) {
      are_in_order(all.filter(line => line.width >= least_width)) and every line in all {
        is_measured(signal, start, line) and is_summit_at(signal, line.position - start)
      }
    }
  } by {
    prove every right in 0..all.size {
      every left in 0..right { all[left].last < all[right].first }
    } by {
      line_ends_before_later_one(signal, start, positions, all, left, right)
    }
  }
}

pub proof fn no_peaks_make_no_lines(
  bridged: Bridged,
  peaks: [u32],
  threshold: Int?,
  least_width: Int,
  listing: Listing,
) {
  spec signal = raised_of(bridged.readings, signal_of(peaks, listing.floor))

  require is_listing(bridged, peaks, threshold, least_width, listing)
  require every at in 0..peaks.size { peaks[at] == 0 }

  claim listing.lines.size == 0

  prove every at in 0..signal.size { signal[at] == 0 }
}

// A flat top is level once it's raised, so it holds the middle of at most one summit.
pub proof fn flat_top_has_one_summit(
  readings: [i32],
  signal: [u32],
  first: Int,
  last: Int,
  a: Int,
  b: Int,
) {
  spec raised = raised_of(readings, signal)

  require signal.size == readings.size, is_flat_top(readings, signal, first, last)
  require first <= a <= b <= last, is_summit_at(raised, a), is_summit_at(raised, b)

  claim a == b

  run_is_raised_as_one(readings, signal, first, last)
}

pub proof fn wide_lines_are_some_of_all(
  bridged: Bridged,
  peaks: [u32],
  threshold: Int?,
  least_width: Int,
  all: Listing,
  wide: Listing,
) {
  spec signal = raised_of(bridged.readings, signal_of(peaks, all.floor))
  spec start = bridged.start
  spec positions = positions_before(signal, all.threshold, signal.size)

  require is_listing(bridged, peaks, threshold, 0, all)
  require is_listing(bridged, peaks, threshold, least_width, wide)

  claim wide.lines == all.lines.filter(line => line.width >= least_width)

  only_one_median(closed_up(peaks, bridged.is_marked).map(peak => Int(peak)), all.floor, wide.floor)
  only_one_median(bends_of(closed_up(bridged.readings, bridged.is_marked)), all.noise, wide.noise)
  prove every lines: List<Line> {
    if are_lines(signal, start, positions, lines) {
      identical(lines.filter(line => line.width >= 0), lines)
    }
  } by {
    filter_all(lines, line => line.width >= 0)
  }

  kept = all.lines.filter(line => line.width >= least_width)
  only_one_set_of_wide_lines(signal, start, all.threshold, least_width, wide.lines, kept)
}

// `moved` is the same line, `shift` wavelengths further right.
spec fn is_shifted(line: Line, moved: Line, shift: Int) -> Bool {
  (moved.height, moved.area, moved.width) == (line.height, line.area, line.width)
    and moved.position == line.position + shift
    and moved.first == line.first + shift
    and moved.last == line.last + shift
    and moved.center == line.center + 100 * shift
}

pub spec fn are_shifted(lines: [Line], moved: [Line], shift: Int) -> Bool {
  moved.size == lines.size and every i in 0..lines.size { is_shifted(lines[i], moved[i], shift) }
}

// Where the bridged spectrum starts changes nothing in its list but the positions.
pub proof fn start_only_shifts_listing(
  bridged: Bridged,
  moved: Bridged,
  peaks: [u32],
  threshold: Int?,
  least_width: Int,
  a: Listing,
  b: Listing,
) {
  require moved.readings == bridged.readings, moved.is_marked == bridged.is_marked
  require is_listing(bridged, peaks, threshold, least_width, a)
  require is_listing(moved, peaks, threshold, least_width, b)
  claim (b.floor, b.noise, b.threshold) == (a.floor, a.noise, a.threshold)
  claim are_shifted(a.lines, b.lines, moved.start - bridged.start)

  only_one_median(closed_up(peaks, bridged.is_marked).map(peak => Int(peak)), a.floor, b.floor)
  only_one_median(bends_of(closed_up(bridged.readings, bridged.is_marked)), a.noise, b.noise)
  signal = raised_of(bridged.readings, signal_of(peaks, a.floor))
  start_only_shifts_lines(
    signal, bridged.start, moved.start, a.threshold, least_width, a.lines, b.lines,
  )
}

proof fn start_only_shifts_lines(
  signal: [u32],
  from: Int,
  to: Int,
  threshold: Int,
  least_width: Int,
  a: [Line],
  b: [Line],
) {
  spec positions = positions_before(signal, threshold, signal.size)

  require are_wide_lines(signal, from, threshold, least_width, a)
  require are_wide_lines(signal, to, threshold, least_width, b)

  claim are_shifted(a, b, to - from)

  prove every all_a: List<Line> {
    every all_b: List<Line> {
      if are_lines(signal, from, positions, all_a) and are_lines(signal, to, positions, all_b) {
        are_shifted(
          all_a.filter(line => line.width >= least_width),
          all_b.filter(line => line.width >= least_width),
          to - from,
        )
      }
    }
  } by {
    prove every i in 0..all_a.size { is_shifted(all_a[i], all_b[i], to - from) } by {
      start_only_shifts_line(signal, from, to, positions, i, all_a[i], all_b[i])
    }

    wide_lines_stay_shifted(all_a, all_b, to - from, least_width)
  }
}

proof fn start_only_shifts_line(
  signal: [u32],
  from: Int,
  to: Int,
  positions: [Int],
  i: Int,
  a: Line,
  b: Line,
) {
  require is_nth_line(signal, from, positions, i, a), is_nth_line(signal, to, positions, i, b)
  claim is_shifted(a, b, to - from)
}

proof fn wide_lines_stay_shifted(a: [Line], b: [Line], shift: Int, least_width: Int) {
  require are_shifted(a, b, shift)
  decreases a.size
  claim are_shifted(
    a.filter(line => line.width >= least_width),
    b.filter(line => line.width >= least_width),
    shift,
  )

  if a.size > 0 {
    wide_lines_stay_shifted(a[..a.size - 1], b[..b.size - 1], shift, least_width)
  }
}
