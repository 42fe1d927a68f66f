// The plain way to list lines, which asks of one wavelength at a time whether it's a line. It says
// what the right answer is, so keep it obvious, and share no steps with the code that is compared
// with it.

import ../bridging/bridged { Bridged }
import ./listing { Line, Listing }
import ./listing_model {
  are_lines, are_shifted, bend_limit, bends_of, can_shift, core_is_bounded, core_of,
  falls_on_the_way, has_dark_ends, has_short_stretches, is_line_at, is_listing, is_measured,
  is_median, is_nth_line, is_stretch, is_summit_at, is_taller, longest_stretch, parting_of,
  positions_are_apart, positions_before, raised_at, raised_of, signal_is_like_peaks, signal_of,
  unmarked_before,
}

pub fn list(bridged: Bridged, peaks: [u32], given_threshold: Int?, least_width: Int) -> Listing {
  proved require peaks.size == bridged.readings.size
  proved require has_dark_ends(peaks), has_short_stretches(peaks)
  claim never panics
  claim terminates
  claim is_listing(bridged, peaks, given_threshold, least_width, result)

  unmarked = unmarked_positions(bridged.is_marked)
  floor = median(unmarked.map(at => peaks[at]).map(peak => Int(peak)))
  above_floor = peaks.map(peak => if peak > floor { u32(peak - floor) } else { 0 })
  prove above_floor == signal_of(peaks, floor)
  signal = raised(bridged.readings, above_floor)
  proof signal_is_like_peaks(bridged.readings, peaks, floor)

  noise = median(bends(unmarked.map(at => bridged.readings[at])))
  threshold = given_threshold else (3 * noise + 3)

  var positions = List<Int>()
  for at in 0..signal.size {
    invariant positions == positions_before(signal, threshold, at)

    if has_line_at(signal, threshold, at) { positions.push(at) }
  }

  proof positions_are_apart(signal, threshold, signal.size)
  var lines = List<Line>()
  for i, position in positions {
    invariant lines.size == i
    invariant every j in 0..i {
      is_nth_line(signal, positions, j, lines[j]) and can_shift(lines[j])
    }

    from = if i == 0 { 0 } else { parting(signal, positions[i - 1], position) + 1 }
    to = if i == positions.size - 1 {
      signal.size - 1
    } else {
      parting(signal, position, positions[i + 1])
    }

    (first, last) = spread(signal, position, from, to)
    lines.push(measure(signal, position, first, last))
  }

  prove are_lines(signal, positions, lines)
  lines.retain(line => line.width >= least_width)

  // So far, positions have counted from the first unmarked reading.
  Listing { lines: shifted(lines, bridged.start), floor, noise, threshold }
}

fn unmarked_positions(is_marked: [Bool]) -> List<Int> {
  claim result == unmarked_before(is_marked, is_marked.size)

  var unmarked = List<Int>()
  for at in 0..is_marked.size {
    if not is_marked[at] { unmarked.push(at) }
  }

  unmarked
}

fn raised(readings: [i32], signal: [u32]) -> List<u32> {
  proved require signal.size == readings.size
  claim result == raised_of(readings, signal)

  highest = readings.max() else return []
  List.filled_by(signal.size, at => raised_level(readings, signal, highest, at))
}

// Looks each way for the ends of a flat top. It gives up where the signal is 0, so it never walks
// further than the ball is wide.
fn raised_level(readings: [i32], signal: [u32], highest: i32, at: Int) -> u32 {
  proved require signal.size == readings.size, 0 <= at < signal.size
  proved require readings.has(highest), every reading in readings { reading <= highest }
  claim result == raised_at(readings, signal, at)

  if readings[at] != highest or signal[at] == 0 { return signal[at] }

  var first = at, last = at
  while first > 0 and readings[first - 1] == highest {
    first -= 1
    if signal[first] == 0 { return signal[at] }
  }

  while last < signal.size - 1 and readings[last + 1] == highest {
    last += 1
    if signal[last] == 0 { return signal[at] }
  }

  if last - first + 1 < 3 { return signal[at] }
  signal[first..last + 1].max() else never
}

fn bends(spectrum: [i32]) -> List<Int> {
  claim result == bends_of(spectrum)
  claim every bend in result { 0 <= bend < bend_limit }

  var found = List<Int>()
  for at in 1..spectrum.size - 1 {
    found.push((Int(spectrum[at - 1]) - 2 * Int(spectrum[at]) + spectrum[at + 1]).abs())
  }

  found
}

fn median(values: [Int]) -> Int {
  claim is_median(values, result)
  claim result == 0 or values.has(result)

  if values.is_empty() { return 0 }
  in_order = values.sorted()
  in_order[(values.size - 1) / 2]
}

fn has_summit_at(signal: [u32], at: Int) -> Bool {
  proved require 0 <= at < signal.size
  claim result == is_summit_at(signal, at)

  var first = at, last = at
  while first > 0 and signal[first - 1] == signal[at] { first -= 1 }
  while last < signal.size - 1 and signal[last + 1] == signal[at] { last += 1 }

  prove every other in first..last + 1 { signal[other] == signal[at] }

  first > 0
    and last < signal.size - 1
    and signal[first - 1] < signal[at]
    and signal[last + 1] < signal[at]
    and at == (first + last) / 2
}

fn has_line_at(signal: [u32], threshold: Int, at: Int) -> Bool {
  proved require 0 <= at < signal.size
  claim result == is_line_at(signal, threshold, at)

  // A summit is above 0, and checking that first saves walking a dark run from each wavelength in
  // it.
  signal[at] >= max(threshold, 1)
    and has_summit_at(signal, at)
    and is_clear_on_left(signal, threshold, at)
    and is_clear_on_right(signal, threshold, at)
}

// Walks away from a summit, and returns false if it meets a taller one before the signal has fallen
// by the threshold. On this side, an equal summit counts as taller.
fn is_clear_on_left(signal: [u32], threshold: Int, position: Int) -> Bool {
  proved require is_summit_at(signal, position)
  claim result == every other in 0..position {
    if is_summit_at(signal, other) and is_taller(signal, other, position) {
      falls_on_the_way(signal, threshold, position, other)
    }
  }

  height = Int(signal[position])
  for at in reverse 0..position {
    if signal[at] >= height and has_summit_at(signal, at) { return false }
    if height - signal[at] >= threshold { return true }
  }

  true
}

fn is_clear_on_right(signal: [u32], threshold: Int, position: Int) -> Bool {
  proved require is_summit_at(signal, position)
  claim result == every other in position + 1..signal.size {
    if is_summit_at(signal, other) and is_taller(signal, other, position) {
      falls_on_the_way(signal, threshold, position, other)
    }
  }

  height = Int(signal[position])
  for at in position + 1..signal.size {
    if signal[at] > height and has_summit_at(signal, at) { return false }
    if height - signal[at] >= threshold { return true }
  }

  true
}

// Returns where the signal is lowest between two lines, or the leftmost of several such places.
fn parting(signal: [u32], left: Int, right: Int) -> Int {
  proved require 0 <= left, left + 1 < right <= signal.size
  claim result == parting_of(signal, left, right)

  var lowest = left + 1
  for at in left + 1..right {
    invariant every other in left + 1..at { signal[lowest] <= signal[other] }

    if signal[at] < signal[lowest] { lowest = at }
  }

  lowest
}

// Spreads each way from a position while the signal is above 0, within `from..=to`.
fn spread(signal: [u32], position: Int, from: Int, to: Int) -> (Int, Int) {
  proved require 0 <= from <= position <= to < signal.size, signal[position] > 0
  claim is_stretch(signal, position, from, to, result.0, result.1)

  var first = position, last = position
  while first > from and signal[first - 1] > 0 { first -= 1 }
  while last < to and signal[last + 1] > 0 { last += 1 }
  (first, last)
}

fn measure(signal: [u32], position: Int, first: Int, last: Int) -> Line {
  proved require 0 <= first <= position <= last < signal.size, signal[position] > 0
  proved require last - first < longest_stretch
  claim (result.position, result.first, result.last) == (position, first, last)
  claim is_measured(signal, result) and can_shift(result)

  height = Int(signal[position])
  var area = 0, width = 0, weight = i128(0), moment = i128(0)
  for at in first..last + 1 {
    invariant width == core_of(signal, height, first, at).width
    invariant weight == core_of(signal, height, first, at).weight
    invariant moment == core_of(signal, height, first, at).moment

    proof core_is_bounded(signal, height, first, at + 1)
    area += signal[at]
    if 2 * Int(signal[at]) >= height {
      width += 1
      weight += signal[at]
      moment += i128(at) * signal[at]
    }
  }

  proof core_is_bounded(signal, height, first, last + 1)
  center = (100 * moment).div_round(weight, :half_up) else never
  Line { position, height, first, last, area, width, center: Int(center) }
}

fn shifted(take lines: List<Line>, shift: Size) -> List<Line> {
  proved require every line in lines { can_shift(line) }
  claim are_shifted(old lines, result, shift)

  for edit line in lines {
    line = Line {
      ..line,
      position: line.position + shift,
      first: line.first + shift,
      last: line.last + shift,
      center: line.center + 100 * shift,
    }
  }

  lines
}
