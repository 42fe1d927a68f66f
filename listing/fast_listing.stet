// Lists the lines in a spectrum's peaks, in time that's in line with its size.

import ../bridging/bridged { Bridged }
import ./flat_tops { raise_flat_tops }
import ./listing { Line, Listing }
import ./listing_model {
  are_listed, are_shifted, bend_limit, bends_of, border, can_shift, center_is_bounded, closed_up,
  core_is_bounded, core_of, has_dark_ends, has_short_stretches, is_listing, is_lit, is_measured,
  is_median, is_nth_line, is_shifted, longest_stretch, no_marks_close_up_nothing, parting_of,
  positions_are_apart, raised_of, signal_is_like_peaks, signal_of,
}
import ./median { median }
import ./summits { line_positions }

pub fn list(bridged: Bridged, peaks: [u32], given_threshold: Int?, least_width: Int) -> Listing {
  proved require peaks.size == bridged.readings.size
  proved require has_dark_ends(peaks), has_short_stretches(peaks)
  claim never panics
  claim terminates
  claim is_listing(bridged, peaks, given_threshold, least_width, result)

  (floor, noise) = unmarked_floor_and_noise(bridged, peaks)
  threshold = given_threshold else (3 * noise + 3)
  signal = raised_signal(bridged.readings, peaks, floor)
  lines = find_lines(signal, threshold, least_width, bridged.start)
  Listing { lines, floor, noise, threshold }
}

// A bridge has no noise, so it would make the floor and the threshold too low.
fn unmarked_floor_and_noise(bridged: Bridged, peaks: [u32]) -> (Int, Int) {
  proved require peaks.size == bridged.readings.size
  claim is_median(closed_up(peaks, bridged.is_marked).map(peak => Int(peak)), result.0)
  claim is_median(bends_of(closed_up(bridged.readings, bridged.is_marked)), result.1)
  claim result.0 >= 0 and 0 <= result.1 < bend_limit

  is_marked = bridged.is_marked
  if is_marked.has(true) {
    floor_and_noise(without_marked(bridged.readings, is_marked), without_marked(peaks, is_marked))
  } else {
    // With nothing to leave out, this only saves the copying.
    proof no_marks_close_up_nothing(bridged.readings, is_marked)
    proof no_marks_close_up_nothing(peaks, is_marked)
    floor_and_noise(bridged.readings, peaks)
  }
}

fn floor_and_noise(readings: [i32], peaks: [u32]) -> (Int, Int) {
  claim is_median(peaks.map(peak => Int(peak)), result.0) and result.0 >= 0
  claim is_median(bends_of(readings), result.1) and 0 <= result.1 < bend_limit

  (median(peaks.map(peak => Int(peak))), median(bends(readings)))
}

fn without_marked<T: Plain>(values: [T], is_marked: [Bool]) -> List<T> {
  proved require values.size == is_marked.size
  claim identical(result, closed_up(values, is_marked))

  var kept = List<T>()
  kept.reserve_exact(values.size)
  for at, value in values {
    if not is_marked[at] { kept.push(value) }
  }

  kept
}

fn bends(spectrum: [i32]) -> List<Int> {
  claim result == bends_of(spectrum)
  claim every bend in result { 0 <= bend < bend_limit }

  List.filled_by(max(spectrum.size - 2, 0), left => {
    (Int(spectrum[left]) - 2 * Int(spectrum[left + 1]) + spectrum[left + 2]).abs()
  })
}

fn raised_signal(readings: [i32], peaks: [u32], floor: Int) -> List<u32> {
  proved require peaks.size == readings.size, floor >= 0
  proved require has_dark_ends(peaks), has_short_stretches(peaks)
  claim result == raised_of(readings, signal_of(peaks, floor))
  claim has_dark_ends(result) and has_short_stretches(result)

  proof signal_is_like_peaks(readings, peaks, floor)
  var signal = peaks.map(peak => u32(max(peak - floor, 0)))
  raise_flat_tops(edit signal, readings)
  signal
}

// Each line looks no further than its neighbors, so no wavelength is read more than three times.
// Positions count from the signal's start, until a finished line is moved along by `start`.
fn find_lines(signal: [u32], threshold: Int, least_width: Int, start: Size) -> List<Line> {
  proved require has_dark_ends(signal), has_short_stretches(signal)
  claim are_listed(signal, threshold, least_width, start, result)

  proof positions_are_apart(signal, threshold, signal.size)
  positions = line_positions(signal, threshold)
  var lines = List<Line>(), taken = 0
  spec var all = lines
  for i, position in positions {
    // Each line so far is the model's, and the wide ones have been kept.
    invariant all.size == i and every j in 0..i { is_nth_line(signal, positions, j, all[j]) }
    invariant are_shifted(all.filter(line => line.width >= least_width), lines, start)
    invariant i == positions.size or ends_at(signal, border(signal, positions, i - 1), taken - 1)

    next = positions.get(i + 1) else signal.size
    first = stretch_start(signal, position, taken)
    last = stretch_end(signal, position, next)
    line = measure(signal, position, first, last)
    spec all = all + [line]

    // A narrow line still takes its stretch, so leaving it out changes no other.
    if line.width >= least_width { lines.push(shifted(line, start)) }
    taken = last + 1
  }

  lines
}

// The line on the left takes the wavelength where two part, unless its signal is 0.
spec fn ends_at(signal: [u32], parting: Int, last: Int) -> Bool {
  last == parting or (last == parting - 1 and 0 <= parting < signal.size and signal[parting] == 0)
}

// Earlier lines have taken all that they need of the first `taken` wavelengths.
fn stretch_start(signal: [u32], position: Int, taken: Int) -> Int {
  proved require 0 <= taken <= position < signal.size, signal[position] > 0
  claim taken <= result and is_lit(signal, result, position)
  claim result == taken or signal[result - 1] == 0

  var first = position
  while first > taken and signal[first - 1] > 0 { first -= 1 }
  first
}

// A stretch ends just before the signal is 0, or else where it's first lowest before the next line.
fn stretch_end(signal: [u32], position: Int, next: Int) -> Int {
  proved require 0 <= position, position + 1 < next <= signal.size, signal[position] > 0
  claim is_lit(signal, position, result)
  claim ends_at(signal, parting_of(signal, position, next), result)

  var lowest = position + 1
  for at in position + 1..next {
    invariant position < lowest < next and lowest <= at

    if signal[at] == 0 { return at - 1 }
    if signal[at] < signal[lowest] { lowest = at }
  }

  lowest
}

fn measure(signal: [u32], position: Int, first: Int, last: Int) -> Line {
  proved require is_lit(signal, first, position), is_lit(signal, position, last)
  proved require has_short_stretches(signal)
  claim (result.position, result.first, result.last) == (position, first, last)
  claim is_measured(signal, result) and can_shift(result)

  // The stretch is short, so its sums can't overflow.
  prove last - first < longest_stretch

  height = Int(signal[position])
  half = height.ceil_div(2)
  var area = 0, width = 0, weight = 0, moment = i128(0)
  for at in first..last + 1 {
    invariant width == core_of(signal, height, first, at).width
    invariant weight == core_of(signal, height, first, at).weight
    invariant moment == core_of(signal, height, first, at).moment

    proof core_is_bounded(signal, height, first, at + 1)
    area += signal[at]
    if signal[at] >= half {
      width += 1
      weight += signal[at]
      moment += i128(at) * signal[at]
    }
  }

  proof core_is_bounded(signal, height, first, last + 1)

  // Adding half of the divisor rounds to the nearest hundredth, with a half going up.
  center = Int((200 * moment + weight) / (2 * weight))
  proof center_is_bounded(moment, weight, center)
  Line { position, height, first, last, area, width, center }
}

inline fn shifted(line: Line, shift: Size) -> Line {
  proved require can_shift(line)
  claim is_shifted(line, result, shift)

  Line {
    ..line,
    position: line.position + shift,
    first: line.first + shift,
    last: line.last + shift,
    center: line.center + 100 * shift,
  }
}
