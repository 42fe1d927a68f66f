// Lists the lines in a spectrum's peaks, in time that's in line with its size.

import ../bridging/bridged { Bridged }
import ./flat_tops { raise_flat_tops }
import ./listing { Line, Listing }
import ./listing_model {
  are_apart, are_lines, bends_of, border, center_is_bounded, closed_up, core_is_bounded, core_of,
  has_dark_ends, has_short_stretches, is_listing, is_lit, is_measured, is_median, is_nth_line,
  longest_stretch, no_marks_close_up_nothing, parting_of, positions_are_apart, signal_is_like_peaks,
  signal_of,
}
import ./median { median }
import ./summits { line_positions }

pub fn list(bridged: Bridged, peaks: [u32], given_threshold: Int?, least_width: Int) -> Listing {
  proved require peaks.size == bridged.readings.size
  proved require has_dark_ends(peaks), has_short_stretches(peaks)
  claim never panics
  claim terminates
  claim is_listing(bridged, peaks, given_threshold, least_width, result)

  // A bridge has no noise, so it would make the floor and the threshold too low.
  is_marked = bridged.is_marked
  (floor, noise) = if is_marked.has(true) {
    floor_and_noise(without_marked(bridged.readings, is_marked), without_marked(peaks, is_marked))
  } else {
    proof no_marks_close_up_nothing(bridged.readings, is_marked)
    proof no_marks_close_up_nothing(peaks, is_marked)
    floor_and_noise(bridged.readings, peaks)
  }

  var signal = peaks.map(peak => u32(max(peak - floor, 0)))
  prove signal == signal_of(peaks, floor)
  raise_flat_tops(edit signal, bridged.readings)
  proof signal_is_like_peaks(bridged.readings, peaks, floor)

  threshold = given_threshold else (3 * noise + 3)

  proof positions_are_apart(signal, threshold, signal.size)

  // Narrow lines are left out last, so that their neighbors still part from them.
  var lines = measure_all(signal, bridged.start, line_positions(signal, threshold))
  lines.retain(line => line.width >= least_width)
  Listing { lines, floor, noise, threshold }
}

fn floor_and_noise(readings: [i32], peaks: [u32]) -> (Int, Int) {
  claim is_median(peaks.map(peak => Int(peak)), result.0) and result.0 >= 0
  claim is_median(bends_of(readings), result.1) and 0 <= result.1 < 1 << 33

  (median(peaks.map(peak => Int(peak))), median(bends(readings)))
}

fn without_marked<T: Plain>(values: [T], is_marked: [Bool]) -> List<T> {
  proved require values.size == is_marked.size
  claim identical(result, closed_up(values, is_marked))

  var kept = List<T>()
  kept.reserve_exact(values.size)
  for at, value in values {
    if not is_marked[at] { kept.push(value) }
  }

  kept
}

fn bends(spectrum: [i32]) -> List<Int> {
  claim result == bends_of(spectrum)
  claim every bend in result { 0 <= bend < 1 << 33 }

  List.filled_by(max(spectrum.size - 2, 0), left => {
    (Int(spectrum[left]) - 2 * Int(spectrum[left + 1]) + spectrum[left + 2]).abs()
  })
}

// Each line looks no further than its neighbors, so no wavelength is read more than three times.
fn measure_all(signal: [u32], start: Size, positions: [Int]) -> List<Line> {
  proved require are_apart(signal, positions), has_dark_ends(signal), has_short_stretches(signal)
  proved require start + signal.size <= 1 << 56
  claim are_lines(signal, start, positions, result)

  var lines = List<Line>(), taken = 0
  for i, position in positions {
    // Each line so far is the model's.
    invariant every j in 0..i { is_nth_line(signal, start, positions, j, lines[j]) }
    invariant i == positions.size or ends_at(signal, border(signal, positions, i - 1), taken - 1)

    next = positions.get(i + 1) else signal.size
    first = stretch_start(signal, position, taken)
    last = stretch_end(signal, position, next)
    lines.push(measure(signal, start, position, first, last))
    taken = last + 1
  }

  lines
}

// The line on the left takes the wavelength where two part, unless its signal is 0.
spec fn ends_at(signal: [u32], parting: Int, last: Int) -> Bool {
  last == parting or (last == parting - 1 and 0 <= parting < signal.size and signal[parting] == 0)
}

// Earlier lines have taken all that they need of the first `taken` wavelengths.
fn stretch_start(signal: [u32], position: Int, taken: Int) -> Int {
  proved require 0 <= taken <= position < signal.size, signal[position] > 0
  claim taken <= result and is_lit(signal, result, position)
  claim result == taken or signal[result - 1] == 0

  var first = position
  while first > taken and signal[first - 1] > 0 { first -= 1 }
  first
}

// A stretch ends just before the signal is 0, or else where it's first lowest before the next line.
fn stretch_end(signal: [u32], position: Int, next: Int) -> Int {
  proved require 0 <= position, position + 1 < next <= signal.size, signal[position] > 0
  claim is_lit(signal, position, result)
  claim ends_at(signal, parting_of(signal, position, next), result)

  var lowest = position + 1
  for at in position + 1..next {
    invariant position < lowest < next and lowest <= at

    if signal[at] == 0 { return at - 1 }
    if signal[at] < signal[lowest] { lowest = at }
  }

  lowest
}

// `start` is where the signal begins in the whole spectrum.
fn measure(signal: [u32], start: Size, position: Int, first: Int, last: Int) -> Line {
  proved require 0 <= first <= position <= last < signal.size, signal[position] > 0
  proved require last - first < longest_stretch, start + signal.size <= 1 << 56
  claim (result.position, result.first, result.last)
    == (start + position, start + first, start + last)
  claim is_measured(signal, start, result)

  height = Int(signal[position])
  half = height.ceil_div(2)
  var area = 0, width = 0, weight = 0, moment = i128(0)
  for at in first..last + 1 {
    invariant width == core_of(signal, height, first, at).width
    invariant weight == core_of(signal, height, first, at).weight
    invariant moment == core_of(signal, height, first, at).moment

    proof core_is_bounded(signal, height, first, at + 1)
    area += signal[at]
    if signal[at] >= half {
      width += 1
      weight += signal[at]
      moment += i128(at) * signal[at]
    }
  }

  proof core_is_bounded(signal, height, first, last + 1)

  // Adding half of the divisor rounds to the nearest hundredth, with a half going up.
  center = Int((200 * moment + weight) / (2 * weight))
  proof center_is_bounded(moment, weight, center, last + 1)
  Line {
    position: start + position,
    height,
    first: start + first,
    last: start + last,
    area,
    width,
    center: 100 * start + center,
  }
}
