// What a list of lines is, in the owner's words. Both ways of listing are proved against this.
//
// Positions count from the signal's start, which is the first unmarked reading, until `are_listed`
// moves the finished lines to their places in the whole spectrum.

import ../bridging/bridged { Bridged }
import ./listing { Line, Listing }

part proofs/listing_model

// The lower of two middles: under half of the values are below it, and at least half aren't above.
pub spec fn is_median(values: [Int], median: Int) -> Bool {
  if values.size == 0 { return median == 0 }
  2 * values.count(value => value < median) < values.size
    and values.size <= 2 * values.count(value => value <= median)
}

pub spec fn signal_of(peaks: [u32], floor: Int) -> [u32] {
  require floor >= 0

  peaks.map(peak => u32(max(peak - floor, 0)))
}

// A whole run of three or more readings that equal the highest, with a signal all along it.
pub spec fn is_flat_top(readings: [i32], signal: [u32], first: Int, last: Int) -> Bool {
  0 <= first
    and first + 2 <= last < readings.size
    and (first, last) == (run_first(readings, first), run_last(readings, first))
    and (every reading in readings { reading <= readings[first] })
    and is_lit(signal, first, last)
}

// Where the run of equal readings around a position starts.
pub spec fn run_first(readings: [i32], at: Int) -> Int {
  require 0 <= at < readings.size
  decreases at
  claim 0 <= result <= at and (result == 0 or readings[result - 1] != readings[at])
  claim every other in result..at + 1 { readings[other] == readings[at] }

  if at > 0 and readings[at - 1] == readings[at] { run_first(readings, at - 1) } else { at }
}

pub spec fn run_last(readings: [i32], at: Int) -> Int {
  require 0 <= at < readings.size
  decreases readings.size - at
  claim at <= result < readings.size
  claim result == readings.size - 1 or readings[result + 1] != readings[at]
  claim every other in at..result + 1 { readings[other] == readings[at] }

  is_last = at == readings.size - 1 or readings[at + 1] != readings[at]
  if is_last { at } else { run_last(readings, at + 1) }
}

pub spec fn highest_of(signal: [u32], first: Int, last: Int) -> u32 {
  require 0 <= first <= last < signal.size
  decreases last - first
  claim every at in first..last + 1 { signal[at] <= result }
  claim any at in first..last + 1 { signal[at] == result }

  if first == last { signal[last] } else { max(highest_of(signal, first, last - 1), signal[last]) }
}

// The signal along each flat top is raised to its highest there.
pub spec fn raised_at(readings: [i32], signal: [u32], at: Int) -> u32 {
  require 0 <= at < signal.size, signal.size == readings.size

  (first, last) = (run_first(readings, at), run_last(readings, at))
  if is_flat_top(readings, signal, first, last) {
    highest_of(signal, first, last)
  } else {
    signal[at]
  }
}

pub spec fn raised_of(readings: [i32], signal: [u32]) -> [u32] {
  require signal.size == readings.size

  range_list(0, signal.size).map(at => raised_at(readings, signal, at))
}

// The unmarked positions that are left of `end`, in order.
pub spec fn unmarked_before(is_marked: [Bool], end: Int) -> [Int] {
  require 0 <= end <= is_marked.size
  decreases end
  claim result.size <= end and every at in result { 0 <= at < end and not is_marked[at] }

  if end == 0 { return [] }
  earlier = unmarked_before(is_marked, end - 1)
  if is_marked[end - 1] { earlier } else { earlier + [end - 1] }
}

// The unmarked values, in order, as if the marked ones weren't there.
pub spec fn closed_up<T: Exact>(values: [T], is_marked: [Bool]) -> [T] {
  require values.size == is_marked.size

  unmarked_before(is_marked, values.size).map(at => values[at])
}

// The noise is the median of these.
pub spec fn bends_of(spectrum: [i32]) -> [Int] {
  range_list(1, spectrum.size - 1)
    .map(at => (Int(spectrum[at - 1]) - 2 * Int(spectrum[at]) + spectrum[at + 1]).abs())
}

// A run of equal signals, with a lower signal on each side.
pub spec fn is_summit(signal: [u32], first: Int, last: Int) -> Bool {
  0 < first <= last < signal.size - 1
    and (every at in first..last + 1 { signal[at] == signal[first] })
    and signal[first - 1] < signal[first]
    and signal[last + 1] < signal[first]
}

pub spec fn is_summit_at(signal: [u32], position: Int) -> Bool {
  0 < position < signal.size - 1 and any first in 1..position + 1 {
    any last in position..signal.size - 1 {
      is_summit(signal, first, last) and position == (first + last) / 2
    }
  }
}

// Of two equal summits, the left counts as taller.
pub spec fn is_taller(signal: [u32], other: Int, position: Int) -> Bool {
  require 0 <= other < signal.size, 0 <= position < signal.size

  signal[other] > signal[position] or (signal[other] == signal[position] and other < position)
}

pub spec fn falls_on_the_way(signal: [u32], threshold: Int, position: Int, other: Int) -> Bool {
  require 0 <= other < signal.size, 0 <= position < signal.size

  any at in min(position, other)..max(position, other) + 1 {
    signal[position] - signal[at] >= threshold
  }
}

pub spec fn is_line_at(signal: [u32], threshold: Int, position: Int) -> Bool {
  opaque

  is_summit_at(signal, position)
    and signal[position] >= threshold
    and every other in 0..signal.size {
      if is_summit_at(signal, other) and is_taller(signal, other, position) {
        falls_on_the_way(signal, threshold, position, other)
      }
    }
}

// The positions of the lines that are left of `end`, in order.
pub spec fn positions_before(signal: [u32], threshold: Int, end: Int) -> [Int] {
  if end <= 0 { return [] }
  earlier = positions_before(signal, threshold, end - 1)
  if is_line_at(signal, threshold, end - 1) { earlier + [end - 1] } else { earlier }
}

// Where the signal is lowest between two positions, or the leftmost of several such places.
pub spec fn parting_of(signal: [u32], left: Int, right: Int) -> Int {
  require 0 <= left, left + 1 < right <= signal.size
  decreases right - left
  claim left < result < right
  claim every at in left + 1..right { signal[result] <= signal[at] }
  claim every at in left + 1..result { signal[result] < signal[at] }

  if right == left + 2 { return left + 1 }
  lowest = parting_of(signal, left, right - 1)
  if signal[right - 1] < signal[lowest] { right - 1 } else { lowest }
}

// Each position has a signal, and a wavelength between it and the next.
pub spec fn are_apart(signal: [u32], positions: [Int]) -> Bool {
  (every i in 0..positions.size {
    0 < positions[i] < signal.size - 1 and signal[positions[i]] > 0
  }) and every i in 1..positions.size { positions[i - 1] + 1 < positions[i] }
}

// The furthest right that line `i` may spread. The next line may spread left up to just after that.
pub spec fn border(signal: [u32], positions: [Int], i: Int) -> Int {
  require are_apart(signal, positions)

  if i < 0 { return -1 }
  if i + 1 >= positions.size { return signal.size - 1 }
  parting_of(signal, positions[i], positions[i + 1])
}

pub spec fn is_lit(signal: [u32], first: Int, last: Int) -> Bool {
  0 <= first <= last < signal.size and every at in first..last + 1 { signal[at] > 0 }
}

// A stretch spreads each way from its position while the signal is above 0, within `from..=to`.
pub spec fn is_stretch(
  signal: [u32],
  position: Int,
  from: Int,
  to: Int,
  first: Int,
  last: Int,
) -> Bool {
  0 <= from <= first <= position <= last <= to < signal.size
    and is_lit(signal, first, last)
    and (first == from or signal[first - 1] == 0)
    and (last == to or signal[last + 1] == 0)
}

// Of the wavelengths that have at least half of a line's height, how many there are, the sum of
// their signals, and the sum of their signals times their positions.
pub spec data Core { width: Int, weight: Int, moment: Int }

pub spec fn core_of(signal: [u32], height: Int, first: Int, end: Int) -> Core {
  require 0 <= first <= end <= signal.size
  decreases end - first
  claim result.width >= 0

  if end == first { return Core { width: 0, weight: 0, moment: 0 } }
  (at, earlier) = (end - 1, core_of(signal, height, first, end - 1))
  if 2 * signal[at] < height { return earlier }
  Core {
    width: earlier.width + 1,
    weight: earlier.weight + signal[at],
    moment: earlier.moment + at * signal[at],
  }
}

// center - 1/2 <= 100 * moment / weight < center + 1/2, with each side times twice the weight.
pub spec fn is_center(moment: Int, weight: Int, center: Int) -> Bool {
  (2 * center - 1) * weight <= 200 * moment < (2 * center + 1) * weight
}

pub spec fn is_measured(signal: [u32], line: Line) -> Bool {
  opaque

  if not (0 <= line.first <= line.position <= line.last < signal.size) { return false }
  core = core_of(signal, line.height, line.first, line.last + 1)
  line.height == signal[line.position]
    and line.area == signal[line.first..line.last + 1].sum()
    and line.width == core.width
    and is_center(core.moment, core.weight, line.center)
}

pub spec fn is_nth_line(signal: [u32], positions: [Int], i: Int, line: Line) -> Bool {
  are_apart(signal, positions)
    and 0 <= i < positions.size
    and line.position == positions[i]
    and is_stretch(
      signal,
      positions[i],
      border(signal, positions, i - 1) + 1,
      border(signal, positions, i),
      line.first,
      line.last,
    )
    and is_measured(signal, line)
}

pub spec fn are_lines(signal: [u32], positions: [Int], lines: [Line]) -> Bool {
  lines.size == positions.size
    and every i in 0..lines.size { is_nth_line(signal, positions, i, lines[i]) }
}

// `moved` is the same line, `shift` wavelengths further right.
pub spec fn is_shifted(line: Line, moved: Line, shift: Int) -> Bool {
  (moved.height, moved.area, moved.width) == (line.height, line.area, line.width)
    and moved.position == line.position + shift
    and moved.first == line.first + shift
    and moved.last == line.last + shift
    and moved.center == line.center + 100 * shift
}

pub spec fn are_shifted(lines: [Line], moved: [Line], shift: Int) -> Bool {
  moved.size == lines.size and every i in 0..lines.size { is_shifted(lines[i], moved[i], shift) }
}

// Every line is measured first. Then the narrow ones are left out, and the rest are moved along by
// `start`, which is where the signal begins in the whole spectrum.
pub spec fn are_listed(
  signal: [u32],
  threshold: Int,
  least_width: Int,
  start: Int,
  lines: [Line],
) -> Bool {
  opaque

  any all: List<Line> {
    are_lines(signal, positions_before(signal, threshold, signal.size), all)
      and are_shifted(all.filter(line => line.width >= least_width), lines, start)
  }
}

// The right result for a spectrum that has these peaks.
pub spec fn is_listing(
  bridged: Bridged,
  peaks: [u32],
  threshold: Int?,
  least_width: Int,
  listing: Listing,
) -> Bool {
  peaks.size == bridged.readings.size
    and listing.floor >= 0
    and is_median(closed_up(peaks, bridged.is_marked).map(peak => Int(peak)), listing.floor)
    and is_median(bends_of(closed_up(bridged.readings, bridged.is_marked)), listing.noise)
    and (if threshold is some(given) {
      listing.threshold == given
    } else {
      listing.threshold == 3 * listing.noise + 3
    })
    and are_listed(
      raised_of(bridged.readings, signal_of(peaks, listing.floor)),
      listing.threshold,
      least_width,
      bridged.start,
      listing.lines,
    )
}

// Listing relies on the next two facts, which listable_peaks.stet proves of cleaning's peaks.

pub spec fn has_dark_ends(signal: [u32]) -> Bool {
  signal.size == 0 or (signal[0] == 0 and signal[signal.size - 1] == 0)
}

// No stretch is as long as the widest ball, so an area fits in an Int however long the spectrum is.
pub spec fn has_short_stretches(signal: [u32]) -> Bool {
  every first in 0..signal.size {
    every last in first..signal.size {
      if is_lit(signal, first, last) { last - first < longest_stretch }
    }
  }
}

pub const longest_stretch = 2 * Int(u16.max_value())
