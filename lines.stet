// Lists the lines in a spectrum's peaks, in time that's in line with its size.

import ./listing { Line, Listing }
import ./median { median }
import ./summits { line_positions }

pub fn list(spectrum: [i32], peaks: [u32], given_threshold: Int?, least_width: Int) -> Listing {
  floor = median(peaks.map(peak => Int(peak)))
  signal = peaks.map(peak => u32(max(peak - floor, 0)))
  noise = median(bends(spectrum))
  threshold = given_threshold else (3 * noise + 3)

  // Narrow lines are left out last, so that their neighbors still part from them.
  var lines = measure_all(signal, line_positions(signal, threshold))
  lines.retain(line => line.width >= least_width)
  Listing { lines, floor, noise, threshold }
}

fn bends(spectrum: [i32]) -> List<Int> {
  List.filled_by(max(spectrum.size - 2, 0), left => {
    (Int(spectrum[left]) - 2 * Int(spectrum[left + 1]) + spectrum[left + 2]).abs()
  })
}

// Each line looks no further than its neighbors, so no wavelength is read more than three times.
fn measure_all(signal: [u32], positions: [Int]) -> List<Line> {
  var lines = List<Line>(), taken = 0
  for i, position in positions {
    next = positions.get(i + 1) else signal.size
    first = stretch_start(signal, position, taken)
    last = stretch_end(signal, position, next)
    lines.push(measure(signal, position, first, last))
    taken = last + 1
  }

  lines
}

// Earlier lines have taken all that they need of the first `taken` wavelengths.
fn stretch_start(signal: [u32], position: Int, taken: Int) -> Int {
  var first = position
  while first > taken and signal[first - 1] > 0 { first -= 1 }
  first
}

// A stretch ends just before the signal is 0, or else where it's first lowest before the next line.
fn stretch_end(signal: [u32], position: Int, next: Int) -> Int {
  var lowest = position + 1
  for at in position + 1..next {
    if signal[at] == 0 { return at - 1 }
    if signal[at] < signal[lowest] { lowest = at }
  }

  lowest
}

fn measure(signal: [u32], position: Int, first: Int, last: Int) -> Line {
  height = Int(signal[position])
  half = height.ceil_div(2)
  var area = 0, width = 0, weight = 0, moment = i128(0)
  for at in first..last + 1 {
    area += signal[at]
    if signal[at] >= half {
      width += 1
      weight += signal[at]
      moment += i128(at) * signal[at]
    }
  }

  // Adding half of the divisor rounds to the nearest hundredth, with a half going up.
  center = Int((200 * moment + weight) / (2 * weight))
  Line { position, height, first, last, area, width, center }
}
