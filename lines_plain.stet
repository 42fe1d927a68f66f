// The plain way to list lines, which asks of one wavelength at a time whether it's a line. It says
// what the right answer is, so keep it obvious, and share no steps with the code that is compared
// with it.

import ./listing { Line, Listing }

pub fn list(spectrum: [i32], peaks: [u32], given_threshold: Int?, least_width: Int) -> Listing {
  floor = median(peaks.map(peak => Int(peak)))
  signal = peaks.map(peak => if peak > floor { u32(peak - floor) } else { 0 })

  var bends = List<Int>()
  for at in 1..spectrum.size - 1 {
    bends.push((Int(spectrum[at - 1]) - 2 * Int(spectrum[at]) + spectrum[at + 1]).abs())
  }

  noise = median(bends)
  threshold = given_threshold else (3 * noise + 3)

  var positions = List<Int>()
  for at in 0..signal.size {
    if has_line_at(signal, threshold, at) { positions.push(at) }
  }

  var lines = List<Line>()
  for i, position in positions {
    from = if i == 0 { 0 } else { parting(signal, positions[i - 1], position) + 1 }
    to = if i == positions.size - 1 {
      signal.size - 1
    } else {
      parting(signal, position, positions[i + 1])
    }

    (first, last) = spread(signal, position, from, to)
    lines.push(measure(signal, position, first, last))
  }

  Listing { lines: lines.filter(line => line.width >= least_width), floor, noise, threshold }
}

fn median(values: [Int]) -> Int {
  if values.is_empty() { 0 } else { values.sorted()[(values.size - 1) / 2] }
}

fn has_summit_at(signal: [u32], at: Int) -> Bool {
  var first = at, last = at
  while first > 0 and signal[first - 1] == signal[at] { first -= 1 }
  while last < signal.size - 1 and signal[last + 1] == signal[at] { last += 1 }

  first > 0
    and last < signal.size - 1
    and signal[first - 1] < signal[at]
    and signal[last + 1] < signal[at]
    and at == (first + last) / 2
}

fn has_line_at(signal: [u32], threshold: Int, at: Int) -> Bool {
  signal[at] >= threshold
    and has_summit_at(signal, at)
    and is_clear_on_left(signal, threshold, at)
    and is_clear_on_right(signal, threshold, at)
}

// Walks away from a summit, and returns false if it meets a taller one before the signal has fallen
// by the threshold. On this side, an equal summit counts as taller.
fn is_clear_on_left(signal: [u32], threshold: Int, position: Int) -> Bool {
  height = Int(signal[position])
  for at in reverse 0..position {
    if signal[at] >= height and has_summit_at(signal, at) { return false }
    if height - signal[at] >= threshold { return true }
  }

  true
}

fn is_clear_on_right(signal: [u32], threshold: Int, position: Int) -> Bool {
  height = Int(signal[position])
  for at in position + 1..signal.size {
    if signal[at] > height and has_summit_at(signal, at) { return false }
    if height - signal[at] >= threshold { return true }
  }

  true
}

// Returns where the signal is lowest between two lines, or the leftmost of several such places.
fn parting(signal: [u32], left: Int, right: Int) -> Int {
  var lowest = left + 1
  for at in left + 1..right {
    if signal[at] < signal[lowest] { lowest = at }
  }

  lowest
}

// Spreads each way from a position while the signal is above 0, within `from..=to`.
fn spread(signal: [u32], position: Int, from: Int, to: Int) -> (Int, Int) {
  var first = position, last = position
  while first > from and signal[first - 1] > 0 { first -= 1 }
  while last < to and signal[last + 1] > 0 { last += 1 }
  (first, last)
}

fn measure(signal: [u32], position: Int, first: Int, last: Int) -> Line {
  height = Int(signal[position])
  var area = 0, width = 0, weight = i128(0), moment = i128(0)
  for at in first..last + 1 {
    area += signal[at]
    if 2 * Int(signal[at]) >= height {
      width += 1
      weight += signal[at]
      moment += i128(at) * signal[at]
    }
  }

  center = (100 * moment).div_round(weight, :half_up) else never
  Line { position, height, first, last, area, width, center: Int(center) }
}
