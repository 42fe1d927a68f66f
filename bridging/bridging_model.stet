// What the bridged spectrum is, in the owner's words. Both ways of bridging are proved against it.

import ./bridged { Bridged }

// The nearest unmarked position that's at or left of this one, or -1 if there's none.
pub spec fn unmarked_on_left(bad_pixels: [Int], at: Int) -> Int {
  require at >= -1
  decreases at + 1
  claim -1 <= result <= at and (result == -1 or not bad_pixels.has(result))
  claim every other in result + 1..at + 1 { bad_pixels.has(other) }

  if at >= 0 and bad_pixels.has(at) { unmarked_on_left(bad_pixels, at - 1) } else { at }
}

// The nearest unmarked position that's at or right of this one, or `size` if there's none.
pub spec fn unmarked_on_right(bad_pixels: [Int], size: Int, at: Int) -> Int {
  require at <= size
  decreases size - at
  claim at <= result <= size and (result == size or not bad_pixels.has(result))
  claim every other in at..result { bad_pixels.has(other) }

  if at < size and bad_pixels.has(at) { unmarked_on_right(bad_pixels, size, at + 1) } else { at }
}

// The straight line between two readings, `step` wavelengths along its `steps`, and rounded down.
pub spec fn on_line(from: i32, to: i32, step: Int, steps: Int) -> Int {
  require 0 < step < steps
  claim result * steps <= from * (steps - step) + to * step < (result + 1) * steps
  claim min(from, to) <= result <= max(from, to)

  from + ((Int(to) - from) * step).floor_div(steps)
}

// A reading is only bridged if there's an unmarked one on each side.
pub spec fn bridged_at(spectrum: [i32], bad_pixels: [Int], at: Int) -> i32 {
  require 0 <= at < spectrum.size

  if not bad_pixels.has(at) { return spectrum[at] }
  (left, right) =
    (unmarked_on_left(bad_pixels, at), unmarked_on_right(bad_pixels, spectrum.size, at))
  if left == -1 or right == spectrum.size { return spectrum[at] }
  i32(on_line(spectrum[left], spectrum[right], at - left, right - left))
}

pub spec fn bridged_of(spectrum: [i32], bad_pixels: [Int]) -> Bridged {
  opaque

  require spectrum.size <= Size.max_items()

  claim result.end() <= spectrum.size and (spectrum.size == 0 or result.readings.size > 0)
  claim if bad_pixels.size == 0 { result.start == 0 and result.readings == spectrum }

  first = unmarked_on_right(bad_pixels, spectrum.size, 0)
  if first == spectrum.size {
    return Bridged { start: 0, readings: spectrum, is_marked: spectrum.map(_ => false) }
  }

  positions = range_list(first, unmarked_on_left(bad_pixels, spectrum.size - 1) + 1)
  Bridged {
    start: first,
    readings: positions.map(at => bridged_at(spectrum, bad_pixels, at)),
    is_marked: positions.map(at => bad_pixels.has(at)),
  }
}
