// Bridges bad pixels a gap at a time, in linear time.

import ./bridge_model { bridged_of }

pub fn bridge(spectrum: [i32], marks: [Int]) -> List<i32> {
  claim never panics
  claim terminates
  claim result == bridged_of(spectrum, marks)

  var is_marked = List.filled(spectrum.size, false)
  for mark in marks {
    if 0 <= mark < spectrum.size { is_marked[mark] = true }
  }

  var bridged = copy spectrum, left = -1
  for right in 0..spectrum.size {
    if is_marked[right] { continue }

    for at in left + 1..right {
      bridged[at] = if left == -1 {
        spectrum[right]
      } else {
        interpolate(spectrum[left], spectrum[right], at - left, right - left)
      }
    }

    left = right
  }

  // If no reading was unmarked, they're all left as they are.
  if left != -1 {
    for at in left + 1..spectrum.size { bridged[at] = spectrum[left] }
  }

  bridged
}

// A rise of 32 bits times a step along a very long gap needs more than 64 bits.
fn interpolate(from: i32, to: i32, step: Size, steps: Size) -> i32 {
  i32(from + ((i128(to) - from) * step).floor_div(steps))
}
