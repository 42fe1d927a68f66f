// Bridges bad pixels a gap at a time, in linear time.

import ./bridge_model { bridged_at, bridged_of, on_line, unmarked_on_left }
import ./bridged { Bridged }

pub fn bridge(spectrum: [i32], marks: [Int]) -> Bridged {
  claim never panics
  claim terminates
  claim result == bridged_of(spectrum, marks)

  var is_marked = List.filled(spectrum.size, false)
  if marks.is_empty() { return Bridged { readings: spectrum, is_marked } }

  for mark in marks {
    if 0 <= mark < spectrum.size { is_marked[mark] = true }
  }

  prove every at in 0..spectrum.size { is_marked[at] == marks.has(at) }

  var bridged = copy spectrum, left = -1
  for right in 0..spectrum.size {
    invariant bridged.size == spectrum.size and left == unmarked_on_left(marks, right - 1)
    invariant every i in 0..left + 1 { bridged[i] == bridged_at(spectrum, marks, i) }
    invariant every i in left + 1..spectrum.size { bridged[i] == spectrum[i] }

    if is_marked[right] { continue }

    for at in left + 1..right {
      bridged[at] = if left == -1 {
        spectrum[right]
      } else {
        interpolate(spectrum[left], spectrum[right], at - left, right - left)
      }
    }

    left = right
  }

  if left == -1 {
    is_marked.fill(false)  // Every reading is marked, so none counts as marked.
  } else {
    for at in left + 1..spectrum.size { bridged[at] = spectrum[left] }
  }

  Bridged { readings: bridged, is_marked }
}

// A rise of 32 bits times a step along a very long gap needs more than 64 bits.
fn interpolate(from: i32, to: i32, step: Size, steps: Size) -> i32 {
  proved require 0 < step < steps
  claim result == on_line(from, to, step, steps)

  i32(from + ((i128(to) - from) * step).floor_div(steps))
}
