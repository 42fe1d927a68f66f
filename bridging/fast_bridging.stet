// Bridges bad pixels a gap at a time, in linear time.

import ./bridged { Bridged }
import ./bridging_model { bridged_at, bridged_of, on_line, unmarked_on_left }

pub fn bridge(spectrum: [i32], bad_pixels: [Int]) -> Bridged {
  claim never panics
  claim terminates
  claim result == bridged_of(spectrum, bad_pixels)

  if bad_pixels.is_empty() { return with_no_marks(spectrum) }

  var is_marked = List.filled(spectrum.size, false)
  for pixel in bad_pixels {
    if 0 <= pixel < spectrum.size { is_marked[pixel] = true }
  }

  prove every at in 0..spectrum.size { is_marked[at] == bad_pixels.has(at) }

  start = is_marked.find(false) else return with_no_marks(spectrum)
  end = (is_marked.find_last_where(marked => not marked) else never) + 1

  var readings = copy spectrum[start..end], left = start
  for right in start + 1..end {
    invariant readings.size == end - start and left == unmarked_on_left(bad_pixels, right - 1)
    invariant every i in start..left + 1 {
      readings[i - start] == bridged_at(spectrum, bad_pixels, i)
    }

    invariant every i in left + 1..end { readings[i - start] == spectrum[i] }

    if is_marked[right] { continue }

    for at in left + 1..right {
      readings[at - start] = interpolate(spectrum[left], spectrum[right], at - left, right - left)
    }

    left = right
  }

  Bridged { start, readings, is_marked: is_marked[start..end] }
}

fn with_no_marks(spectrum: [i32]) -> Bridged {
  Bridged { start: 0, readings: spectrum, is_marked: List.filled(spectrum.size, false) }
}

// A rise of 32 bits times a step along a very long gap needs more than 64 bits.
fn interpolate(from: i32, to: i32, step: Size, steps: Size) -> i32 {
  proved require 0 < step < steps
  claim result == on_line(from, to, step, steps)

  i32(from + ((i128(to) - from) * step).floor_div(steps))
}
