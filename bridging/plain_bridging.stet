// The plain way to bridge bad pixels, which finds each wavelength's unmarked neighbors. It says
// what the right answer is, so keep it obvious, and share no steps with the code that is compared
// with it.

import ./bridged { Bridged }
import ./bridging_model { bridged_of, on_line, unmarked_on_left, unmarked_on_right }

pub fn bridge(spectrum: [i32], bad_pixels: [Int]) -> Bridged {
  claim never panics
  claim terminates
  claim result == bridged_of(spectrum, bad_pixels)

  size = spectrum.size
  var is_marked = List.filled(size, false)
  for pixel in bad_pixels {
    if 0 <= pixel < size { is_marked[pixel] = true }
  }

  prove every at in 0..size { is_marked[at] == bad_pixels.has(at) }

  if not is_marked.has(false) {
    return Bridged { start: 0, readings: spectrum, is_marked: List.filled(size, false) }
  }

  // A search from each wavelength would take minutes in a long gap, so each asks its neighbor.
  var lefts = List.filled(size, -1), rights = List.filled(size, size)
  for at in 0..size {
    invariant lefts.size == size
      and every i in 0..at { lefts[i] == unmarked_on_left(bad_pixels, i) }

    lefts[at] = if not is_marked[at] { at } else if at == 0 { -1 } else { lefts[at - 1] }
  }

  for at in reverse 0..size {
    invariant every i in at..size { rights[i] == unmarked_on_right(bad_pixels, size, i) }

    rights[at] = if not is_marked[at] { at } else if at == size - 1 { size } else { rights[at + 1] }
  }

  (start, end) = (rights[0], lefts[size - 1] + 1)
  readings = List.filled_by(end - start, i => {
    at = start + i
    reading_between(spectrum, lefts[at], at, rights[at])
  })

  Bridged { start, readings, is_marked: is_marked[start..end] }
}

// `left` and `right` are the nearest unmarked positions.
fn reading_between(spectrum: [i32], left: Int, at: Int, right: Int) -> i32 {
  proved require 0 <= at < spectrum.size
  proved require left == at or 0 <= left < at < right < spectrum.size

  if left == at { return spectrum[at] }
  weighted_mean(spectrum[left], right - at, spectrum[right], at - left)
}

// It's rounded down.
fn weighted_mean(a: i32, a_weight: Size, b: i32, b_weight: Size) -> i32 {
  proved require a_weight > 0, b_weight > 0
  claim result == on_line(a, b, b_weight, a_weight + b_weight)

  i32((i128(a) * a_weight + i128(b) * b_weight).floor_div(a_weight + b_weight))
}
