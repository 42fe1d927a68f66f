// The rules of listing. flat_tops.tests and bad_pixels.tests have those for saturated lines and
// for marks.

import rollingball { Ball, Line, Listing, clean, list_lines, list_lines_plain }
import ./helpers {
  any_ragged_spectrum, flat, high, line, listed, low, no_lines, small, spike_on_slope,
}

test "a line on a slope is listed if it meets the threshold and the least width" {
  only = line(4, 47, 4, 4, 47, 1, 400)
  expect listed(spike_on_slope, small)
    == Listing { lines: [only], floor: 0, noise: 0, threshold: 3 }
  expect listed(spike_on_slope, small, threshold: 47).lines == [only]
  expect listed(spike_on_slope, small, threshold: 48).lines == []
  expect listed(spike_on_slope, small, least_width: 2).lines == []
}

test "a pair is listed twice if the signal falls by the threshold between them" {
  spectrum: List<i32> = [0, 0, 0, 0, 10, 60, 100, 50, 30, 70, 40, 0, 0, 0, 0]
  (left, right) = (line(6, 100, 4, 8, 250, 3, 595), line(9, 70, 9, 10, 110, 2, 936))
  expect listed(spectrum, flat, threshold: 40)
    == Listing { lines: [left, right], floor: 0, noise: 10, threshold: 40 }
  expect listed(spectrum, flat, threshold: 41).lines == [line(6, 100, 4, 10, 360, 4, 671)]
  expect listed(spectrum, flat, threshold: 40, least_width: 3).lines == [left]
}

test "noise sets the floor and the threshold, whatever the glow" {
  readings: List<i32> = [
    500, 502, 503, 502, 504, 503, 502, 530, 562, 540, 502, 503, 509, 503, 502, 503, 500,
  ]
  glow = each(i32(0), -1000)
  spectrum = readings.map(reading => reading + glow)
  strong = line(8, 59, 7, 9, 123, 2, 839)
  expect listed(spectrum, flat) == Listing { lines: [strong], floor: 3, noise: 4, threshold: 15 }
  expect listed(spectrum, flat, threshold: 5).lines == [strong, line(12, 6, 12, 12, 6, 1, 1200)]
}

test "a tie between summits, middles or partings goes to the left" {
  spectrum: List<i32> = [0, 0, 0, 0, 50, 50, 50, 50, 45, 45, 50, 0, 0, 0, 0, 0]
  expect listed(spectrum, flat, threshold: 6)
    == Listing { lines: [line(5, 50, 4, 10, 340, 7, 696)], floor: 0, noise: 0, threshold: 6 }
  expect listed(spectrum, flat, threshold: 5).lines
    == [line(5, 50, 4, 8, 245, 5, 596), line(10, 50, 9, 10, 95, 2, 953)]
}

test "readings at the limits of an i32 are listed exactly" {
  tallest = line(2, 4_294_967_295, 2, 3, 8_589_934_590, 2, 250)
  expect listed([low, low, high, high, low], flat, threshold: 1)
    == Listing { lines: [tallest], floor: 0, noise: 4_294_967_295, threshold: 1 }
  expect listed([low, high, low], flat)
    == Listing { lines: [], floor: 0, noise: 8_589_934_590, threshold: 25_769_803_773 }
}

test "an empty, very short or level spectrum has no lines" {
  expect listed([], flat) == no_lines
  expect listed([5], flat) == no_lines
  expect listed([5, 9], flat) == no_lines
  expect listed([7, 7, 7, 7, 7, 7], flat, threshold: 0).lines == []
}

test "a threshold or least width below 1 lists as 1 does, and the highest lists nothing" {
  spectrum: List<i32> = [0, 0, 0, 1, 1, 2, 1, 2, 0, 0, 0]
  lines: List<Line> = [line(5, 2, 3, 6, 5, 4, 460), line(7, 2, 7, 7, 2, 1, 700)]
  least = each(1, 0, -1, Int.min_value())
  expect listed(spectrum, flat, least, least)
    == Listing { lines, floor: 0, noise: 1, threshold: least }
  expect listed(spectrum, flat, Int.max_value(), least).lines == []
  expect listed(spectrum, flat, least, Int.max_value()).lines == []
}

test "a width counts wavelengths that don't adjoin, and half of an odd height isn't rounded down" {
  expect listed([0, 0, 0, 9, 4, 5, 0, 0], flat, threshold: 2).lines
    == [line(3, 9, 3, 5, 18, 2, 371)]
}

// The exact center is 3.375.
test "a center's half a hundredth goes up" {
  expect listed([0, 0, 0, 5, 3, 0, 0], flat, threshold: 1).lines == [line(3, 5, 3, 4, 8, 2, 338)]
}

test "a median is the lower of two middles" {
  listing = listed([0, 1, 4, 9, 20, 0], flat)  // It bends by 2, 2, 6 and 31.
  expect (listing.floor, listing.noise) == (1, 2)
}

// The proof that the two agree doesn't cover their defaults, and `listed` has its own.
test "both versions let the noise set the threshold, and keep a width of 1, unless told otherwise" {
  spectrum: List<i32> = [0, 0, 0, 0, 0, 9, 0, 0, 0, 0, 0]
  expected = Listing { lines: [line(5, 9, 5, 5, 9, 1, 500)], floor: 0, noise: 0, threshold: 3 }
  expect list_lines(spectrum, flat) == expected
  expect list_lines_plain(spectrum, flat) == expected
}

test "any readings give the plain version's list" (
  spectrum: [i32],
  radius: u8,
  height: u32,
  threshold: Int?,
  least_width: Int,
) {
  _ = listed(spectrum, Ball(radius, height), threshold, least_width)
}

test "every small group of summits gives the plain version's list" {
  threshold = each(1, 2, 3)
  for digits in 0..1024 {
    var spectrum = List.filled(11, i32(0))
    for at in 0..5 { spectrum[at + 1] = i32((digits >> (2 * at)) % 4) }
    _ = listed(spectrum, Ball(radius: 3, height: 0), threshold)
  }
}

test "no light is counted twice or made up" (seed: Int, size: u8, threshold: u8) {
  spectrum = any_ragged_spectrum(seed, size)
  peaks = clean(spectrum, flat).peaks
  listing = listed(spectrum, flat, Int(threshold % 6))
  var previous_last = -1
  for found in listing.lines {
    expect previous_last < found.first <= found.position <= found.last
    expect found.area == peaks[found.first..=found.last].sum(peak => max(peak - listing.floor, 0))
    previous_last = found.last
  }
}

test "a constant glow changes nothing in the list" (seed: Int, size: u8, glow: i16) {
  spectrum = any_ragged_spectrum(seed, size)
  expect listed(spectrum.map(reading => reading + glow), flat) == listed(spectrum, flat)
}

test "leaving out narrow lines changes no other" (seed: Int, size: u8) {
  spectrum = any_ragged_spectrum(seed, size)
  expect listed(spectrum, flat, threshold: 2, least_width: 3).lines
    == listed(spectrum, flat, threshold: 2).lines.filter(found => found.width >= 3)
}
