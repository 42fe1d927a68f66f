// Cleaning and listing with marked pixels.

import random
import rollingball { Ball, Cleaned, Line, Listing, clean, list_lines }
import ./helpers {
  any_ragged_spectrum, cleaned, flat, high, line, listed, low, mesa, no_lines, round, small,
  spike_on_slope, usual,
}

// Turns any numbers into positions that are in the spectrum, or just beyond an end.
fn pixels_in(spectrum: [i32], numbers: [u8]) -> List<Int> {
  numbers.map(number => number % (spectrum.size + 2) - 1)
}

// Cleaning

test "marking a bright pixel and a dead one keeps the bright one's peak, and lists no line" {
  spectrum: List<i32> = [100, 110, 120, 130, 190, 150, 0, 170, 180]
  split = cleaned(spectrum, small, [4, 6])
  expect split.baseline == [100, 110, 120, 130, 140, 150, 0, 170, 180]
  expect split.peaks == [0, 0, 0, 0, 50, 0, 0, 0, 0]
  expect list_lines(spectrum, small, bad_pixels: [4, 6]).lines == []
}

test "the baseline runs smoothly under a pixel that's stuck bright, however it's marked" {
  for bad_pixels in [List.filled(1, 4), [4, -1, 9, 4], [Int.min_value(), 4, Int.max_value()]] {
    split = cleaned(spike_on_slope, small, bad_pixels)
    expect split.baseline == [100, 110, 120, 130, 140, 150, 160, 170, 180]
    expect split.peaks == [0, 0, 0, 0, 50, 0, 0, 0, 0]
  }
}

test "the baseline dips to a dead pixel's reading, and only there" {
  spectrum: List<i32> = [100, 110, 120, 130, 0, 150, 160, 170, 180]
  expect cleaned(spectrum, small, [4]) == Cleaned { baseline: spectrum, peaks: List.filled(9, 0) }
}

test "a marked pixel in a line keeps what it reads above the baseline" {
  (reading, level, peak) = each((499, 499, 0), (500, 500, 0), (530, 500, 30), (900, 500, 400))
  expect cleaned([500, 600, i32(reading), 600, 500], flat, [2])
    == Cleaned { baseline: [500, 500, i32(level), 500, 500], peaks: [0, 100, u32(peak), 100, 0] }
}

test "marking every reading cleans as marking none does" {
  split = cleaned(spike_on_slope, small, [0, 1, 2, 3, 4, 5, 6, 7, 8])
  expect split == clean(spike_on_slope, small)
  expect (split.baseline[4], split.peaks[4]) == (143, 47)
  expect cleaned([], flat, [0]) == Cleaned { baseline: [], peaks: [] }
}

test "a bridge is rounded down, whatever the glow" {
  expect cleaned([-10, 500, 500, -20], flat, [2, 1])
    == Cleaned { baseline: [-10, -14, -17, -20], peaks: [0, 514, 517, 0] }
  expect cleaned([990, 1500, 1500, 980], flat, [2, 1]).peaks == [0, 514, 517, 0]
}

test "marked pixels are bridged exactly at the limits of an i32" {
  split = cleaned([low, high, high, high], flat, [1, 2])
  expect split.baseline == [low, -715_827_883, 715_827_882, high]
  expect split.peaks == [0, 2_863_311_530, 1_431_655_765, 0]
  expect cleaned([high, low, high], flat, [1]).peaks == [0, 0, 0]
  expect cleaned([low, high, low], flat, [1]).peaks == [0, u32.max_value(), 0]
}

test "with any marks, the baseline is never above a reading, and the peak is the rest" (
  spectrum: [i32],
  numbers: [u8],
  radius: u8,
  height: u32,
) {
  Cleaned { baseline, peaks } =
    cleaned(spectrum, Ball(radius, height), pixels_in(spectrum, numbers))
  expect baseline.size == spectrum.size and peaks.size == spectrum.size
  for at, reading in spectrum {
    expect baseline[at] <= reading
    expect Int(baseline[at]) + peaks[at] == reading
  }
}

test "what a marked pixel reads changes no other wavelength" (
  first: i32,
  rest: [i32],
  numbers: [u8],
  misreading: i32,
  radius: u8,
) {
  spectrum = rest + [first]
  bad_pixels = pixels_in(spectrum, numbers)
  if every at in 0..spectrum.size { bad_pixels.has(at) } { return }

  ball = Ball(radius, height: 1000)
  before = cleaned(spectrum, ball, bad_pixels)
  for pixel in bad_pixels.filter(at => 0 <= at < spectrum.size) {
    var changed = copy spectrum
    changed[pixel] = misreading
    after = clean(changed, ball, bad_pixels)
    for at in 0..spectrum.size {
      if at == pixel { continue }
      expect (after.baseline[at], after.peaks[at]) == (before.baseline[at], before.peaks[at])
    }
  }
}

test "with any marks, a constant glow changes no peak" (counts: [i16], numbers: [u8], glow: i16) {
  spectrum = counts.map(count => i32(count))
  glowing = spectrum.map(reading => reading + glow)
  bad_pixels = pixels_in(spectrum, numbers)
  expect cleaned(glowing, small, bad_pixels).peaks == cleaned(spectrum, small, bad_pixels).peaks
}

// Listing

test "a marked dead pixel leaves no false lines" {
  var spectrum = List.filled(19, i32(100))
  (spectrum[5], spectrum[13]) = (0, 160)
  ball = Ball(radius: 3, height: 30)
  expect listed(spectrum, ball).lines.map(found => found.position) == [4, 6, 13]
  expect listed(spectrum, ball, bad_pixels: [5])
    == Listing { lines: [line(13, 58, 13, 13, 58, 1, 1300)], floor: 0, noise: 0, threshold: 3 }
}

test "a marked pixel doesn't split a line, whatever it reads" {
  var spectrum: List<i32> = [
    500, 500, 500, 500, 520, 560, 600, 0, 560, 520, 500, 500, 500, 500, 500,
  ]
  unmarked = listed(spectrum, flat, threshold: 20)
  expect unmarked.noise == 20
  expect unmarked.lines.map(found => found.position) == [6, 8]

  spectrum[7] = each(0, 65_535, low, high)
  expect listed(spectrum, flat, threshold: 20, bad_pixels: [7])
    == Listing { lines: [line(6, 100, 4, 9, 340, 4, 647)], floor: 0, noise: 0, threshold: 20 }
}

test "a pixel that's stuck bright is no line if it's marked, unless every reading is" {
  expect listed(spike_on_slope, small, bad_pixels: [4]) == no_lines
  expect listed(spike_on_slope, small, bad_pixels: [4, -1, 9, 4]) == no_lines
  expect listed(spike_on_slope, small, bad_pixels: [0, 1, 2, 3, 4, 5, 6, 7, 8])
    == Listing { ..no_lines, lines: [line(4, 47, 4, 4, 47, 1, 400)] }
  expect listed([], flat, bad_pixels: [0]) == no_lines
}

test "marks give the bridged spectrum's lines, whatever they read" (seed: Int, misreading: i32) {
  var bridged = any_ragged_spectrum(seed, 60)
  (bridged[0], bridged[59]) = (bridged[1], bridged[58])
  bridged[30] = (bridged[29] + bridged[31]) / 2

  bad_pixels = [30, 59, 0]
  var spectrum = copy bridged
  for at in bad_pixels { spectrum[at] = misreading }
  expect listed(spectrum, flat, bad_pixels: bad_pixels)
    == listed(bridged, flat, bad_pixels: bad_pixels)

  // Leaving the marked peaks out can move the floor, and every line with it.
  (marked, unmarked) = (listed(spectrum, flat, 2, 3, bad_pixels), listed(bridged, flat, 2, 3))
  if marked.floor == unmarked.floor { expect marked.lines == unmarked.lines }
}

test "any marks give the plain version's list, whatever the glow" (
  seed: Int,
  size: u8,
  numbers: [u8],
  glow: i16,
) {
  spectrum = any_ragged_spectrum(seed, size)
  bad_pixels = numbers.map(number => Int(number) - 1)
  expect listed(spectrum.map(reading => reading + glow), flat, 2, bad_pixels: bad_pixels)
    == listed(spectrum, flat, 2, bad_pixels: bad_pixels)
}

test "marked pixels anywhere in a straight glow leave no line, and no peak beside them" (
  seed: Int,
  slope: i8,
  radius: u8,
  height: u8,
) {
  var rng = random.new(seed), bad_pixels = List<Int>()
  var spectrum = List.filled_by(40, at => i32(at * slope))
  unmarked = rng.below(40)
  for at in 0..40 {
    if at != unmarked and rng.below(2) == 0 {
      bad_pixels.push(at)
      spectrum[at] = i32(rng.between(low, high))
    }
  }

  ball = Ball(radius, height)
  expect listed(spectrum, ball, threshold: 1, bad_pixels: bad_pixels).lines == []
  for at, peak in clean(spectrum, ball, bad_pixels).peaks { expect bad_pixels.has(at) or peak == 0 }
}

// The floor and the noise

test "marking many pixels makes no false lines" {
  spectrum = List.filled_by(4096, at => i32(1000 + at.pow(3) % 41))
  expect listed(spectrum, usual, bad_pixels: List.filled_by(1500, i => 1000 + i))
    == Listing { lines: [], floor: 17, noise: 21, threshold: 66 }
}

test "the unmarked readings are closed up to measure the noise" {
  spectrum: List<i32> = [
    500, 504, 502, 506, 500, 0, 0, 0, 0, 0, 0, 0, 0, 0, 500, 506, 502, 560, 503, 505, 500,
  ]
  expect listed(spectrum, flat, bad_pixels: List.filled_by(9, i => 5 + i))
    == Listing { lines: [line(17, 58, 17, 19, 62, 1, 1700)], floor: 2, noise: 7, threshold: 24 }
}

// The noise stays within 20 counts of the glow, so nothing in it is a line.
test "however much of a noisy glow is marked, it has no lines" (seed: Int) {
  var rng = random.new(seed), bad_pixels = List<Int>()
  spectrum = List.filled_by(1500, _ => i32(1000 + rng.between(-20, 20)))

  // Up to four fifths of it is marked, in a few long gaps or in many short ones.
  gaps = each(1, 4, 400)
  for _ in 0..gaps {
    size = rng.between(1, 1200 / gaps)
    first = rng.below(spectrum.size - size + 1)
    for at in first..first + size { bad_pixels.push(at) }
  }

  expect list_lines(spectrum, usual, bad_pixels: bad_pixels).lines == []
}

test "only unmarked readings set the floor and the noise" (seed: Int, size: u8) {
  var rng = random.new(seed), bad_pixels = List<Int>(), unmarked = List<Int>()
  spectrum = List.filled_by(size, _ => i32(rng.below(100)))
  tenths_marked = rng.below(10)
  for at in 0..spectrum.size {
    if rng.below(10) < tenths_marked { bad_pixels.push(at) } else { unmarked.push(at) }
  }

  if unmarked.is_empty() { return }
  peaks = clean(spectrum, flat, bad_pixels).peaks
  listing = listed(spectrum, flat, bad_pixels: bad_pixels)
  expect listing.floor == unmarked.map(at => peaks[at]).sorted()[(unmarked.size - 1) / 2]
  expect listing.noise == list_lines(unmarked.map(at => spectrum[at]), flat).noise
}

// Marked ends

test "marked pixels at both ends take the nearest unmarked reading for their baseline" {
  expect cleaned([900, 900, 50, 60, 70, 900], flat, [0, 1, 5])
    == Cleaned { baseline: [50, 50, 50, 60, 70, 70], peaks: [850, 850, 0, 0, 0, 830] }
}

test "beyond the unmarked readings, the baseline is the nearest one, or a lower reading" {
  spectrum: List<i32> = [999, 999, 100, 110, 120, 130, 190, 150, 160, 170, 180, 0, 999]
  split = cleaned(spectrum, small, [0, 1, 11, 12])
  expect split.baseline == [100, 100, 100, 110, 120, 130, 143, 150, 160, 170, 180, 0, 180]
  expect split.peaks == [899, 899, 0, 0, 0, 0, 47, 0, 0, 0, 0, 0, 819]
}

test "marking the bright end of a slope leaves no peak beside it" {
  spectrum = List.filled_by(1000, at => i32(30_000 - 5 * at))
  split = cleaned(spectrum, usual, List.filled_by(10, at => at))
  expect split.baseline[..10].all(level => level == 29_950)
  expect split.peaks[..10] == [50, 45, 40, 35, 30, 25, 20, 15, 10, 5]
  expect split.peaks[10..].all(peak => peak == 0)
}

test "marking the bright end of a slope makes no false line" {
  falling = List.filled_by(1000, at => i32(30_000 - 5 * at))
  expect listed(falling, usual, bad_pixels: List.filled_by(10, at => at)).lines == []

  rising = List.filled_by(4096, at => i32(1000 + 10 * at))
  expect listed(rising, usual, bad_pixels: [4093, 4094, 4095]).lines == []
}

test "with marked ends, positions still count from the true start" {
  spectrum: List<i32> = [999, 999, 100, 110, 120, 130, 190, 150, 160, 170, 180, 0, 999]
  expect listed(spectrum, small, bad_pixels: [0, 1, 11, 12])
    == Listing { lines: [line(6, 47, 6, 6, 47, 1, 600)], floor: 0, noise: 0, threshold: 3 }
}

test "adding marked readings at the ends only shifts the answers" (
  seed: Int,
  before: [i32],
  after: [i32],
  numbers: [u8],
) {
  spectrum = any_ragged_spectrum(seed, 60)
  bad_pixels = numbers.map(number => Int(number) % 60).filter(at => at != 30)
  (shift, longer) = (before.size, before + spectrum + after)
  more_bad_pixels = bad_pixels.map(at => at + shift)
    + List.filled_by(shift, at => at)
    + List.filled_by(after.size, i => shift + 60 + i)

  ball = Ball(radius: 6, height: 8)
  (split, longer_split) = (clean(spectrum, ball, bad_pixels), clean(longer, ball, more_bad_pixels))
  expect longer_split.baseline[shift..shift + 60] == split.baseline
  expect longer_split.peaks[shift..shift + 60] == split.peaks

  listing = listed(spectrum, ball, 2, bad_pixels: bad_pixels)
  lines = listing.lines.map(found => Line {
    ..found,
    position: found.position + shift,
    first: found.first + shift,
    last: found.last + shift,
    center: found.center + 100 * shift,
  })

  expect listed(longer, ball, 2, bad_pixels: more_bad_pixels) == Listing { ..listing, lines }
}

test "a bright marked end doesn't spoil a flat top" {
  spectrum = List.filled(2, i32(65_535)) + mesa(margin: 6, glow: 0, width: 5, top: 100)
  expect listed(spectrum, round, bad_pixels: [0, 1]).lines == [line(10, 91, 8, 12, 455, 5, 1000)]
}

test "a marked end that meets a clipped line cuts it off, as the spectrum's end would" {
  spectrum = mesa(margin: 6, glow: 0, width: 5, top: 100)
  bad_pixels = List.filled_by(6, i => 11 + i)
  expect cleaned(spectrum, round, bad_pixels).peaks
    == [0, 0, 0, 0, 0, 0, 40, 14, 5, 1, 0, 0, 0, 0, 0, 0, 0]
  expect listed(spectrum, round, bad_pixels: bad_pixels).lines == [line(6, 40, 6, 9, 60, 1, 600)]
}

test "one unmarked reading is the baseline wherever no reading is lower, and has no lines" {
  spectrum: List<i32> = [900, -5, 40, 7, 40]
  bad_pixels = [0, 1, 3, 4]
  expect cleaned(spectrum, small, bad_pixels)
    == Cleaned { baseline: [40, -5, 40, 7, 40], peaks: [860, 0, 0, 0, 0] }
  expect listed(spectrum, small, bad_pixels: bad_pixels) == no_lines
}
