import random
import rollingball { Ball, Line, Listing, clean, list_lines, list_lines_plain }
import ./helpers {
  any_ragged_spectrum, flat, high, line, listed, low, mesa, no_lines, round, small, spike_on_slope,
  usual,
}

test "a line on a slope" {
  only = line(4, 47, 4, 4, 47, 1, 400)
  expect listed(spike_on_slope, small)
    == Listing { lines: [only], floor: 0, noise: 0, threshold: 3 }
  expect listed(spike_on_slope, small, threshold: 47).lines == [only]
  expect listed(spike_on_slope, small, threshold: 48).lines == []
  expect listed(spike_on_slope, small, least_width: 2).lines == []
}

test "a pair is listed twice if the signal falls by the threshold between them" {
  spectrum: List<i32> = [0, 0, 0, 0, 10, 60, 100, 50, 30, 70, 40, 0, 0, 0, 0]
  (left, right) = (line(6, 100, 4, 8, 250, 3, 595), line(9, 70, 9, 10, 110, 2, 936))
  expect listed(spectrum, flat, threshold: 40)
    == Listing { lines: [left, right], floor: 0, noise: 10, threshold: 40 }
  expect listed(spectrum, flat, threshold: 41).lines == [line(6, 100, 4, 10, 360, 4, 671)]
  expect listed(spectrum, flat, threshold: 40, least_width: 3).lines == [left]
}

test "noise sets the floor and the threshold, whatever the glow" {
  readings: List<i32> = [
    500, 502, 503, 502, 504, 503, 502, 530, 562, 540, 502, 503, 509, 503, 502, 503, 500,
  ]
  glow = each(i32(0), -1000)
  spectrum = readings.map(reading => reading + glow)
  strong = line(8, 59, 7, 9, 123, 2, 839)
  expect listed(spectrum, flat) == Listing { lines: [strong], floor: 3, noise: 4, threshold: 15 }
  expect listed(spectrum, flat, threshold: 5).lines == [strong, line(12, 6, 12, 12, 6, 1, 1200)]
}

test "ties go to the left" {
  spectrum: List<i32> = [0, 0, 0, 0, 50, 50, 50, 50, 45, 45, 50, 0, 0, 0, 0, 0]
  expect listed(spectrum, flat, threshold: 6)
    == Listing { lines: [line(5, 50, 4, 10, 340, 7, 696)], floor: 0, noise: 0, threshold: 6 }
  expect listed(spectrum, flat, threshold: 5).lines
    == [line(5, 50, 4, 8, 245, 5, 596), line(10, 50, 9, 10, 95, 2, 953)]
}

test "readings at the limits" {
  tallest = line(2, 4_294_967_295, 2, 3, 8_589_934_590, 2, 250)
  expect listed([low, low, high, high, low], flat, threshold: 1)
    == Listing { lines: [tallest], floor: 0, noise: 4_294_967_295, threshold: 1 }
  expect listed([low, high, low], flat)
    == Listing { lines: [], floor: 0, noise: 8_589_934_590, threshold: 25_769_803_773 }
}

test "nothing to find" {
  expect listed([], flat) == no_lines
  expect listed([5], flat) == no_lines
  expect listed([5, 9], flat) == no_lines
  expect listed([7, 7, 7, 7, 7, 7], flat, threshold: 0).lines == []
}

test "thresholds and least widths at the limits" {
  spectrum: List<i32> = [0, 0, 0, 1, 1, 2, 1, 2, 0, 0, 0]
  lines: List<Line> = [line(5, 2, 3, 6, 5, 4, 460), line(7, 2, 7, 7, 2, 1, 700)]
  least = each(1, 0, -1, Int.min_value())
  expect listed(spectrum, flat, least, least)
    == Listing { lines, floor: 0, noise: 1, threshold: least }
  expect listed(spectrum, flat, Int.max_value(), least).lines == []
  expect listed(spectrum, flat, least, Int.max_value()).lines == []
}

test "a width counts wavelengths that don't adjoin, and half of an odd height isn't rounded down" {
  expect listed([0, 0, 0, 9, 4, 5, 0, 0], flat, threshold: 2).lines
    == [line(3, 9, 3, 5, 18, 2, 371)]
}

// The exact center is 3.375.
test "half a hundredth goes up" {
  expect listed([0, 0, 0, 5, 3, 0, 0], flat, threshold: 1).lines == [line(3, 5, 3, 4, 8, 2, 338)]
}

test "a median is the lower of two middles" {
  listing = listed([0, 1, 4, 9, 20, 0], flat)  // It bends by 2, 2, 6 and 31.
  expect (listing.floor, listing.noise) == (1, 2)
}

// The proof that the two agree doesn't cover their defaults, and `listed` has its own.
test "both versions let the noise set the threshold, and keep a width of 1, unless told otherwise" {
  spectrum: List<i32> = [0, 0, 0, 0, 0, 9, 0, 0, 0, 0, 0]
  expected = Listing { lines: [line(5, 9, 5, 5, 9, 1, 500)], floor: 0, noise: 0, threshold: 3 }
  expect list_lines(spectrum, flat) == expected
  expect list_lines_plain(spectrum, flat) == expected
}

test "any readings give the plain version's list" (
  spectrum: [i32],
  radius: u8,
  height: u32,
  threshold: Int?,
  least_width: Int,
) {
  _ = listed(spectrum, Ball(radius, height), threshold, least_width)
}

test "so does every small group of summits" {
  threshold = each(1, 2, 3)
  for digits in 0..1024 {
    var spectrum = List.filled(11, i32(0))
    for at in 0..5 { spectrum[at + 1] = i32((digits >> (2 * at)) % 4) }
    _ = listed(spectrum, Ball(radius: 3, height: 0), threshold)
  }
}

test "no light is counted twice or made up" (seed: Int, size: u8, threshold: u8) {
  spectrum = any_ragged_spectrum(seed, size)
  peaks = clean(spectrum, flat).peaks
  listing = listed(spectrum, flat, Int(threshold % 6))
  var previous_last = -1
  for found in listing.lines {
    expect previous_last < found.first <= found.position <= found.last
    expect found.area == peaks[found.first..=found.last].sum(peak => max(peak - listing.floor, 0))
    previous_last = found.last
  }
}

test "a constant glow changes nothing in the list" (seed: Int, size: u8, glow: i16) {
  spectrum = any_ragged_spectrum(seed, size)
  expect listed(spectrum.map(reading => reading + glow), flat) == listed(spectrum, flat)
}

test "leaving out narrow lines changes no other" (seed: Int, size: u8) {
  spectrum = any_ragged_spectrum(seed, size)
  expect listed(spectrum, flat, threshold: 2, least_width: 3).lines
    == listed(spectrum, flat, threshold: 2).lines.filter(found => found.width >= 3)
}

test "the README's warning about a spectrum that's mostly lines" {
  listing = listed([0, 40, 50, 90, 50, 40, 45, 40, 0], flat, threshold: 5)
  expect listing.floor == 40
  expect listing.lines.map(found => found.height) == [50, 5]
}

fn bell(distance: Int, width: F64) -> F64 { (-0.5 * (F64(distance) / width).powi(2)).exp() }

test "the README's warning about faint lines on a steep glow" {
  spectrum = List.filled_by(4096, at => {
    light =
      40_000.0 * bell(at - 2048, 1200.0) + 100.0 * (bell(at - 848, 3.5) + bell(at - 3248, 3.5))
    i32(light.round().to_int() else panic("the light is finite"))
  })

  expect list_lines(spectrum, usual).lines.all(found => found.height <= 7)
  expect list_lines(spectrum, Ball(radius: 64, height: 1000)).lines
      .map(found => (found.position, found.height))
    == [(848, 62), (3248, 62)]
}

test "a marked dead pixel leaves no false lines" {
  var spectrum = List.filled(19, i32(100))
  (spectrum[5], spectrum[13]) = (0, 160)
  ball = Ball(radius: 3, height: 30)
  expect listed(spectrum, ball).lines.map(found => found.position) == [4, 6, 13]
  expect listed(spectrum, ball, bad_pixels: [5])
    == Listing { lines: [line(13, 58, 13, 13, 58, 1, 1300)], floor: 0, noise: 0, threshold: 3 }
}

test "a marked pixel doesn't split a line, whatever it reads" {
  var spectrum: List<i32> = [
    500, 500, 500, 500, 520, 560, 600, 0, 560, 520, 500, 500, 500, 500, 500,
  ]
  unmarked = listed(spectrum, flat, threshold: 20)
  expect unmarked.noise == 20
  expect unmarked.lines.map(found => found.position) == [6, 8]

  spectrum[7] = each(0, 65_535, low, high)
  expect listed(spectrum, flat, threshold: 20, bad_pixels: [7])
    == Listing { lines: [line(6, 100, 4, 9, 340, 4, 647)], floor: 0, noise: 0, threshold: 20 }
}

test "a pixel that's stuck bright is no line if it's marked, unless every reading is" {
  expect listed(spike_on_slope, small, bad_pixels: [4]) == no_lines
  expect listed(spike_on_slope, small, bad_pixels: [4, -1, 9, 4]) == no_lines
  expect listed(spike_on_slope, small, bad_pixels: [0, 1, 2, 3, 4, 5, 6, 7, 8])
    == Listing { ..no_lines, lines: [line(4, 47, 4, 4, 47, 1, 400)] }
  expect listed([], flat, bad_pixels: [0]) == no_lines
}

test "marks give the bridged spectrum's lines, whatever they read" (seed: Int, misreading: i32) {
  var bridged = any_ragged_spectrum(seed, 60)
  (bridged[0], bridged[59]) = (bridged[1], bridged[58])
  bridged[30] = (bridged[29] + bridged[31]) / 2

  marks = [30, 59, 0]
  var spectrum = copy bridged
  for at in marks { spectrum[at] = misreading }
  expect listed(spectrum, flat, bad_pixels: marks) == listed(bridged, flat, bad_pixels: marks)

  // Leaving the marked peaks out can move the floor, and every line with it.
  (marked, unmarked) = (listed(spectrum, flat, 2, 3, marks), listed(bridged, flat, 2, 3))
  if marked.floor == unmarked.floor { expect marked.lines == unmarked.lines }
}

test "any marks give the plain version's list, whatever the glow" (
  seed: Int,
  size: u8,
  numbers: [u8],
  glow: i16,
) {
  spectrum = any_ragged_spectrum(seed, size)
  marks = numbers.map(number => Int(number) - 1)
  expect listed(spectrum.map(reading => reading + glow), flat, 2, bad_pixels: marks)
    == listed(spectrum, flat, 2, bad_pixels: marks)
}

test "marking many pixels makes no false lines" {
  spectrum = List.filled_by(4096, at => i32(1000 + at.pow(3) % 41))
  expect listed(spectrum, usual, bad_pixels: List.filled_by(1500, i => 1000 + i))
    == Listing { lines: [], floor: 17, noise: 21, threshold: 66 }
}

test "the unmarked readings are closed up to measure the noise" {
  spectrum: List<i32> = [
    500, 504, 502, 506, 500, 0, 0, 0, 0, 0, 0, 0, 0, 0, 500, 506, 502, 560, 503, 505, 500,
  ]
  expect listed(spectrum, flat, bad_pixels: List.filled_by(9, i => 5 + i))
    == Listing { lines: [line(17, 58, 17, 19, 62, 1, 1700)], floor: 2, noise: 7, threshold: 24 }
}

// The noise stays within 20 counts of the glow, so nothing in it is a line.
test "however much of a noisy glow is marked, it has no lines" (seed: Int) {
  var rng = random.new(seed), marks = List<Int>()
  spectrum = List.filled_by(1500, _ => i32(1000 + rng.between(-20, 20)))

  // Up to four fifths of it is marked, in a few long gaps or in many short ones.
  gaps = each(1, 4, 400)
  for _ in 0..gaps {
    size = rng.between(1, 1200 / gaps)
    first = rng.below(spectrum.size - size + 1)
    for at in first..first + size { marks.push(at) }
  }

  expect list_lines(spectrum, usual, bad_pixels: marks).lines == []
}

test "only unmarked readings set the floor and the noise" (seed: Int, size: u8) {
  var rng = random.new(seed), marks = List<Int>(), unmarked = List<Int>()
  spectrum = List.filled_by(size, _ => i32(rng.below(100)))
  tenths_marked = rng.below(10)
  for at in 0..spectrum.size {
    if rng.below(10) < tenths_marked { marks.push(at) } else { unmarked.push(at) }
  }

  if unmarked.is_empty() { return }
  peaks = clean(spectrum, flat, marks).peaks
  listing = listed(spectrum, flat, bad_pixels: marks)
  expect listing.floor == unmarked.map(at => peaks[at]).sorted()[(unmarked.size - 1) / 2]
  expect listing.noise == list_lines(unmarked.map(at => spectrum[at]), flat).noise
}

test "marking the bright end of a slope makes no false line" {
  falling = List.filled_by(1000, at => i32(30_000 - 5 * at))
  expect listed(falling, usual, bad_pixels: List.filled_by(10, at => at)).lines == []

  rising = List.filled_by(4096, at => i32(1000 + 10 * at))
  expect listed(rising, usual, bad_pixels: [4093, 4094, 4095]).lines == []
}

test "with marked ends, positions still count from the true start" {
  spectrum: List<i32> = [999, 999, 100, 110, 120, 130, 190, 150, 160, 170, 180, 0, 999]
  expect listed(spectrum, small, bad_pixels: [0, 1, 11, 12])
    == Listing { lines: [line(6, 47, 6, 6, 47, 1, 600)], floor: 0, noise: 0, threshold: 3 }
}

test "marked pixels anywhere in a straight glow leave no line, and no peak beside them" (
  seed: Int,
  slope: i8,
  radius: u8,
  height: u8,
) {
  var rng = random.new(seed), marks = List<Int>()
  var spectrum = List.filled_by(40, at => i32(at * slope))
  unmarked = rng.below(40)
  for at in 0..40 {
    if at != unmarked and rng.below(2) == 0 {
      marks.push(at)
      spectrum[at] = i32(rng.between(low, high))
    }
  }

  ball = Ball(radius, height)
  expect listed(spectrum, ball, threshold: 1, bad_pixels: marks).lines == []
  for at, peak in clean(spectrum, ball, marks).peaks { expect marks.has(at) or peak == 0 }
}

test "adding marked readings at the ends only shifts the answers" (
  seed: Int,
  before: [i32],
  after: [i32],
  numbers: [u8],
) {
  spectrum = any_ragged_spectrum(seed, 60)
  marks = numbers.map(number => Int(number) % 60).filter(at => at != 30)
  (shift, longer) = (before.size, before + spectrum + after)
  more_marks = marks.map(at => at + shift)
    + List.filled_by(shift, at => at)
    + List.filled_by(after.size, i => shift + 60 + i)

  ball = Ball(radius: 6, height: 8)
  (split, longer_split) = (clean(spectrum, ball, marks), clean(longer, ball, more_marks))
  expect longer_split.baseline[shift..shift + 60] == split.baseline
  expect longer_split.peaks[shift..shift + 60] == split.peaks

  listing = listed(spectrum, ball, 2, bad_pixels: marks)
  lines = listing.lines.map(found => Line {
    ..found,
    position: found.position + shift,
    first: found.first + shift,
    last: found.last + shift,
    center: found.center + 100 * shift,
  })

  expect listed(longer, ball, 2, bad_pixels: more_marks) == Listing { ..listing, lines }
}

test "a line that saturates the sensor is listed once" {
  expect listed(mesa(margin: 2000, glow: 1000, width: 35, top: 4095), usual).lines
    == [line(2017, 3094, 2000, 2034, 108_290, 35, 201_700)]
}

test "a flat top is raised in the list but not in the peaks, even across a marked pixel" {
  var spectrum = mesa(margin: 6, glow: 0, width: 5, top: 100)
  only = line(8, 91, 6, 10, 455, 5, 800)
  expect clean(spectrum, round).peaks[6..=10] == [91, 87, 86, 87, 91]
  expect listed(spectrum, round).lines == [only]

  spectrum[8] = each(0, 65_535)
  expect listed(spectrum, round, bad_pixels: [8]).lines == [only]
}

test "a run isn't a flat top if another reading is higher" {
  spectrum = mesa(margin: 6, glow: 0, width: 5, top: 100) + [101, 0]
  expect listed(spectrum, round).lines == [
    line(6, 91, 6, 8, 264, 3, 698),
    line(10, 91, 9, 10, 178, 2, 951),
    line(17, 100, 17, 17, 100, 1, 1700),
  ]
}

test "nor is it if the ball reaches it" {
  expect listed(mesa(margin: 8, glow: 0, width: 11, top: 100), round).lines
    == [line(8, 40, 8, 11, 60, 1, 800), line(18, 40, 15, 18, 60, 1, 1800)]
}

// Each is narrower than the ball, and stands higher above the glow than the ball is tall.
test "saturated lines on any straight glow are listed once each, at their middles" (
  seed: Int,
  height: u8,
) {
  var rng = random.new(seed), expected = List<(Int, Int, Int)>()
  (radius, slope) = (rng.between(2, 20), rng.between(-3, 3))
  var spectrum = List.filled_by(300, at => i32(1000 + slope * at))
  for first in [20, 120, 220] {
    last = first + rng.between(3, 2 * radius) - 1
    spectrum[first..=last].fill(4095)
    expected.push((first, (first + last) / 2, last))
  }

  lines = listed(spectrum, Ball(u16(radius), height)).lines
  expect lines.map(found => (found.first, found.position, found.last)) == expected
}

test "two highest readings aren't a flat top, but three are" {
  pair: List<i32> = [0, 0, 0, 0, 0, 90, 100, 100, 0, 0, 0, 0, 0]
  expect clean(pair, round).peaks[5..=7] == [86, 95, 96]
  expect listed(pair, round).lines.map(found => found.area) == [86 + 95 + 96]

  three: List<i32> = [0, 0, 0, 0, 0, 90, 100, 100, 100, 0, 0, 0, 0, 0]
  expect clean(three, round).peaks[5..=8] == [86, 95, 95, 96]
  expect listed(three, round).lines.map(found => found.area) == [86 + 3 * 96]
}

// These walks are clipped at 12, so they have runs of it that are short, long, lit and dark.
test "only a flat top's signal is raised, and only to its highest" (seed: Int, size: u8) {
  spectrum = any_ragged_spectrum(seed, size)
  ball = Ball(radius: 8, height: 9)
  listing = listed(spectrum, ball, threshold: 1)
  var signal = clean(spectrum, ball).peaks.map(peak => max(peak - listing.floor, 0)), first = 0
  for run in spectrum.chunks_by(reading => reading) {
    along = signal[first..first + run.size].sorted()
    if run.size >= 3 and run[0] == spectrum.max() and along[0] > 0 {
      signal[first..first + run.size].fill(along[run.size - 1])
    }

    first += run.size
  }

  expect listing.lines.sum(found => found.area) == signal.sum()
  for found in listing.lines {
    expect (found.height, found.area)
      == (signal[found.position], signal[found.first..=found.last].sum())
  }
}

test "the README's warning about a flat top whose shoulders are nearly as high" {
  var spectrum = mesa(margin: 6, glow: 0, width: 5, top: 100)
  (spectrum[6], spectrum[10]) = (99, 99)
  expect listed(spectrum, round).lines.map(found => found.position) == [6, 10]
}

// Makes 4,096 readings of 1000 with normal noise, each the mean of `smoothing` neighbors.
fn normal_noise(sigma: F64, smoothing: Size) -> List<i32> {
  var rng = random.new(1)
  raw = List.filled_by(4096 + smoothing, _ => 1000.0 + sigma * rng.normal())
  List.filled_by(4096, at => {
    mean = raw[at..at + smoothing].sum() / F64(smoothing)
    i32(mean.round().to_int() else panic("the noise is finite"))
  })
}

test "the README's warning about smoothed or scaled readings" {
  (raw, smoothed) = (normal_noise(10.0, smoothing: 1), normal_noise(10.0, smoothing: 5))
  expect list_lines(raw, usual).lines == []
  expect list_lines(smoothed, usual).lines.size > 10
  expect list_lines(smoothed, usual, list_lines(raw, usual).threshold).lines == []

  quiet = normal_noise(0.3, smoothing: 1)
  scaled = quiet.map(reading => 16 * reading)
  expect list_lines(quiet, usual).lines == []
  expect list_lines(scaled, usual).lines.size > 100
  expect list_lines(scaled, usual, 16 * list_lines(quiet, usual).threshold).lines == []
}
