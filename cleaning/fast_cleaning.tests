// Compares the vector code with the plain version.

import random
import ../rollingball

// Makes readings from `lowest` to `lowest + span`. Runs at the two extremes give the sums that are
// likeliest to overflow a lane.
fn any_spectrum(seed: Int, size: Size, lowest: i32, span: u32) -> List<i32> {
  var rng = random.new(seed), spectrum = List<i32>()
  while spectrum.size < size {
    above = [0, Int(span), rng.below(Int(span) + 1)][rng.below(3)]
    spectrum.grow_by(1 + rng.below(4), i32(lowest + above))
  }

  spectrum.truncate(size)
  spectrum
}

// Makes a wandering glow with noise and peaks, from 0 to `span`. The ball rests on many readings of
// it, and often nearly ties between them.
fn any_glow(seed: Int, size: Size, span: Int) -> List<i32> {
  var rng = random.new(seed)
  noise = span >> rng.between(5, 12)
  var glow = rng.between(0, span), slope = 0
  List.filled_by(size, _ => {
    if rng.below(60) == 0 { slope = rng.between(-span / 300, span / 300) }
    glow = (glow + slope).clamp(0, span)
    peak = if rng.below(100) == 0 { rng.below(span / 4 + 1) } else { 0 }
    i32(min(glow + peak + rng.between(0, noise), span))
  })
}

// This also tries both of the ways that `clean` picks between, whichever it would pick.
pub fn expect_same_as_plain(spectrum: [i32], ball: Ball) {
  expected = rollingball.clean_plain(spectrum, ball)
  expect rollingball.clean(spectrum, ball) == expected
  if spectrum.is_empty() { return }

  (lowest, highest) = extremes(spectrum)
  span = u32(Int(highest) - lowest)
  expect sweep.clean(spectrum, ball, lowest, span) == expected
  expect staircase.clean(spectrum, ball, lowest, span) == expected
}

test "any readings give the plain version's result" (spectrum: [i32], radius: u8, height: u32) {
  expect_same_as_plain(spectrum, Ball(radius, height))
}

test "long spectra give the plain version's result, in each type of lane" (
  seed: Int,
  size: u8,
  radius: u8,
) {
  span = each(u32(4095), 1_000_000, u32.max_value())
  spectrum = any_spectrum(seed, 2 * Int(size), i32.min_value(), span)
  expect_same_as_plain(spectrum, Ball(radius / 4, span / 8))
}

test "glows give the plain version's result, with balls from flat to tall" (
  seed: Int,
  size: u8,
  radius: u8,
  tallness: u8,
) {
  span = each(4095, 65_535, 1 << 22, 1 << 30)
  ball = Ball(radius, u32(span >> (tallness % 24)))
  expect_same_as_plain(any_glow(seed, 2 * Int(size), span), ball)
}

test "the collection's sensors and balls give the plain version's result" {
  span = each(4095, 65_535, 1 << 22)
  (radius, share) = each((25, 5), (64, 10), (150, 20), (400, 50))
  expect_same_as_plain(any_glow(radius, 1700, span), Ball(u16(radius), u32(span / share)))
}

// The ball touches both pits to within a sixteenth of a count, but they round to different counts.
test "a near tie between two contacts is cleaned exactly" {
  var spectrum = List.filled(200, i32(6000))
  (spectrum[127], spectrum[142]) = (3837, 4017)
  expect_same_as_plain(spectrum, Ball(radius: 400, height: 13_107))
}

// One very bright reading leaves too few bits for the fraction that these shallow balls need.
test "contacts that are only known to within a margin give an exact baseline" (seed: Int) {
  (brightest, radius, height) = each((1 << 16, 40, 3), (1 << 20, 120, 300), (1 << 21, 300, 5000))
  var spectrum = any_glow(seed, 300, 4 * height)
  spectrum[150] = i32(brightest)
  expect_same_as_plain(spectrum, Ball(u16(radius), u32(height)))
}

test "a margin in 64-bit lanes gives an exact baseline" {
  var spectrum = any_glow(3, 60, 3)
  (spectrum[0], spectrum[30]) = (i32.max_value(), -1)
  expect_same_as_plain(spectrum, Ball(radius: 3000, height: 1))
}

test "every size around the edges of a group is cleaned exactly" {
  ball = Ball(each(u16(10), 96), height: 200)
  from = each(1, 110)
  for size in from..from + 25 { expect_same_as_plain(any_glow(size, size, 4095), ball) }
}

test "ceilings on each side of what 32-bit lanes can hold are cleaned exactly" {
  (radius, height, bits) = each((20, 1000, 0), (20, 1 << 21, 0), (100, 2600, 2), (100, 700, 0))
  span = u32((1 << (23 - bits)) - 2 * height + each(-2, -1, 0))
  (low, high) = (i32.min_value(), i32(Int(i32.min_value()) + span))
  ball = Ball(u16(radius), u32(height))
  expect_same_as_plain([high, low, low, high], ball)
  expect_same_as_plain([low, high, high, low], ball)
  expect_same_as_plain(any_spectrum(1, 150, low, span), ball)
}

test "every size around the edges of a strip is cleaned exactly" {
  span = each(u32(4095), 1_000_000, u32.max_value())
  ball = Ball(each(u16(0), 1, 3), span / 8)
  for size in 0..=130 {
    expect_same_as_plain(any_spectrum(size, size, i32.min_value(), span), ball)
  }
}

test "spans and heights on each side of what a lane can hold are cleaned exactly" {
  limit = each(Int(u16.max_value()), Int(u32.max_value()))
  height = each(1, 1000, limit / 4, limit / 3 - 1)
  span = u32(limit - 3 * height + each(-1, 0, 1, 2))
  (low, high) = (i32.min_value(), i32(Int(i32.min_value()) + span))
  ball = Ball(each(u16(1), 7), u32(height))
  expect_same_as_plain([high, low, low, high], ball)
  expect_same_as_plain([low, high, high, low], ball)
  expect_same_as_plain(any_spectrum(1, 150, low, span), ball)
}

test "a ball that is wider than the spectrum cleans it exactly" {
  spectrum = any_spectrum(2, each(1, 2, 40), -500, 1000)
  expect_same_as_plain(spectrum, Ball(300, each(u32(0), 700, 100_000, u32.max_value())))
}

// On a steep slope, only the ball's rim touches, so skipping one distance too many would show.
test "a ball that overhangs the ends by whole strips cleans exactly" {
  slope = each(-1000, 1000)
  spectrum = List.filled_by(each(1, 2, 5), at => i32(at * slope))
  height = each(u32(0), 5000)
  for radius in 60..=135 { expect_same_as_plain(spectrum, Ball(u16(radius), height)) }
}

// Every column under a flat ball ties, so its contacts are found out of order.
test "a flat ball cleans long level stretches exactly" {
  stretch = each(500, 2000)
  spectrum = List.filled_by(1300, at => i32(at / stretch % 2))
  expect_same_as_plain(spectrum, Ball(radius: each(u16(90), 300), height: 0))
}

test "shallow balls clean long ramps exactly, beside one very bright reading" {
  (run, rise) = each((7, 1), (7, -1), (40, 1), (40, -1))
  var spectrum = List.filled_by(900, at => i32(300 + rise * at / run))
  spectrum[899] = 1 << 16
  expect_same_as_plain(spectrum, Ball(radius: 200, height: each(u32(50), 90)))
}

// Here those contacts would be outside their run's columns, if a flat ball were eroded in 16 bits.
test "a flat ball exactly cleans a level glow that's long enough to pack" {
  var spectrum = List.filled(each(512, 1100), i32(1))
  spectrum[0] = 0
  expect_same_as_plain(spectrum, Ball(radius: 200, height: 0))
}

// Beyond an end, the ball's rim rests on the padding, so its top is two heights above the readings.
test "a wide ball that rises to the ceiling cleans exactly" {
  spectrum = List.filled(600, i32(1))
  expect_same_as_plain(spectrum, Ball(radius: 450, height: 100))
}
