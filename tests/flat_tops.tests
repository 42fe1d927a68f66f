// Listing the lines that saturate the sensor.

import random
import rollingball { Ball, clean }
import ./helpers { any_ragged_spectrum, line, listed, mesa, round, usual }

test "a line that saturates the sensor is listed once" {
  expect listed(mesa(margin: 2000, glow: 1000, width: 35, top: 4095), usual).lines
    == [line(2017, 3094, 2000, 2034, 108_290, 35, 201_700)]
}

test "a flat top is raised in the list but not in the peaks, even across a marked pixel" {
  var spectrum = mesa(margin: 6, glow: 0, width: 5, top: 100)
  only = line(8, 91, 6, 10, 455, 5, 800)
  expect clean(spectrum, round).peaks[6..=10] == [91, 87, 86, 87, 91]
  expect listed(spectrum, round).lines == [only]

  spectrum[8] = each(0, 65_535)
  expect listed(spectrum, round, bad_pixels: [8]).lines == [only]
}

test "a run isn't a flat top if another reading is higher" {
  spectrum = mesa(margin: 6, glow: 0, width: 5, top: 100) + [101, 0]
  expect listed(spectrum, round).lines == [
    line(6, 91, 6, 8, 264, 3, 698),
    line(10, 91, 9, 10, 178, 2, 951),
    line(17, 100, 17, 17, 100, 1, 1700),
  ]
}

test "a run isn't a flat top if the ball reaches it" {
  expect listed(mesa(margin: 8, glow: 0, width: 11, top: 100), round).lines
    == [line(8, 40, 8, 11, 60, 1, 800), line(18, 40, 15, 18, 60, 1, 1800)]
}

test "two highest readings aren't a flat top, but three are" {
  pair: List<i32> = [0, 0, 0, 0, 0, 90, 100, 100, 0, 0, 0, 0, 0]
  expect clean(pair, round).peaks[5..=7] == [86, 95, 96]
  expect listed(pair, round).lines.map(found => found.area) == [86 + 95 + 96]

  three: List<i32> = [0, 0, 0, 0, 0, 90, 100, 100, 100, 0, 0, 0, 0, 0]
  expect clean(three, round).peaks[5..=8] == [86, 95, 95, 96]
  expect listed(three, round).lines.map(found => found.area) == [86 + 3 * 96]
}

// Each is narrower than the ball, and stands higher above the glow than the ball is tall.
test "saturated lines on any straight glow are listed once each, at their middles" (
  seed: Int,
  height: u8,
) {
  var rng = random.new(seed), expected = List<(Int, Int, Int)>()
  (radius, slope) = (rng.between(2, 20), rng.between(-3, 3))
  var spectrum = List.filled_by(300, at => i32(1000 + slope * at))
  for first in [20, 120, 220] {
    last = first + rng.between(3, 2 * radius) - 1
    spectrum[first..=last].fill(4095)
    expected.push((first, (first + last) / 2, last))
  }

  lines = listed(spectrum, Ball(u16(radius), height)).lines
  expect lines.map(found => (found.first, found.position, found.last)) == expected
}

// These walks are clipped at 12, so they have runs of it that are short, long, lit and dark.
test "only a flat top's signal is raised, and only to its highest" (seed: Int, size: u8) {
  spectrum = any_ragged_spectrum(seed, size)
  ball = Ball(radius: 8, height: 9)
  listing = listed(spectrum, ball, threshold: 1)
  var signal = clean(spectrum, ball).peaks.map(peak => max(peak - listing.floor, 0)), first = 0
  for run in spectrum.chunks_by(reading => reading) {
    along = signal[first..first + run.size].sorted()
    if run.size >= 3 and run[0] == spectrum.max() and along[0] > 0 {
      signal[first..first + run.size].fill(along[run.size - 1])
    }

    first += run.size
  }

  expect listing.lines.sum(found => found.area) == signal.sum()
  for found in listing.lines {
    expect (found.height, found.area)
      == (signal[found.position], signal[found.first..=found.last].sum())
  }
}
