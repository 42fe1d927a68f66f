// The limits that README.md warns of.

import random
import rollingball { Ball, list_lines }
import ./helpers { flat, line, listed, mesa, round, usual }

fn bell(distance: Int, width: F64) -> F64 { (-0.5 * (F64(distance) / width).powi(2)).exp() }

fn to_reading(light: F64) -> i32 {
  i32(light.round().to_int() else panic("the light is finite"))
}

// Makes 4,096 readings of 1000 with normal noise, each the mean of `smoothing` neighbors.
fn normal_noise(sigma: F64, smoothing: Size) -> List<i32> {
  var rng = random.new(1)
  raw = List.filled_by(4096 + smoothing, _ => 1000.0 + sigma * rng.normal())
  List.filled_by(4096, at => to_reading(raw[at..at + smoothing].sum() / F64(smoothing)))
}

test "smoothed or scaled readings get too low a default threshold" {
  (raw, smoothed) = (normal_noise(10.0, smoothing: 1), normal_noise(10.0, smoothing: 5))
  expect list_lines(raw, usual).lines == []
  expect list_lines(smoothed, usual).lines.size > 10
  expect list_lines(smoothed, usual, list_lines(raw, usual).threshold).lines == []

  quiet = normal_noise(0.3, smoothing: 1)
  scaled = quiet.map(reading => 16 * reading)
  expect list_lines(quiet, usual).lines == []
  expect list_lines(scaled, usual).lines.size > 100
  expect list_lines(scaled, usual, 16 * list_lines(quiet, usual).threshold).lines == []
}

test "a spectrum that's mostly lines gets too high a floor" {
  listing = listed([0, 40, 50, 90, 50, 40, 45, 40, 0], flat, threshold: 5)
  expect listing.floor == 40
  expect listing.lines.map(found => found.height) == [50, 5]
}

test "a faint line on a steep glow is shortened, and a taller ball helps" {
  spectrum = List.filled_by(4096, at => {
    light =
      40_000.0 * bell(at - 2048, 1200.0) + 100.0 * (bell(at - 848, 3.5) + bell(at - 3248, 3.5))
    to_reading(light)
  })

  expect list_lines(spectrum, usual).lines.all(found => found.height <= 7)
  expect list_lines(spectrum, Ball(radius: 64, height: 1000)).lines
      .map(found => (found.position, found.height))
    == [(848, 62), (3248, 62)]
}

test "a flat top whose shoulders are nearly as high is listed twice" {
  var spectrum = mesa(margin: 6, glow: 0, width: 5, top: 100)
  (spectrum[6], spectrum[10]) = (99, 99)
  expect listed(spectrum, round).lines.map(found => found.position) == [6, 10]
}

test "a step in the glow is listed as a line" {
  spectrum = List.filled(2048, i32(1000)) + List.filled(2048, i32(1200))
  expect listed(spectrum, usual).lines == [line(2048, 100, 2048, 2105, 1428, 9, 205_149)]
}

test "a tight hump in the glow is listed as a line, and a taller ball helps" {
  spectrum = List.filled_by(4096, at => to_reading(1000.0 + 3000.0 * bell(at - 2048, 200.0)))
  expect list_lines(spectrum, usual).lines.map(found => found.height) == [67]
  expect list_lines(spectrum, Ball(radius: 64, height: 300)).lines == []
}

test "a least width of 2 drops a real line if a spike lands on its top" {
  var spectrum = mesa(margin: 8, glow: 0, width: 5, top: 60)
  (spectrum[8], spectrum[10], spectrum[12]) = (20, 300, 20)
  expect listed(spectrum, flat).lines == [line(10, 300, 8, 12, 460, 1, 1000)]
  expect listed(spectrum, flat, least_width: 2).lines == []

  spectrum[10] = 100
  expect listed(spectrum, flat, least_width: 2).lines == [line(10, 100, 8, 12, 260, 3, 1000)]
}

test "a least width of 2 keeps a spike that's beside a marked pixel" {
  var spectrum = List.filled(4096, i32(1000))
  spectrum[2000] = 1500
  expect listed(spectrum, usual, least_width: 2).lines == []
  expect listed(spectrum, usual, least_width: 2, bad_pixels: [2001]).lines
    == [line(2000, 500, 2000, 2001, 750, 2, 200_033)]
}

test "a saturated line's position can be on a high shoulder, while its center isn't" {
  var spectrum = mesa(margin: 6, glow: 0, width: 5, top: 100)
  (spectrum[6], spectrum[10]) = (99, 60)
  expect listed(spectrum, round).lines == [line(6, 90, 6, 10, 402, 5, 781)]
}
