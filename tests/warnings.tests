// The limits that README.md warns of.

import random
import rollingball { Ball, list_lines }
import ./helpers { flat, listed, mesa, round, usual }

fn bell(distance: Int, width: F64) -> F64 { (-0.5 * (F64(distance) / width).powi(2)).exp() }

// Makes 4,096 readings of 1000 with normal noise, each the mean of `smoothing` neighbors.
fn normal_noise(sigma: F64, smoothing: Size) -> List<i32> {
  var rng = random.new(1)
  raw = List.filled_by(4096 + smoothing, _ => 1000.0 + sigma * rng.normal())
  List.filled_by(4096, at => {
    mean = raw[at..at + smoothing].sum() / F64(smoothing)
    i32(mean.round().to_int() else panic("the noise is finite"))
  })
}

test "smoothed or scaled readings get too low a default threshold" {
  (raw, smoothed) = (normal_noise(10.0, smoothing: 1), normal_noise(10.0, smoothing: 5))
  expect list_lines(raw, usual).lines == []
  expect list_lines(smoothed, usual).lines.size > 10
  expect list_lines(smoothed, usual, list_lines(raw, usual).threshold).lines == []

  quiet = normal_noise(0.3, smoothing: 1)
  scaled = quiet.map(reading => 16 * reading)
  expect list_lines(quiet, usual).lines == []
  expect list_lines(scaled, usual).lines.size > 100
  expect list_lines(scaled, usual, 16 * list_lines(quiet, usual).threshold).lines == []
}

test "a spectrum that's mostly lines gets too high a floor" {
  listing = listed([0, 40, 50, 90, 50, 40, 45, 40, 0], flat, threshold: 5)
  expect listing.floor == 40
  expect listing.lines.map(found => found.height) == [50, 5]
}

test "a faint line on a steep glow is shortened, and a taller ball helps" {
  spectrum = List.filled_by(4096, at => {
    light =
      40_000.0 * bell(at - 2048, 1200.0) + 100.0 * (bell(at - 848, 3.5) + bell(at - 3248, 3.5))
    i32(light.round().to_int() else panic("the light is finite"))
  })

  expect list_lines(spectrum, usual).lines.all(found => found.height <= 7)
  expect list_lines(spectrum, Ball(radius: 64, height: 1000)).lines
      .map(found => (found.position, found.height))
    == [(848, 62), (3248, 62)]
}

test "a flat top whose shoulders are nearly as high is listed twice" {
  var spectrum = mesa(margin: 6, glow: 0, width: 5, top: 100)
  (spectrum[6], spectrum[10]) = (99, 99)
  expect listed(spectrum, round).lines.map(found => found.position) == [6, 10]
}
