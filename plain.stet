// The plain version, which handles one wavelength at a time. It says what the right answer is, so
// keep it obvious, and share no steps with the vector code that is compared with it.

import ./ball { Ball }
import ./cleaned { Cleaned }

pub fn clean(spectrum: [i32], ball: Ball) -> Cleaned {
  if spectrum.is_empty() { return Cleaned { baseline: [], peaks: [] } }

  // The ball rolls in from beyond one end and out past the other, so `tops[0]` is for the center
  // that is a radius before the first wavelength.
  var tops = List<Int>()
  for center in -Int(ball.radius)..spectrum.size + ball.radius {
    tops.push(erode_at(spectrum, ball, center))
  }

  var baseline = List<i32>(), peaks = List<u32>()
  for at, reading in spectrum {
    level = dilate_at(tops, ball, at)
    baseline.push(i32(level))
    peaks.push(u32(reading - level))
  }

  Cleaned { baseline, peaks }
}

// Returns how high the ball's top can be pushed before its surface touches a reading.
fn erode_at(spectrum: [i32], ball: Ball, center: Int) -> Int {
  var top = Int.max_value()
  for at in max(center - ball.radius, 0)..min(center + ball.radius + 1, spectrum.size) {
    top = min(top, Int(spectrum[at]) + ball.drops[(at - center).abs()])
  }

  top
}

// Returns the highest that the ball's surface gets at one wavelength, as it rolls past.
fn dilate_at(tops: [Int], ball: Ball, at: Size) -> Int {
  var level = Int.min_value()
  for center in at - ball.radius..at + ball.radius + 1 {
    level = max(level, tops[center + ball.radius] - ball.drops[(at - center).abs()])
  }

  level
}
