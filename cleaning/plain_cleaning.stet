// The plain version, which handles one wavelength at a time. It says what the right answer is, so
// keep it obvious, and share no steps with the vector code that is compared with it.

import ../bridging/plain_bridging { bridge }
import ./ball { Ball }
import ./cleaned { Cleaned }
import ./cleaning_model {
  dilation_is_baseline, is_baseline, is_cleaned, is_highest, is_split, is_top,
}

pub fn clean(spectrum: [i32], ball: Ball, bad_pixels: [Int]) -> Cleaned {
  claim never panics
  claim terminates
  claim is_cleaned(spectrum, ball, bad_pixels, result)

  // With nothing to bridge, this only saves copying the spectrum.
  if bad_pixels.is_empty() { return roll_ball(spectrum, ball) }

  bridged = bridge(spectrum, bad_pixels)
  smooth = roll_ball(bridged.readings, ball).baseline
  baseline = List.filled_by(spectrum.size, at => {
    nearest = at.clamp(bridged.start, bridged.end() - 1)
    min(spectrum[at], if nearest == at { smooth[at - bridged.start] } else { spectrum[nearest] })
  })

  peaks = List.filled_by(spectrum.size, at => u32(Int(spectrum[at]) - baseline[at]))
  Cleaned { baseline, peaks }
}

// Splits readings that have no bad pixels, or whose bad pixels have been bridged.
fn roll_ball(spectrum: [i32], ball: Ball) -> Cleaned {
  claim never panics
  claim terminates
  claim is_split(spectrum, ball, result)

  if spectrum.is_empty() { return Cleaned { baseline: [], peaks: [] } }

  // The ball rolls in from beyond one end and out past the other, so `tops[0]` is for the center
  // that is a radius before the first wavelength.
  var tops = List<Int>()
  for i in 0..spectrum.size + 2 * Int(ball.radius) {
    invariant tops.size == i
    invariant every j in 0..i { is_top(spectrum, ball, j - ball.radius, tops[j]) }

    tops.push(erode_at(spectrum, ball, i - ball.radius))
  }

  var baseline = List<i32>(), peaks = List<u32>()
  for at, reading in spectrum {
    invariant baseline.size == at and peaks.size == at
    invariant every j in 0..at { baseline[j] + peaks[j] == spectrum[j] }
    invariant every j in 0..at { is_baseline(spectrum, ball, j, baseline[j]) }

    level = dilate_at(tops, ball, at)
    proof dilation_is_baseline(spectrum, ball, tops, at, level)
    baseline.push(i32(level))
    peaks.push(u32(reading - level))
  }

  Cleaned { baseline, peaks }
}

// Returns how high the ball's top can be pushed before its surface touches a reading.
fn erode_at(spectrum: [i32], ball: Ball, center: Int) -> Int {
  proved require not spectrum.is_empty()
  proved require -Int(ball.radius) <= center < spectrum.size + ball.radius
  claim is_top(spectrum, ball, center, result)

  first = max(center - ball.radius, 0)
  var top = Int.max_value()
  for at in first..min(center + ball.radius + 1, spectrum.size) {
    top = min(top, Int(spectrum[at]) + ball.drops[(at - center).abs()])
  }

  top
}

// Returns the highest that the ball's surface gets at one wavelength, as it rolls past.
fn dilate_at(tops: [Int], ball: Ball, at: Size) -> Int {
  proved require at + 2 * ball.radius < tops.size
  claim is_highest(tops, ball, at, result)

  first = at - ball.radius
  var level = tops[at] - ball.drops[ball.radius]
  for center in first + 1..at + ball.radius + 1 {
    level = max(level, tops[center + ball.radius] - ball.drops[(at - center).abs()])
  }

  level
}
