// What a baseline is, in terms of the ball alone, with no erosion or dilation.

import ./ball { Ball }

// How far the ball's surface is below its top, at a wavelength that it covers.
pub spec fn drop_at(ball: Ball, center: Int, at: Int) -> Int {
  if (at - center).abs() <= ball.radius { ball.drops[(at - center).abs()] } else { 0 }
}

// The ball is on or beneath every reading that it covers. Beyond the ends, nothing is in its way.
pub spec fn fits(spectrum: [i32], ball: Ball, center: Int, top: Int) -> Bool {
  every at in 0..spectrum.size {
    if (at - center).abs() <= ball.radius { top - drop_at(ball, center, at) <= spectrum[at] }
  }
}

// The ball can be put beneath the spectrum so that its surface is at this level at this wavelength.
pub spec fn reaches(spectrum: [i32], ball: Ball, at: Int, level: Int) -> Bool {
  any center in at - ball.radius..at + ball.radius + 1 {
    fits(spectrum, ball, center, level + drop_at(ball, center, at))
  }
}

// The baseline is the highest level that the ball reaches.
pub spec fn is_baseline(spectrum: [i32], ball: Ball, at: Int, level: Int) -> Bool {
  reaches(spectrum, ball, at, level) and not reaches(spectrum, ball, at, level + 1)
}
