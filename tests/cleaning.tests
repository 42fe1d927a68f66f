// The rules of cleaning. fast_cleaning.tests compares the vector code with the plain version.

import rollingball { Ball, Cleaned, clean }
import ./helpers { small, spike_on_slope }

test "a spike on a slope is left as a peak, less what the ball pokes into it" {
  split = clean(spike_on_slope, small)
  expect split.baseline == [100, 110, 120, 130, 143, 150, 160, 170, 180]
  expect split.peaks == [0, 0, 0, 0, 47, 0, 0, 0, 0]
}

test "the baseline is never above a reading, and the peak is the rest" (
  spectrum: [i32],
  radius: u8,
  height: u32,
) {
  Cleaned { baseline, peaks } = clean(spectrum, Ball(radius, height))
  expect baseline.size == spectrum.size and peaks.size == spectrum.size
  for at, reading in spectrum {
    expect baseline[at] <= reading
    expect Int(baseline[at]) + peaks[at] == reading
  }
}

test "a constant glow leaves the peaks unchanged" (
  counts: [u16],
  glow: i32,
  radius: u8,
  height: u16,
) {
  // The readings are on the side of zero that leaves room for any glow.
  spectrum = counts.map(count => if glow > 0 { -i32(count) } else { i32(count) })
  ball = Ball(radius, height)
  expect clean(spectrum.map(reading => reading + glow), ball).peaks == clean(spectrum, ball).peaks
}

test "a baseline has no peaks of its own" (spectrum: [i32], radius: u8, height: u32) {
  ball = Ball(radius, height)
  expect clean(clean(spectrum, ball).baseline, ball).peaks.all(peak => peak == 0)
}
