import rollingball { Ball, Cleaned, clean, list_lines }
import ./helpers { cleaned, flat, high, low, small, spike_on_slope, usual }

// Turns any numbers into positions that are in the spectrum, or just beyond an end.
fn marks_for(spectrum: [i32], numbers: [u8]) -> List<Int> {
  numbers.map(number => number % (spectrum.size + 2) - 1)
}

test "the README's example" {
  spectrum: List<i32> = [100, 110, 120, 130, 190, 150, 0, 170, 180]
  split = cleaned(spectrum, small, [4, 6])
  expect split.baseline == [100, 110, 120, 130, 140, 150, 0, 170, 180]
  expect split.peaks == [0, 0, 0, 0, 50, 0, 0, 0, 0]
  expect list_lines(spectrum, small, bad_pixels: [4, 6]).lines == []
}

test "the baseline runs smoothly under a pixel that's stuck bright, however it's marked" {
  for marks in [List.filled(1, 4), [4, -1, 9, 4], [Int.min_value(), 4, Int.max_value()]] {
    split = cleaned(spike_on_slope, small, marks)
    expect split.baseline == [100, 110, 120, 130, 140, 150, 160, 170, 180]
    expect split.peaks == [0, 0, 0, 0, 50, 0, 0, 0, 0]
  }
}

test "the baseline dips to a dead pixel's reading, and only there" {
  spectrum: List<i32> = [100, 110, 120, 130, 0, 150, 160, 170, 180]
  expect cleaned(spectrum, small, [4]) == Cleaned { baseline: spectrum, peaks: List.filled(9, 0) }
}

test "a marked pixel in a line keeps what it reads above the baseline" {
  (reading, level, peak) = each((499, 499, 0), (500, 500, 0), (530, 500, 30), (900, 500, 400))
  expect cleaned([500, 600, i32(reading), 600, 500], flat, [2])
    == Cleaned { baseline: [500, 500, i32(level), 500, 500], peaks: [0, 100, u32(peak), 100, 0] }
}

test "marking every reading cleans as marking none does" {
  split = cleaned(spike_on_slope, small, [0, 1, 2, 3, 4, 5, 6, 7, 8])
  expect split == clean(spike_on_slope, small)
  expect (split.baseline[4], split.peaks[4]) == (143, 47)
  expect cleaned([], flat, [0]) == Cleaned { baseline: [], peaks: [] }
}

test "a bridge is rounded down, whatever the glow" {
  expect cleaned([-10, 500, 500, -20], flat, [2, 1])
    == Cleaned { baseline: [-10, -14, -17, -20], peaks: [0, 514, 517, 0] }
  expect cleaned([990, 1500, 1500, 980], flat, [2, 1]).peaks == [0, 514, 517, 0]
}

test "bad pixels at the ends" {
  expect cleaned([900, 900, 50, 60, 70, 900], flat, [0, 1, 5])
    == Cleaned { baseline: [50, 50, 50, 60, 70, 70], peaks: [850, 850, 0, 0, 0, 830] }
}

test "bad pixels at the limits" {
  split = cleaned([low, high, high, high], flat, [1, 2])
  expect split.baseline == [low, -715_827_883, 715_827_882, high]
  expect split.peaks == [0, 2_863_311_530, 1_431_655_765, 0]
  expect cleaned([high, low, high], flat, [1]).peaks == [0, 0, 0]
  expect cleaned([low, high, low], flat, [1]).peaks == [0, u32.max_value(), 0]
}

test "with any marks, the baseline is never above a reading, and the peak is the rest" (
  spectrum: [i32],
  numbers: [u8],
  radius: u8,
  height: u32,
) {
  Cleaned { baseline, peaks } =
    cleaned(spectrum, Ball(radius, height), marks_for(spectrum, numbers))
  expect baseline.size == spectrum.size and peaks.size == spectrum.size
  for at, reading in spectrum {
    expect baseline[at] <= reading
    expect Int(baseline[at]) + peaks[at] == reading
  }
}

test "what a marked pixel reads changes no other wavelength" (
  first: i32,
  rest: [i32],
  numbers: [u8],
  misreading: i32,
  radius: u8,
) {
  spectrum = rest + [first]
  marks = marks_for(spectrum, numbers)
  if every at in 0..spectrum.size { marks.has(at) } { return }

  ball = Ball(radius, height: 1000)
  before = cleaned(spectrum, ball, marks)
  for mark in marks.filter(at => 0 <= at < spectrum.size) {
    var changed = copy spectrum
    changed[mark] = misreading
    after = clean(changed, ball, marks)
    for at in 0..spectrum.size {
      if at == mark { continue }
      expect (after.baseline[at], after.peaks[at]) == (before.baseline[at], before.peaks[at])
    }
  }
}

test "with any marks, a constant glow changes nothing" (counts: [i16], numbers: [u8], glow: i16) {
  spectrum = counts.map(count => i32(count))
  glowing = spectrum.map(reading => reading + glow)
  marks = marks_for(spectrum, numbers)
  expect cleaned(glowing, small, marks).peaks == cleaned(spectrum, small, marks).peaks
}

test "marking the bright end of a slope leaves no peak beside it" {
  spectrum = List.filled_by(1000, at => i32(30_000 - 5 * at))
  split = cleaned(spectrum, usual, List.filled_by(10, at => at))
  expect split.baseline[..10].all(level => level == 29_950)
  expect split.peaks[..10] == [50, 45, 40, 35, 30, 25, 20, 15, 10, 5]
  expect split.peaks[10..].all(peak => peak == 0)
}

test "beyond the unmarked readings, the baseline is the nearest one, or a lower reading" {
  spectrum: List<i32> = [999, 999, 100, 110, 120, 130, 190, 150, 160, 170, 180, 0, 999]
  split = cleaned(spectrum, small, [0, 1, 11, 12])
  expect split.baseline == [100, 100, 100, 110, 120, 130, 143, 150, 160, 170, 180, 0, 180]
  expect split.peaks == [899, 899, 0, 0, 0, 0, 47, 0, 0, 0, 0, 0, 819]
}
