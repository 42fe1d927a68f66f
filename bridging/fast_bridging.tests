import ../tests/helpers { high, low }
import ./plain_bridging

test "every way to mark a short spectrum gives the plain version's bridge" {
  readings: List<i32> = [7, low, -3, high, 0, 500, low, high]
  for size in 0..=readings.size {
    for chosen in 0..1 << size {
      bad_pixels = List.filled_by(size, at => if (chosen >> at) % 2 == 1 { at } else { size + at })
      expect bridge(readings[..size], bad_pixels)
        == plain_bridging.bridge(readings[..size], bad_pixels)
    }
  }
}

test "any readings and marks give the plain version's bridge" (
  spectrum: [i32],
  near: [u8],
  far: [Int],
) {
  bad_pixels = near.map(pixel => pixel % (spectrum.size + 2) - 1) + far
  expect bridge(spectrum, bad_pixels) == plain_bridging.bridge(spectrum, bad_pixels)
}

test "a gap can be longer than any that a test could fill" {
  steps = 1 << 48
  expect interpolate(low, high, steps - 1, steps) == high - 1
  expect interpolate(high, low, steps - 1, steps) == low
}
