// What the tests share.

import random
import rollingball {
  Ball, Cleaned, Line, Listing, clean, clean_plain, list_lines, list_lines_plain,
}

pub const flat = Ball(radius: 20, height: 0)
pub const small = Ball(radius: 3, height: 10)
pub const round = Ball(radius: 4, height: 40)
pub const usual = Ball(radius: 64, height: 100)

pub const low = i32.min_value()
pub const high = i32.max_value()

// A straight glow, with one reading that's 50 counts above it.
pub const spike_on_slope: List<i32> = [100, 110, 120, 130, 190, 150, 160, 170, 180]

pub const no_lines = Listing { lines: [], floor: 0, noise: 0, threshold: 3 }

// Cleans both ways, and expects the same answer.
pub fn cleaned(spectrum: [i32], ball: Ball, bad_pixels: [Int]) -> Cleaned {
  split = clean(spectrum, ball, bad_pixels)
  expect split == clean_plain(spectrum, ball, bad_pixels)
  split
}

// Lists the lines both ways, and expects the same answer.
pub fn listed(
  spectrum: [i32],
  ball: Ball,
  threshold: Int? = none,
  least_width: Int = 1,
  bad_pixels: [Int] = [],
) -> Listing {
  listing = list_lines(spectrum, ball, threshold, least_width, bad_pixels)
  expect listing == list_lines_plain(spectrum, ball, threshold, least_width, bad_pixels)
  listing
}

pub fn line(
  position: Int,
  height: Int,
  first: Int,
  last: Int,
  area: Int,
  width: Int,
  center: Int,
) -> Line {
  Line { position, height, first, last, area, width, center }
}

// Makes `width` readings of `top`, with `margin` readings of `glow` on each side.
pub fn mesa(margin: Size, glow: i32, width: Size, top: i32) -> List<i32> {
  List.filled(margin, glow) + List.filled(width, top) + List.filled(margin, glow)
}

// Makes a walk in small steps, which has many runs, shoulders and ties.
pub fn any_ragged_spectrum(seed: Int, size: Size) -> List<i32> {
  var rng = random.new(seed), level = 0
  step = rng.between(1, 4)
  List.filled_by(size, _ => {
    level = if rng.below(30) == 0 { 0 } else { (level + rng.between(-step, step)).clamp(0, 12) }
    i32(level)
  })
}
