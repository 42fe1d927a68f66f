// The vector version for small balls, which tries every distance. It works on levels, which are
// readings that have been moved so that the lowest is at the ball's height. With `span` for the
// highest reading less the lowest:
//
//   a reading's level     is from height to span + height
//   the ball's top        is from height to span + 2 * height, which is the ceiling
//   a sum in erosion      is at most span + 3 * height
//   a surface in dilation is at least 0
//
// So a constant glow has no effect on which type of lane is used.

import ../ball { Ball }
import ../cleaned { Cleaned }
import ../cleaning_model { drop_at, fits, is_baseline, is_highest, is_split, is_top }
import ./lane { Lane }
import ./scale { is_within }

part proofs/sweep

// A row is 64 bytes, which is one AVX-512 vector or two of AVX2. A strip is this many rows, and
// stays in registers while the whole ball passes over it.
const rows = 4

// The positions from `first` to `last`, including both.
data Stretch { first: Size, last: Size }

// The narrowest lanes that hold every sum. `cost` is the relative time that a distance takes.
table Width | cost: Int {
  bits16    | 1
  bits32    | 2
  bits64    | 5
}

fn width_for(ball: Ball, span: u32) -> Width {
  largest_sum = Int(span) + 3 * Int(ball.height)
  if largest_sum <= u16.max_value() {
    :bits16
  } else if largest_sum <= u32.max_value() {
    :bits32
  } else {
    :bits64
  }
}

// Returns the time for each reading, where a distance in 16-bit lanes takes 1.
pub fn cost(ball: Ball, span: u32) -> Int { width_for(ball, span).cost * ball.radius }

pub fn clean(spectrum: [i32], ball: Ball, lowest: i32, span: u32) -> Cleaned {
  proved require not spectrum.is_empty(), is_within(spectrum, lowest, span)
  claim never panics
  claim terminates
  claim is_split(spectrum, ball, result)

  match width_for(ball, span) {
    :bits16 => clean_in_u16(spectrum, ball, lowest, span)
    :bits32 => clean_in_u32(spectrum, ball, lowest, span)
    :bits64 => clean_in_int(spectrum, ball, lowest, span)
  }
}

spec fn fits_lanes<T: Lane + Number>(spectrum: [i32], ball: Ball, lowest: i32, span: u32) -> Bool {
  spectrum.size > 0
    and is_within(spectrum, lowest, span)
    and span + 3 * ball.height <= T.highest().value()
}

// Each type of lane has a function of its own. Together they would get no version for AVX-512,
// which the two narrower ones do get, and which is about one and a half times as fast.
simd fn clean_in_u16(spectrum: [i32], ball: Ball, lowest: i32, span: u32) -> Cleaned {
  proved require fits_lanes<u16>(spectrum, ball, lowest, span)

  clean_in_lanes<u16, 32>(spectrum, ball, lowest, span)
}

simd fn clean_in_u32(spectrum: [i32], ball: Ball, lowest: i32, span: u32) -> Cleaned {
  proved require fits_lanes<u32>(spectrum, ball, lowest, span)

  clean_in_lanes<u32, 16>(spectrum, ball, lowest, span)
}

simd fn clean_in_int(spectrum: [i32], ball: Ball, lowest: i32, span: u32) -> Cleaned {
  proved require fits_lanes<Int>(spectrum, ball, lowest, span)

  clean_in_lanes<Int, 8>(spectrum, ball, lowest, span)
}

inline fn clean_in_lanes<T: Lane + Number, lanes>(
  spectrum: [i32],
  ball: Ball,
  lowest: i32,
  span: u32,
) -> Cleaned {
  proved require fits_lanes<T>(spectrum, ball, lowest, span)
  claim never panics
  claim is_split(spectrum, ball, result)

  height = T.from_counts(ball.height)
  drops = ball.drops.map(drop => T.from_counts(drop))

  // Each pass writes whole strips, and reads a diameter more than it writes.
  diameter = 2 * Int(ball.radius)
  surface_size = spectrum.size.round_up(rows * lanes)
  tops_size = (surface_size + diameter).round_up(rows * lanes)

  // The ball's top never passes the ceiling, so padding the ends with it leaves the ball free
  // there.
  ceiling = T.from_counts(span) + height + height
  var padded = List.filled(tops_size + diameter, ceiling)
  edit levels = padded[diameter..diameter + spectrum.size]
  for at, reading in spectrum {
    levels[at] = T.from_counts(u32.wrap(reading -% lowest)).plus(height)
  }

  readings = Stretch { first: diameter, last: diameter + spectrum.size - 1 }
  var tops = List.filled(tops_size, ceiling), surface = List.filled(surface_size, ceiling)
  sweep<T, lanes>(:erode, padded, readings, drops, edit tops)
  proof tops_are_in_range(padded, readings, drops, tops, spectrum, ball, lowest, span)
  sweep<T, lanes>(:dilate, tops, Stretch { first: 0, last: tops.size - 1 }, drops, edit surface)
  proof surface_is_baseline(padded, readings, drops, tops, surface, spectrum, ball, lowest, span)

  // The lowest reading plus a count up to the span is an i32, even if the count by itself isn't.
  baseline = surface[..spectrum.size].map(level => lowest +% i32.wrap(level.minus(height).counts()))
  peaks = List.filled_by(spectrum.size, at => u32(Int(spectrum[at]) - baseline[at]))
  Cleaned { baseline, peaks }
}

// Eroding finds how high the ball's top can be pushed at each center. Dilating finds the highest
// that its surface gets at each wavelength.
type Pass = erode | dilate

// The ball is symmetric, so the two neighbors at a distance share one drop.
inline fn fold<T: Lane + Number>(pass: Pass, best: T, left: T, right: T, drop: T) -> T {
  match pass {
    :erode => min(best, min(left, right).plus(drop))
    :dilate => max(best, max(left, right).minus(drop))
  }
}

// Starts each `output[i]` as `input[i + radius]`, and folds in that item's neighbors at each
// distance up to the radius. Input outside `wanted` is padding, which may be skipped.
inline fn sweep<T: Lane + Number, lanes>(
  pass: Pass,
  input: [T],
  wanted: Stretch,
  drops: [T],
  edit output: [T],
) {
  require not drops.is_empty()
  proved require drops[0].value() == 0, never_wraps(pass, input, drops)
  proved require output.size % (rows * lanes) == 0, output.size + 2 * (drops.size - 1) <= input.size
  proved require wanted.last < input.size
  claim never panics
  claim is_swept(pass, input, wanted, drops, output, output.size)

  strip = rows * lanes
  for start in 0..output.size by strip {
    best = sweep_strip<T, lanes>(pass, input, wanted, drops, start)
    store(best, edit output[start..start + strip])
  }
}

inline fn sweep_strip<T: Lane + Number, lanes>(
  pass: Pass,
  input: [T],
  wanted: Stretch,
  drops: [T],
  start: Size,
) -> [[T; lanes]; rows] {
  proved require not drops.is_empty(), drops[0].value() == 0, never_wraps(pass, input, drops)
  proved require start + rows * lanes + 2 * (drops.size - 1) <= input.size, wanted.last < input.size
  claim never panics
  claim every row in 0..rows {
    every k in 0..lanes {
      is_best(pass, input, wanted, drops, start + row * lanes + k, drops.size, result[row][k])
    }
  }

  radius = drops.size - 1
  strip = rows * lanes
  window = input[start..start + strip + 2 * radius]
  var best = load<T, lanes>(window, radius)

  // Skipping the distances that only see padding keeps the time in proportion to the radius, and
  // not to its square, when the ball is wider than the spectrum.
  (first, last) = (start + radius, start + radius + strip - 1)
  nearest = max(1, max(wanted.first - last, first - wanted.last))
  farthest = min(radius, max(last - wanted.first, wanted.last - first))

  for distance in nearest..farthest + 1 {
    invariant every row in 0..rows {
      every k in 0..lanes {
        is_best(pass, input, wanted, drops, start + row * lanes + k, distance, best[row][k])
      }
    }

    fold_distance(pass, window, radius, distance, drops[distance], edit best)
  }

  best
}

inline fn fold_distance<T: Lane + Number, lanes>(
  pass: Pass,
  window: [T],
  radius: Size,
  distance: Size,
  drop: T,
  edit best: [[T; lanes]; rows],
) {
  proved require distance <= radius, window.size == rows * lanes + 2 * radius
  claim never panics
  claim every row in 0..rows {
    every k in 0..lanes {
      center = radius + row * lanes + k
      best[row][k] == fold(
        pass,
        (old best)[row][k],
        window[center - distance],
        window[center + distance],
        drop,
      )
    }
  }

  for row in 0..rows {
    for k in 0..lanes {
      center = radius + row * lanes + k
      best[row][k] =
        fold(pass, best[row][k], window[center - distance], window[center + distance], drop)
    }
  }
}

inline fn load<T: Lane + Number, lanes>(items: [T], start: Size) -> [[T; lanes]; rows] {
  proved require start + rows * lanes <= items.size
  claim never panics
  claim every row in 0..rows {
    every k in 0..lanes { result[row][k] == items[start + row * lanes + k] }
  }

  var strip = [[items[start]; lanes]; rows]
  for row in 0..rows {
    for k in 0..lanes { strip[row][k] = items[start + row * lanes + k] }
  }

  strip
}

inline fn store<T: Lane + Number, lanes>(strip: [[T; lanes]; rows], edit items: [T]) {
  proved require items.size == rows * lanes
  claim never panics
  claim every i in 0..rows * lanes { items[i] == strip[i / lanes][i % lanes] }

  for row in 0..rows {
    for k in 0..lanes { items[row * lanes + k] = strip[row][k] }
  }
}
