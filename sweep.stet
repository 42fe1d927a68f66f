// The vector version for small balls, which tries every distance. It works on levels, which are
// readings that have been moved so that the lowest is at the ball's height. With `span` for the
// highest reading less the lowest:
//
//   a reading's level     is from height to span + height
//   the ball's top        is from height to span + 2 * height, which is the ceiling
//   a sum in erosion      is at most span + 3 * height
//   a surface in dilation is at least 0
//
// So a constant glow has no effect on which type of lane is used.

import ./ball { Ball }
import ./cleaned { Cleaned }
import ./lane { Lane }

// A row is 64 bytes, which is one AVX-512 vector or two of AVX2. A block is this many rows, and
// stays in registers while the whole ball passes over it.
const rows = 4

// The positions from `first` to `last`, including both.
data Stretch { first: Size, last: Size }

// The narrowest lanes that hold every sum. `cost` is the relative time that a distance takes.
table Width | cost: Int {
  bits16    | 1
  bits32    | 2
  bits64    | 5
}

fn width_for(ball: Ball, span: u32) -> Width {
  largest_sum = Int(span) + 3 * Int(ball.height)
  if largest_sum <= u16.max_value() {
    :bits16
  } else if largest_sum <= u32.max_value() {
    :bits32
  } else {
    :bits64
  }
}

// Returns the time for each reading, where a distance in 16-bit lanes takes 1.
pub fn cost(ball: Ball, span: u32) -> Int { width_for(ball, span).cost * ball.radius }

pub fn clean(spectrum: [i32], ball: Ball, lowest: i32, span: u32) -> Cleaned {
  match width_for(ball, span) {
    :bits16 => clean_in_u16(spectrum, ball, lowest, span)
    :bits32 => clean_in_u32(spectrum, ball, lowest, span)
    :bits64 => clean_in_int(spectrum, ball, lowest, span)
  }
}

// Each type of lane has a function of its own. Together they would get no version for AVX-512,
// which the two narrower ones do get, and which is about one and a half times as fast.
simd fn clean_in_u16(spectrum: [i32], ball: Ball, lowest: i32, span: u32) -> Cleaned {
  clean_in_lanes<u16, 32>(spectrum, ball, lowest, span)
}

simd fn clean_in_u32(spectrum: [i32], ball: Ball, lowest: i32, span: u32) -> Cleaned {
  clean_in_lanes<u32, 16>(spectrum, ball, lowest, span)
}

simd fn clean_in_int(spectrum: [i32], ball: Ball, lowest: i32, span: u32) -> Cleaned {
  clean_in_lanes<Int, 8>(spectrum, ball, lowest, span)
}

inline fn clean_in_lanes<T: Lane + Number, lanes>(
  spectrum: [i32],
  ball: Ball,
  lowest: i32,
  span: u32,
) -> Cleaned {
  height = T.from_counts(ball.height)
  drops = ball.drops.map(drop => T.from_counts(drop))

  // Each pass writes whole blocks, and reads a diameter more than it writes.
  diameter = 2 * Int(ball.radius)
  surface_size = spectrum.size.round_up(rows * lanes)
  tops_size = (surface_size + diameter).round_up(rows * lanes)

  // The ball's top never passes the ceiling, so padding the ends with it leaves the ball free
  // there.
  ceiling = T.from_counts(span) + height + height
  var padded = List.filled(tops_size + diameter, ceiling)
  edit levels = padded[diameter..diameter + spectrum.size]
  for at, reading in spectrum {
    levels[at] = T.from_counts(u32.wrap(reading -% lowest)).plus(height)
  }

  var tops = List.filled(tops_size, ceiling), surface = List.filled(surface_size, ceiling)
  erode<T, lanes>(
    padded,
    Stretch { first: diameter, last: diameter + spectrum.size - 1 },
    drops,
    edit tops,
  )
  dilate<T, lanes>(tops, drops, edit surface)

  // The lowest reading plus a count up to the span is an i32, even if the count by itself isn't.
  baseline = surface[..spectrum.size].map(level => lowest +% i32.wrap(level.minus(height).counts()))

  // This conversion keeps its guard, so a baseline above a reading would panic and not be returned.
  peaks = List.filled_by(spectrum.size, at => u32(Int(spectrum[at]) - baseline[at]))
  Cleaned { baseline, peaks }
}

// Finds how high the ball's top can be pushed at each center.
inline fn erode<T: Lane + Number, lanes>(
  levels: [T],
  readings: Stretch,
  drops: [T],
  edit tops: [T],
) {
  sweep<T, lanes>(
    levels,
    readings,
    drops,
    edit tops,
    (top, left, right, drop) => min(top, min(left, right).plus(drop)),
  )
}

// Finds the highest that the ball's surface gets at each wavelength.
inline fn dilate<T: Lane + Number, lanes>(tops: [T], drops: [T], edit surface: [T]) {
  sweep<T, lanes>(
    tops,
    Stretch { first: 0, last: tops.size - 1 },
    drops,
    edit surface,
    (level, left, right, drop) => max(level, max(left, right).minus(drop)),
  )
}

// Starts each `output[i]` as `input[i + radius]`, and folds in that item's neighbors at each
// distance up to the radius. The ball is symmetric, so the two neighbors share one drop. Input
// outside `wanted` is padding, which may be skipped.
inline fn sweep<T: Number, lanes>(
  input: [T],
  wanted: Stretch,
  drops: [T],
  edit output: [T],
  fold: fn(T, T, T, T) -> T,
) {
  require not drops.is_empty()

  radius = drops.size - 1
  block = rows * lanes
  for start in 0..output.size by block {
    window = input[start..start + block + 2 * radius]
    var best = [[window[radius]; lanes]; rows]
    for row in 0..rows {
      for k in 0..lanes { best[row][k] = window[radius + row * lanes + k] }
    }

    // Skipping the distances that only see padding keeps the time in proportion to the radius, and
    // not to its square, when the ball is wider than the spectrum.
    (first, last) = (start + radius, start + radius + block - 1)
    nearest = max(1, max(wanted.first - last, first - wanted.last))
    farthest = min(radius, max(last - wanted.first, wanted.last - first))
    for distance in nearest..farthest + 1 {
      drop = drops[distance]
      for row in 0..rows {
        for k in 0..lanes {
          center = radius + row * lanes + k
          best[row][k] =
            fold(best[row][k], window[center - distance], window[center + distance], drop)
        }
      }
    }

    edit done = output[start..start + block]
    for row in 0..rows {
      for k in 0..lanes { done[row * lanes + k] = best[row][k] }
    }
  }
}
