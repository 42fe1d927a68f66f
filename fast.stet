// The vector version. It erodes twice, since dilating is the same as eroding upside down. Both
// passes work in one list of levels, which are readings less the lowest. With `span` for the
// highest reading less the lowest, and before the shift that makes room for a fraction and a tag:
//
//   a reading's level   is at most span
//   the padding         is at most span + height
//   the ball's top      is at most span + 2 * height, which is the ceiling
//
// The type of lane and the shift keep the ceiling below `out_of_reach`, so no sum overflows. A
// constant glow has no effect on either.

import ./ball { Ball }
import ./cleaned { Cleaned }
import ./contacts { Band, block, group }
import ./lane { Lane, Shift }
import ./outline { FractionBits, tag_bits }
import ./sweep
import ./tiles

// Below this radius, trying every distance is quicker than finding the contacts.
const least_radius = 10

// Above this margin, 64-bit lanes are quicker than the extra columns.
const widest_margin = 12

// Each pass writes its result a block earlier in the list.
const lead = 2 * block

// A tile can start in the last column.
const slack = block

// How readings are held as levels. `ceiling` is in counts.
data Scale { lowest: i32, ceiling: Size, bits: FractionBits }

fn Scale.shift(self) -> Shift { @bits + tag_bits }

pub fn clean(spectrum: [i32], ball: Ball) -> Cleaned {
  if spectrum.is_empty() { return Cleaned { baseline: [], peaks: [] } }

  (lowest, highest) = extremes(spectrum)
  span = u32(Int(highest) - lowest)
  if ball.radius < least_radius { return sweep.clean(spectrum, ball, lowest, span) }

  ceiling = span + 2 * Int(ball.height)
  sharp_bits = outline.sharp_bits(ball)
  bits = min(sharp_bits, 31 - tag_bits - ceiling.bit_width())
  if bits == sharp_bits and is_worth_spreading(ball, spectrum.size) {
    clean_spread(spectrum, ball, Scale { lowest, ceiling, bits })
  } else if bits >= 0 and outline.margin(ball, bits) <= widest_margin {
    clean_in_lanes<u32>(spectrum, ball, Scale { lowest, ceiling, bits })
  } else {
    wide_bits = min(sharp_bits, 62 - tag_bits - ceiling.bit_width())
    clean_in_lanes<Int>(spectrum, ball, Scale { lowest, ceiling, bits: wide_bits })
  }
}

// A spread table has to be used enough to pay for making it, and to stay in the cache.
fn is_worth_spreading(ball: Ball, size: Size) -> Bool { ball.radius <= min(size / 4, 1024) }

simd fn extremes(spectrum: [i32]) -> (i32, i32) {
  require not spectrum.is_empty()

  var lowest = spectrum[0], highest = spectrum[0]
  for reading in spectrum {
    (lowest, highest) = (min(lowest, reading), max(highest, reading))
  }

  (lowest, highest)
}

fn clean_in_lanes<T: Lane + Number>(spectrum: [i32], ball: Ball, scale: Scale) -> Cleaned {
  drops = outline.whole_drops<T>(ball, scale.shift())
  roll<T>(spectrum, ball, scale, (edit levels, offsets, band, ceiling) => {
    tiles.erode(edit levels, offsets, drops, band, ceiling)
  })
}

fn clean_spread(spectrum: [i32], ball: Ball, scale: Scale) -> Cleaned {
  vectors = tiles.spread(outline.whole_drops<u32>(ball, scale.shift()), 1)
  roll<u32>(spectrum, ball, scale, (edit levels, offsets, _, ceiling) => {
    tiles.erode_spread(edit levels, offsets, vectors, ceiling)
  })
}

// Runs both passes. `erode` is given the levels, their contacts, the band and the ceiling.
inline fn roll<T: Lane + Number>(
  spectrum: [i32],
  ball: Ball,
  scale: Scale,
  erode: fn(edit [T], [u32], Band, T),
) -> Cleaned {
  diameter = 2 * u32(ball.radius)
  centers = spectrum.size + diameter
  columns = centers.round_up(group) + contacts.columns_after
  band = Band { diameter, margin: u32(outline.margin(ball, scale.bits)), columns }
  tagged = outline.tagged_drops<T>(ball, scale.bits)
  ceiling = T.from_int(scale.ceiling).shifted_up(scale.shift())

  var levels = to_levels<T>(spectrum, ball, scale, lead + columns + slack)
  var offsets = List.filled(contacts.count_for(centers), u32(0))
  for (start, rows) in [(block, centers), (0, spectrum.size)] {
    contacts.find(levels[start + block..], tagged, band, edit offsets[..contacts.count_for(rows)])
    erode(edit levels[start..], offsets[..=rows.ceil_div(block)], band, ceiling)
  }

  split(spectrum, levels[..spectrum.size], scale)
}

// A ball that covers any padding also covers the reading at that end, so padding that's the ball's
// height above that reading is never in its way.
simd fn to_levels<T: Lane + Number>(
  spectrum: [i32],
  ball: Ball,
  scale: Scale,
  size: Size,
) -> List<T> {
  require not spectrum.is_empty()

  shift = scale.shift()
  height = T.from_counts(ball.height).shifted_up(shift)
  start = lead + 2 * Int(ball.radius)
  var levels = List.filled(size, level_of<T>(spectrum[0], scale).plus(height))
  for at, edit level in levels[start..start + spectrum.size] {
    level = level_of<T>(spectrum[at], scale)
  }

  levels[start + spectrum.size..].fill(level_of<T>(spectrum[spectrum.size - 1], scale).plus(height))
  levels
}

inline fn level_of<T: Lane + Owned>(reading: i32, scale: Scale) -> T {
  T.from_counts(u32.wrap(reading -% scale.lowest)).shifted_up(scale.shift())
}

simd fn split<T: Lane + Number>(spectrum: [i32], surface: [T], scale: Scale) -> Cleaned {
  // The lowest reading plus a count up to the span is an i32, even if the count by itself isn't.
  baseline =
    surface.map(level => scale.lowest +% i32.wrap(level.shifted_down(scale.shift()).counts()))

  // This conversion keeps its guard, so a baseline above a reading would panic and not be returned.
  peaks = List.filled_by(spectrum.size, at => u32(Int(spectrum[at]) - baseline[at]))
  Cleaned { baseline, peaks }
}
