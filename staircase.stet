// The vector version for all but small balls. It erodes twice, since dilating is the same as
// eroding upside down. Both passes work in one list of levels, which are readings less the lowest.
// With `span` for the highest reading less the lowest, and before the shift that makes room for a
// fraction and a tag:
//
//   a reading's level   is at most span
//   the padding         is at most span + height
//   the ball's top      is at most span + 2 * height, which is the ceiling
//
// The type of lane and the shift keep the ceiling below `out_of_reach`, so no sum overflows. A
// constant glow has no effect on either.

import ./ball { Ball }
import ./cleaned { Cleaned }
import ./contacts { Band, block, group }
import ./lane { Lane }
import ./levels { Scale, padded, split }
import ./outline { FractionBits, tag_bits }
import ./packed { Packer }
import ./tiles

part proofs/staircase

// Above this margin, 64-bit lanes are quicker than the extra columns.
const widest_margin = 12

// Each pass writes its result a block earlier in the list.
const lead = 2 * block

// Returns the time for each reading, in the units of `sweep.cost`. They were measured.
pub fn cost(ball: Ball, span: u32, size: Size) -> Int {
  require size > 0

  setup = 5000 / (size + ball.radius)
  setup + if narrow_bits(ball, span) is none { 54 } else { 22 }
}

pub fn clean(spectrum: [i32], ball: Ball, lowest: i32, span: u32) -> Cleaned {
  require not spectrum.is_empty()

  ceiling = ceiling_for(ball, span)
  bits = narrow_bits(ball, span) else {
    wide = Scale { lowest, ceiling, bits: bits_below(62, ball, span) }
    proof bits_leave_room<Int>(62, ball, span, wide)
    return clean_in_lanes<Int>(spectrum, ball, wide)
  }

  scale = Scale { lowest, ceiling, bits }
  proof bits_leave_room<u32>(31, ball, span, scale)
  if outline.margin(ball, bits) == 0 and packed.suits(ball, ceiling, spectrum.size) {
    clean_packed(spectrum, ball, scale)
  } else {
    clean_in_lanes<u32>(spectrum, ball, scale)
  }
}

fn ceiling_for(ball: Ball, span: u32) -> Size { span + 2 * Int(ball.height) }

// Returns the bits of fraction to use in 32-bit lanes, or none if those leave too few.
fn narrow_bits(ball: Ball, span: u32) -> FractionBits? {
  bits = try FractionBits.of(bits_below(31, ball, span))
  if outline.margin(ball, bits) <= widest_margin { bits } else { none }
}

// Returns as many bits of fraction as are of use, while a level stays below 2^limit.
fn bits_below(limit: Int, ball: Ball, span: u32) -> Int {
  min(outline.sharp_bits(ball), limit - tag_bits - ceiling_for(ball, span).bit_width())
}

fn clean_in_lanes<T: Lane + Number>(spectrum: [i32], ball: Ball, scale: Scale) -> Cleaned {
  proved require scale.suits<T>(ball)

  drops = tiles.Drops<T>.new(outline.whole_drops<T>(ball, scale.shift()), 1, spectrum.size)
  roll<T>(spectrum, ball, scale, (edit work, offsets, overlap) => {
    tiles.erode(edit work, offsets, overlap, drops, scale.top_level<T>())
  })
}

fn clean_packed(spectrum: [i32], ball: Ball, scale: Scale) -> Cleaned {
  proved require scale.suits<u32>(ball)

  var packer = Packer(ball, scale, spectrum.size)
  roll<u32>(spectrum, ball, scale, (edit work, offsets, _) => packer.erode(edit work, offsets))
}

// Runs both passes. `erode` takes the first three arguments of `tiles.erode`.
inline fn roll<T: Lane + Number>(
  spectrum: [i32],
  ball: Ball,
  scale: Scale,
  erode: fn(edit [T], [u32], u32),
) -> Cleaned {
  diameter = 2 * u32(ball.radius)
  centers = spectrum.size + diameter
  columns = centers.round_up(group) + contacts.columns_after
  band = Band { diameter, margin: u32(outline.margin(ball, scale.bits)), columns }
  tagged = outline.tagged_drops<T>(ball, scale.bits)

  size = lead + columns + band.overlap() + tiles.slack
  var work = padded<T>(spectrum, ball, scale, lead + diameter, size)
  var offsets = List.filled(contacts.count_for(centers), u32(0))
  for (start, rows) in [(block, centers), (0, spectrum.size)] {
    contacts.find(work[start + block..], tagged, band, edit offsets[..contacts.count_for(rows)])
    edit steps = offsets[..=rows.ceil_div(block)]
    band.allow_for_margin(edit steps)
    erode(edit work[start..], steps, band.overlap())
  }

  split(spectrum, work[..spectrum.size], scale)
}
