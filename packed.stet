// Erodes in 16-bit lanes, so that a tile covers twice as many columns for the same work. Each row
// has two lanes, for an even column and an odd one.
//
// A 16-bit sensor's levels leave no room for the drops. But a glow is broad, so the levels under a
// short run of rows usually do, once they're measured from a nearby base. A run whose levels are
// too far apart is eroded in 32-bit lanes.

import ./ball { Ball }
import ./contacts { block }
import ./lane { Lane, Shift }
import ./levels { Scale }
import ./outline
import ./tiles { Drops, tile_vectors }

const lanes = 2 * block
const tile_width = 2 * tile_vectors

// A run has this many blocks, unless every level fits as it is.
const short_run = 32

// A packed level is less than `room`, and the drop beyond the rim is `room + height`. So every sum
// fits in 16 bits, and every sum that's out of reach is above every one that isn't.
pub type Packer {
  scale: Scale,
  room: u32,
  blocks_per_run: Size,
  pairs: Drops<u32>,
  singles: Drops<u32>,
  packed: List<u16>,
}

// Whether enough runs are likely to fit to pay for the tables. A flat ball is left out because its
// contacts can be out of order, and so lie outside their run's columns.
pub fn suits(ball: Ball, ceiling: Size, size: Size) -> Bool {
  0 < ball.height < 1 << 15 and ceiling < 1 << 17 and size >= block * short_run
}

pub fn Packer.new(ball: Ball, scale: Scale, size: Size) -> Packer {
  require suits(ball, scale.ceiling, size)
  proved require scale.suits<u32>(ball)

  room = (u32(u16.max_value()) - ball.height) / 2
  blocks_per_run = if scale.ceiling < room { 4 * short_run } else { short_run }
  most_columns = block * blocks_per_run + 2 * Int(ball.radius) + 2 * lanes
  singles = outline.whole_drops<u32>(ball, scale.shift())
  Packer {
    scale,
    room,
    blocks_per_run,
    pairs: Drops.new(
      outline.paired_drops(singles, proof_only(ball), scale.shift(), u16(room + ball.height)),
      2,
      size,
    ),
    singles: Drops.new(singles, 1, rows: 0),
    packed: List.filled(most_columns, u16(0)),
  }
}

// Does what `tiles.erode` does, for contacts that have no margin.
pub fn Packer.erode(edit self, edit levels: [u32], offsets: [u32]) {
  blocks = offsets.size - 1
  for b in 0..blocks by @blocks_per_run {
    @erode_run(edit levels[block * b..], offsets[b..=min(b + @blocks_per_run, blocks)])
  }
}

fn Packer.erode_run(edit self, edit levels: [u32], offsets: [u32]) {
  (shift, ceiling) = (@scale.shift(), @scale.top_level<u32>())
  (first, last) = (Int(offsets[0]), block * (offsets.size - 1) + offsets[offsets.size - 1])
  middle = ((levels[block + first] + levels[block + last]) / 2).shifted_down(shift)
  base = if @scale.ceiling < @room { 0 } else { middle.saturating_sub(@room / 2) }

  start = first.round_down(block)
  edit packed = @packed[..(last + tile_width - start).round_up(lanes)]
  if pack(levels[block + start..][..packed.size], shift, base, edit packed) < @room {
    erode_packed(
      edit levels,
      offsets,
      packed,
      start,
      @pairs,
      shift,
      ceiling - base.shifted_up(shift),
    )
  } else {
    tiles.erode(edit levels, offsets, 0, @singles, ceiling)
  }
}

// Writes each level's counts above the base, and returns the most. A level below the base wraps
// around, and so is too high as well.
simd fn pack(levels: [u32], shift: Shift, base: u32, edit packed: [u16]) -> u32 {
  require packed.size == levels.size

  var most = [u32(0); block]
  for v in 0..levels.size / lanes {
    var front = [u32(0); block], back = [u32(0); block], both = [u16(0); lanes]
    for k in 0..block { front[k] = levels[lanes * v + k].shifted_down(shift) -% base }
    for k in 0..block {
      back[k] = levels[lanes * v + block + k].shifted_down(shift) -% base
    }

    for k in 0..block { most[k] = max(most[k], max(front[k], back[k])) }
    for k in 0..lanes {
      both[k] = u16.wrap(if k < block { front[k] } else { back[k - block] })
    }

    for k in 0..lanes { packed[lanes * v + k] = both[k] }
  }

  var highest = u32(0)
  for k in 0..block { highest = max(highest, most[k]) }
  highest
}

// `packed` has the columns from `start` on, and `ceiling` is measured from their base.
simd fn erode_packed(
  edit levels: [u32],
  offsets: [u32],
  packed: [u16],
  start: Size,
  pairs: Drops<u32>,
  shift: Shift,
  ceiling: u32,
) {
  if pairs.is_spread {
    lay_tiles(edit levels, offsets, packed, start, shift, ceiling, at => pairs.tile(true, 2, at))
  } else {
    lay_tiles(edit levels, offsets, packed, start, shift, ceiling, at => pairs.tile(false, 2, at))
  }
}

inline fn lay_tiles(
  edit levels: [u32],
  offsets: [u32],
  packed: [u16],
  start: Size,
  shift: Shift,
  ceiling: u32,
  tile_at: fn(Size) -> [[u32; block]; tile_vectors],
) {
  var least = [u16.highest(); lanes]
  var b: Size = 0, offset = tiles.first_offset(offsets, 0, 2)
  while b < offsets.size - 1 {
    (done, next) = tiles.after_tile(offsets, 0, 2, b, offset)
    row = block * b
    column = row + offset - start
    window = packed[column..column + tile_width]
    tile = tile_at(offset)
    var sums = [u16(0); lanes]
    for c in 0..tile_vectors {
      drops = halves(tile[c])
      for k in 0..lanes {
        sum = window[2 * c + k % 2].plus(drops[k])
        sums[k] = if c == 0 { sum } else { min(sums[k], sum) }
      }
    }

    for k in 0..lanes { least[k] = min(least[k], sums[k]) }
    counts = least_of_pairs(least)
    edit eroded = levels[row..row + block]
    for k in 0..block { eroded[k] = ceiling.minus(counts[k].shifted_up(shift)) }
    for k in 0..lanes { least[k] = least[k].highest_if(done) }
    offset = next
    b -= done
  }
}

// This takes no instructions, since it's the same bits.
inline fn halves(pairs: [u32; block]) -> [u16; lanes] {
  var vector = [u16(0); lanes]
  for k in 0..lanes { vector[k] = u16.wrap(pairs[k / 2] >> (16 * (k % 2))) }
  vector
}

// Putting the least in each even lane and 0 in each odd one takes two instructions, and leaves
// u32s.
inline fn least_of_pairs(vector: [u16; lanes]) -> [u32; block] {
  var least = [u16(0); lanes], wide = [u32(0); block]
  for k in 0..lanes {
    least[k] = if k % 2 == 0 { vector[k + 1] } else { 0 }
  }

  for k in 0..lanes { least[k] = min(least[k], vector[k]) }
  for k in 0..block { wide[k] = u32(least[2 * k]) | (u32(least[2 * k + 1]) << 16) }
  wide
}
