// Erodes in 16-bit lanes, so that a tile covers twice as many columns for the same work. Each row
// has two lanes, for an even column and an odd one.
//
// A 16-bit sensor's levels leave no room for the drops. But a glow is broad, so the levels under a
// short run of rows usually do, once they're measured from a nearby base. A run whose levels are
// too far apart is eroded in 32-bit lanes.

import ../ball { Ball }
import ./contacts { block }
import ./lane { Lane, Shift, shifts_up }
import ./outline { is_paired, is_whole, short_drop }
import ./scale { Scale }
import ./tiles {
  Drops, first_column, from_last_rim, is_all_laid, is_eroded, is_laid, is_same_from, is_staircase,
  is_sum, last_column, sum_at, tile_vectors,
}

part proofs/packed

const lanes = 2 * block
const tile_width = 2 * tile_vectors

// A run has this many blocks, unless every level fits as it is.
const short_run = 32

// A packed level is less than `room`, and the drop beyond the rim is `room + height`. So every sum
// fits in 16 bits, and every sum that's out of reach is above every one that isn't.
pub type Packer {
  pub readonly ball: ProofOnly<Ball>,
  pub readonly scale: Scale,
  room: u32,
  blocks_per_run: Size,
  pairs: Drops<u32>,
  pub readonly singles: Drops<u32>,
  packed: List<u16>,
}
  claim @scale.suits<u32>(@ball) and 2 * @room + @ball.height <= u16.max_value()
  claim @blocks_per_run > 0
  claim @packed.size == block * @blocks_per_run + 2 * @ball.radius + 2 * lanes
  claim @pairs.step == 2 and is_paired(@pairs.table, @ball, @room + @ball.height)
  claim @singles.step == 1 and is_whole(@singles.table, @ball, @scale.shift())

// Whether enough runs are likely to fit to pay for the tables. A flat ball is left out because its
// contacts can be out of order, and so lie outside their run's columns.
pub fn suits(ball: Ball, ceiling: Size, size: Size) -> Bool {
  0 < ball.height < 1 << 15 and ceiling < 1 << 17 and size >= block * short_run
}

pub fn Packer.new(ball: Ball, scale: Scale, size: Size) -> Packer {
  require suits(ball, scale.ceiling, size)
  proved require scale.suits<u32>(ball)
  claim never panics
  claim identical(result.ball, ball) and result.scale == scale

  room = (u32(u16.max_value()) - ball.height) / 2
  blocks_per_run = if scale.ceiling < room { 4 * short_run } else { short_run }
  most_columns = block * blocks_per_run + 2 * Int(ball.radius) + 2 * lanes
  singles = outline.whole_drops<u32>(ball, scale.shift())
  Packer {
    ball: proof_only(ball),
    scale,
    room,
    blocks_per_run,
    pairs: Drops.new(
      outline.paired_drops(singles, proof_only(ball), scale.shift(), u16(room + ball.height)),
      2,
      size,
    ),
    singles: Drops.new(singles, 1, rows: 0),
    packed: List.filled(most_columns, u16(0)),
  }
}

// No contact is behind an earlier one.
pub spec fn is_in_order(offsets: [u32]) -> Bool {
  every later in 0..offsets.size {
    every earlier in 0..later {
      block * earlier + offsets[earlier] <= block * later + offsets[later]
    }
  }
}

pub spec fn Packer.can_erode(self, levels: [u32], offsets: [u32]) -> Bool {
  @scale.are_levels(levels)
    and is_in_order(offsets)
    and is_staircase(offsets, 0, 2 * @ball.radius, levels.size)
}

pub spec fn Packer.has_eroded(
  self,
  before: [u32],
  after: [u32],
  offsets: [u32],
  blocks: Int,
) -> Bool {
  is_laid(before, after, @singles.table, offsets, 0, @scale.ceiling * @scale.unit(), blocks)
    and is_same_from(before, after, block * blocks)
}

// Does what `tiles.erode` does, for contacts that have no margin.
pub fn Packer.erode(edit self, edit levels: [u32], offsets: [u32]) {
  proved require @can_erode(levels, offsets)
  claim never panics
  claim terminates
  claim (old self).has_eroded(old levels, levels, offsets, offsets.size - 1)

  blocks = offsets.size - 1
  var b: Size = 0
  while b < blocks {
    // A run only writes its own rows, so the next one reads the levels as they first were.
    invariant b <= blocks and (old self).has_eroded(old levels, levels, offsets, b)
    decreases blocks - b

    end = min(b + @blocks_per_run, blocks)
    spec before = levels
    proof run_can_be_eroded(self, old levels, before, offsets, b, end)
    @erode_run(edit levels[block * b..], offsets[b..=end])
    proof next_run(
      old levels,
      before,
      levels,
      @singles.table,
      offsets,
      @scale.ceiling * @scale.unit(),
      b,
      end,
    )
    b = end
  }
}

fn Packer.erode_run(edit self, edit levels: [u32], offsets: [u32]) {
  proved require @can_erode(levels, offsets), offsets.size <= @blocks_per_run + 1
  claim never panics
  claim terminates
  claim (old self).has_eroded(old levels, levels, offsets, offsets.size - 1)

  (shift, ceiling) = (@scale.shift(), @scale.top_level<u32>())
  (first, last) = (Int(offsets[0]), block * (offsets.size - 1) + offsets[offsets.size - 1])
  proof middle_is_below_ceiling(@scale, (levels[block + first] + levels[block + last]) / 2)
  middle = ((levels[block + first] + levels[block + last]) / 2).shifted_down(shift)
  base = if @scale.ceiling < @room { 0 } else { middle.saturating_sub(@room / 2) }

  start = first.round_down(block)
  edit packed = @packed[..(last + tile_width - start).round_up(lanes)]
  if pack(levels[block + start..][..packed.size], shift, base, edit packed) < @room {
    spec run = Run { ball: @ball, scale: @scale, singles: @singles.table, room: @room, base }
    proof packing_is_exact(run, levels, packed, start)
    proof shifts_up(base, shift)
    lowered = ceiling - base.shifted_up(shift)
    erode_packed(edit levels, offsets, packed, start, @pairs, shift, lowered, proof_only(run))
  } else {
    tiles.erode(edit levels, offsets, 0, @singles, ceiling)
  }
}

inline fn above_base(level: u32, shift: Shift, base: u32) -> u32 {
  level.shifted_down(shift) -% base
}

// Writes each level's counts above the base, and returns the most. A level below the base wraps
// around, and so is too high as well.
simd fn pack(levels: [u32], shift: Shift, base: u32, edit packed: [u16]) -> u32 {
  require packed.size == levels.size
  proved require levels.size % lanes == 0
  claim never panics
  claim every at in 0..levels.size {
    above_base(levels[at], shift, base) <= result
      and packed[at] == u16.wrap(above_base(levels[at], shift, base))
  }

  var most = [u32(0); block]
  for v in 0..levels.size / lanes {
    invariant every at in 0..lanes * v { above_base(levels[at], shift, base) <= most[at % block] }
    invariant every at in 0..lanes * v {
      packed[at] == u16.wrap(above_base(levels[at], shift, base))
    }

    front = vector_above_base(levels, lanes * v, shift, base)
    back = vector_above_base(levels, lanes * v + block, shift, base)
    most = greatest(most, front, back)
    store_narrowed(front, back, edit packed[lanes * v..lanes * (v + 1)])
  }

  var highest = u32(0)
  for k in 0..block {
    invariant every i in 0..k { most[i] <= highest }

    highest = max(highest, most[k])
  }

  highest
}

inline fn vector_above_base(levels: [u32], start: Size, shift: Shift, base: u32) -> [u32; block] {
  proved require start + block <= levels.size
  claim every k in 0..block { result[k] == above_base(levels[start + k], shift, base) }

  var vector = [u32(0); block]
  for k in 0..block { vector[k] = above_base(levels[start + k], shift, base) }
  vector
}

inline fn greatest(a: [u32; block], b: [u32; block], c: [u32; block]) -> [u32; block] {
  claim every k in 0..block { result[k] == max(a[k], max(b[k], c[k])) }

  var most = a
  for k in 0..block { most[k] = max(a[k], max(b[k], c[k])) }
  most
}

inline fn store_narrowed(front: [u32; block], back: [u32; block], edit packed: [u16]) {
  proved require packed.size == lanes
  claim every k in 0..lanes {
    packed[k] == u16.wrap(if k < block { front[k] } else { back[k - block] })
  }

  var both = [u16(0); lanes]
  for k in 0..lanes {
    both[k] = u16.wrap(if k < block { front[k] } else { back[k - block] })
  }

  for k in 0..lanes { packed[k] = both[k] }
}

// `packed` has the columns from `start` on, and `ceiling` is measured from their base.
simd fn erode_packed(
  edit levels: [u32],
  offsets: [u32],
  packed: [u16],
  start: Size,
  pairs: Drops<u32>,
  shift: Shift,
  ceiling: u32,
  run: ProofOnly<Run>,
) {
  proved require run.is_ready(levels, offsets, packed, start, pairs, shift, ceiling)
  claim never panics
  claim terminates
  claim is_all_laid(old levels, levels, run.singles, offsets, 0, run.ceiling())

  if pairs.is_spread {
    lay_tiles(edit levels, offsets, packed, start, pairs, true, shift, ceiling, run)
  } else {
    lay_tiles(edit levels, offsets, packed, start, pairs, false, shift, ceiling, run)
  }
}

// This is the loop of tiles.stet, with two lanes for each row.
inline fn lay_tiles(
  edit levels: [u32],
  offsets: [u32],
  packed: [u16],
  start: Size,
  pairs: Drops<u32>,
  is_spread: Bool,
  shift: Shift,
  ceiling: u32,
  run: ProofOnly<Run>,
) {
  require not offsets.is_empty()
  proved require run.is_ready(levels, offsets, packed, start, pairs, shift, ceiling),
    is_spread == pairs.is_spread
  claim never panics
  claim terminates
  claim is_all_laid(old levels, levels, run.singles, offsets, 0, run.ceiling())

  spec job = Job { run, levels: old levels, offsets, packed, start, pairs: pairs.table, ceiling }

  var least = [u16.highest(); lanes]
  var b: Size = 0, offset = tiles.first_offset(offsets, 0, 2)
  while b < offsets.size - 1 {
    // The blocks before b are finished.
    invariant job.has_laid(levels, b)

    // Between them, a row's two lanes have tried each column before this tile.
    invariant job.have_tried(b, offset, least)
    decreases (offsets.size - b, levels.size + 4 * block - offset)

    spec before = levels

    next = tiles.after_tile(offsets, 0, 2, b, offset)
    row = block * b
    column = row + offset - start
    window = packed[column..column + tile_width]
    tile = pairs.tile(is_spread, 2, offset)
    sums = least_in_tile(window, tile)
    lowered = tiles.lesser(least, sums)
    store_upside_down(least_of_each_row(lowered), shift, ceiling, edit levels[row..row + block])

    proof try_tile(job, b, offset, window, tile, least, sums)
    proof if next.b > b {
      finish_block(job, b, offset + tile_width, lowered, before, levels)
      nothing_tried(job, next.b, tiles.restarted(lowered, next.restart))
    }

    (b, offset, least) = (next.b, next.offset, tiles.restarted(lowered, next.restart))
  }
}

inline fn least_in_tile(window: [u16], tile: [[u32; block]; tile_vectors]) -> [u16; lanes] {
  proved require window.size == tile_width
  claim never panics
  claim every k in 0..lanes { is_least_in_tile(window, tile, k, tile_vectors, result[k]) }

  var sums = added(window, tile, 0)
  for c in 1..tile_vectors { sums = tiles.lesser(sums, added(window, tile, c)) }

  sums
}

inline fn added(window: [u16], tile: [[u32; block]; tile_vectors], c: Size) -> [u16; lanes] {
  proved require window.size == tile_width, c < tile_vectors
  claim never panics
  claim every k in 0..lanes { result[k] == sum_in_tile(window, tile, c, k) }

  drops = halves(tile[c])
  var sums = drops
  for k in 0..lanes { sums[k] = window[2 * c + k % 2].plus(drops[k]) }

  sums
}

inline fn store_upside_down(counts: [u32; block], shift: Shift, ceiling: u32, edit levels: [u32]) {
  proved require levels.size == block
  claim every k in 0..block { levels[k] == ceiling.minus(counts[k].shifted_up(shift)) }

  for k in 0..block { levels[k] = ceiling.minus(counts[k].shifted_up(shift)) }
}

// This takes no instructions, since it's the same bits.
inline fn halves(pairs: [u32; block]) -> [u16; lanes] {
  claim every k in 0..lanes { result[k] == half_of(pairs[k / 2], k % 2) }

  var vector = [u16(0); lanes]
  for k in 0..lanes { vector[k] = u16.wrap(pairs[k / 2] >> (16 * (k % 2))) }

  vector
}

// Keeps the lesser of each row's two lanes. Putting it in the even lane and 0 in the odd one takes
// two instructions, and leaves u32s.
inline fn least_of_each_row(vector: [u16; lanes]) -> [u32; block] {
  claim never panics
  claim every k in 0..block { result[k] == min(vector[2 * k], vector[2 * k + 1]) }

  var least = [u16(0); lanes], wide = [u32(0); block]
  for k in 0..lanes {
    least[k] = if k % 2 == 0 { vector[k + 1] } else { 0 }
  }

  least = tiles.lesser(least, vector)
  for k in 0..block { wide[k] = u32(least[2 * k]) | (u32(least[2 * k + 1]) << 16) }

  wide
}
