// Erodes the levels, given their contacts.
//
// A block of rows only needs the columns from its contact to the next block's, so the entries that
// matter form a staircase, with about one column for each row whatever the ball's size. The
// staircase is covered by tiles. A tile has a lane for each row of a block, and a few columns.
//
// The erosion is written over the levels, upside down, and one block earlier than its first rim.
// Nothing that's still needed is there. So in each function here, `levels[block..]` are the
// columns.

import ../ball { Ball }
import ./contacts { block }
import ./lane { Lane }
import ./outline { is_whole, overhang }
import ./scale { Scale }

part proofs/tiles

// A tile is this many vectors of drops. Each has `step` columns, which is 1 except in packed.stet.
// A block usually needs just over 16 columns, and 9 is also the most that two vectors can slide
// out.
pub const tile_vectors = 9

pub type Step = Int where 1 <= it <= 2

// The drops that tiles are made from. A tile's vectors start an item or two apart in a table from
// outline.stet, so loading them would straddle cache lines. Either two are loaded and the
// rest slid out of those, or the table is spread out to have a vector for each step.
pub type Drops<T: Lane + Number> {
  items: List<T>,
  pub readonly is_spread: Bool,
  pub readonly table: ProofOnly<List<T>>,
  pub readonly step: ProofOnly<Step>,
}
  claim @table.size > 2 * overhang
  claim if @is_spread { is_spread_from(@items, @table, @step) } else { @items == @table }

pub spec fn diameter_of<T: Lane + Number>(table: [T]) -> Int { table.size - 2 * overhang - 1 }

// The item that's this far back from the table's last rim.
pub spec fn from_last_rim<T: Lane + Number>(table: [T], offset: Int) -> T {
  at = table.size - 1 - overhang - offset
  if 0 <= at < table.size { table[at] } else { T.out_of_reach() }
}

// Spreading makes tiles about a sixth faster, but takes 16 times the room. So it only pays if the
// table stays in the nearest cache, and there are many more rows than vectors.
const widest_spread = 400

pub simd fn Drops.new(take table: List<T>, step: Step, rows: Size) -> Drops<T> {
  proved require table.size > 2 * overhang
  claim never panics
  claim result.table == table and result.step == step

  diameter = table.size - 2 * overhang - 1
  if diameter > widest_spread or step * rows < 8 * (diameter + block) {
    return Drops {
      table: proof_only(table),
      step: proof_only(step),
      items: table,
      is_spread: false,
    }
  }

  // The last tile of a block can start a block beyond the rim.
  count = (diameter + block) / step + tile_vectors
  var items = List<T>()
  items.reserve_exact(block * count)
  for v in 0..count {
    items.extend(vector_at(table, table.size - 1 - overhang - step * v))
  }

  Drops { items, is_spread: true, table: proof_only(table), step: proof_only(step) }
}

// Returns a tile's drops. Lane k of vector c is for `offset + step * c - k`, since each row is
// further along than the last. The offset is a multiple of the step. `is_spread` and `step` repeat
// what this was made with, so that they can be constants in a loop.
pub inline fn Drops.tile(
  self,
  is_spread: Bool,
  step: Step,
  offset: Size,
) -> [[T; block]; tile_vectors] {
  proved require is_spread == @is_spread, step == @step
  proved require offset % step == 0, offset <= diameter_of(@table) + block
  claim never panics
  claim every c in 0..tile_vectors {
    every k in 0..block { result[c][k] == from_last_rim(@table, offset + step * c - k) }
  }

  var tile = [[T.highest(); block]; tile_vectors]
  if is_spread {
    start = block / step * offset
    vectors = @items[start..start + block * tile_vectors]
    for c in 0..tile_vectors {
      tile[c] = vector_at(vectors, block * c)
      prove every k in 0..block { tile[c][k] == from_last_rim(@table, offset + step * c - k) } by {
        spread_item(@items, @table, step, offset, c, k)
      }
    }
  } else {
    // The ball is symmetric, so going back along it is going forward from the table's other end.
    start = (@items.size - (overhang + 1 + step * (tile_vectors - 1))) - offset
    both = @items[start..start + 2 * block]
    (front, back) = (vector_at(both, 0), vector_at(both, block))
    for c in 0..tile_vectors {
      invariant every i in 0..c {
        every k in 0..block { tile[i][k] == from_last_rim(@table, offset + step * i - k) }
      }

      tile[c] = slide(front, back, step * (tile_vectors - 1 - c))
    }
  }

  tile
}

// Lays two vectors end to end, and returns the one that starts this many lanes in.
inline fn slide<T: Lane + Number>(front: [T; block], back: [T; block], lanes: Size) -> [T; block] {
  proved require lanes <= block
  claim every k in 0..block {
    result[k] == if k + lanes < block { front[k + lanes] } else { back[k + lanes - block] }
  }

  var vector = front
  for k in 0..block {
    at = k + lanes
    vector[k] = if at < block { front[at] } else { back[at - block] }
  }

  vector
}

inline fn vector_at<T: Lane + Number>(items: [T], start: Size) -> [T; block] {
  proved require start + block <= items.size
  claim every k in 0..block { result[k] == items[start + k] }

  from = items[start..start + block]
  var vector = [T.highest(); block]
  for k in 0..block { vector[k] = from[k] }
  vector
}

// A level plus the ball's drop there.
pub spec fn sum_at<T: Lane + Number>(levels: [T], table: [T], row: Int, column: Int) -> Int {
  if 0 <= block + column < levels.size {
    levels[block + column].value() + from_last_rim(table, column - row).value()
  } else {
    T.highest().value()
  }
}

pub spec fn is_sum<T: Lane + Number>(levels: [T], table: [T], row: Int, sum: Int) -> Bool {
  any column in row..min(row + diameter_of(table) + 1, levels.size - block) {
    sum == sum_at(levels, table, row, column)
  }
}

// If the ball fits under the ceiling at one of these columns, then its top is one of the row's
// sums, and is no higher than it is there.
pub spec fn is_eroded<T: Lane + Number>(
  levels: [T],
  table: [T],
  ceiling: Int,
  row: Int,
  first: Int,
  last: Int,
  top: Int,
) -> Bool {
  opaque

  every column in max(first, row)..min(last, row + diameter_of(table)) + 1 {
    sum = sum_at(levels, table, row, column)
    if sum <= ceiling { top <= sum and is_sum(levels, table, row, top) }
  }
}

// Block b needs the columns from its first row plus `offsets[b]`, to the next block's first row
// plus `offsets[b + 1] + overlap`. It always gets the first of those.
pub spec fn first_column(offsets: [u32], b: Int) -> Int {
  if 0 <= b < offsets.size { block * b + offsets[b] } else { 0 }
}

pub spec fn last_column(offsets: [u32], overlap: Int, b: Int) -> Int {
  max(first_column(offsets, b), first_column(offsets, b + 1) + overlap)
}

// The rows of this many blocks have been eroded, and written upside down.
pub spec fn is_laid<T: Lane + Number>(
  before: [T],
  after: [T],
  table: [T],
  offsets: [u32],
  overlap: Int,
  ceiling: Int,
  blocks: Int,
) -> Bool {
  after.size == before.size and block * blocks <= after.size and every row in 0..block * blocks {
    is_eroded(
      before,
      table,
      ceiling,
      row,
      first_column(offsets, row / block),
      last_column(offsets, overlap, row / block),
      ceiling - after[row].value(),
    )
  }
}

pub spec fn is_same_from<T: Lane + Number>(before: [T], after: [T], start: Int) -> Bool {
  after.size == before.size and every at in max(start, 0)..after.size { after[at] == before[at] }
}

// Every block has been laid, and nothing after them has changed.
pub spec fn is_all_laid<T: Lane + Number>(
  before: [T],
  after: [T],
  table: [T],
  offsets: [u32],
  overlap: Int,
  ceiling: Int,
) -> Bool {
  is_laid(before, after, table, offsets, overlap, ceiling, offsets.size - 1)
    and is_same_from(before, after, block * (offsets.size - 1))
}

// A tile can start in the last column, and packing rounds up to two blocks.
pub const slack = 4 * block

// Each block's columns are between the rims, and this many levels have room for its tiles.
pub spec fn is_staircase(offsets: [u32], overlap: Int, diameter: Int, size: Int) -> Bool {
  offsets.size > 0 and every b in 0..offsets.size {
    offsets[b] + overlap <= diameter and block + block * b + offsets[b] + overlap + slack < size
  }
}

// No sum overflows, and those beyond the rims are above the ceiling.
pub spec fn can_add<T: Lane + Number>(levels: [T], table: [T], ceiling: Int) -> Bool {
  opaque

  0 <= ceiling < T.out_of_reach().value()
    and (every at in 0..levels.size { 0 <= levels[at].value() <= ceiling })
    and every at in 0..table.size {
      0 <= table[at].value() <= T.out_of_reach().value()
        and (overhang <= at < table.size - overhang or table[at] == T.out_of_reach())
    }
}

pub simd fn erode<T: Lane + Number>(
  edit levels: [T],
  offsets: [u32],
  overlap: u32,
  drops: Drops<T>,
  ceiling: T,
) {
  proved require drops.step == 1, can_add(levels, drops.table, ceiling.value())
  proved require is_staircase(offsets, overlap, diameter_of(drops.table), levels.size)
  claim never panics
  claim terminates
  claim is_all_laid(old levels, levels, drops.table, offsets, overlap, ceiling.value())

  if drops.is_spread {
    lay_tiles(edit levels, offsets, overlap, drops, true, ceiling)
  } else {
    lay_tiles(edit levels, offsets, overlap, drops, false, ceiling)
  }
}

// Each turn of the loop lays one tile. It stores its block's rows whether or not the block is
// finished, since the last store is the one that stays.
inline fn lay_tiles<T: Lane + Number>(
  edit levels: [T],
  offsets: [u32],
  overlap: u32,
  drops: Drops<T>,
  is_spread: Bool,
  ceiling: T,
) {
  require not offsets.is_empty()
  proved require drops.step == 1,
    drops.is_spread == is_spread,
    can_add(levels, drops.table, ceiling.value())
  proved require is_staircase(offsets, overlap, diameter_of(drops.table), levels.size)
  claim never panics
  claim terminates
  claim is_all_laid(old levels, levels, drops.table, offsets, overlap, ceiling.value())

  spec job = Job { levels: old levels, table: drops.table, offsets, overlap, ceiling }

  var least = [T.highest(); block]
  var b: Size = 0, offset = first_offset(offsets, 0, 1)
  while b < offsets.size - 1 {
    // The blocks before b are finished, and the columns that the rest need are as they were.
    invariant job.has_laid(levels, b) and job.keeps_columns(levels, b)

    // Each of b's rows has tried the columns before this tile.
    invariant job.have_tried(b, offset, least)
    decreases (offsets.size - b, levels.size + 2 * block - offset)

    spec before = levels

    next = after_tile(offsets, overlap, 1, b, offset)
    row = block * b
    column = row + offset + block
    tile = drops.tile(is_spread, 1, offset)
    sums = least_in_tile(levels[column..column + tile_vectors], tile)
    lowered = lesser(least, sums)
    store_upside_down(lowered, ceiling, edit levels[row..row + block])

    proof try_tile(job, b, offset, before[column..column + tile_vectors], tile, least, sums)
    proof if next.b > b {
      finish_block(job, b, offset + tile_vectors, lowered, before, levels)
    }

    (b, offset, least) = (next.b, next.offset, restarted(lowered, next.restart))
  }
}

// Starting afresh keeps this tile from waiting for the last one.
inline fn least_in_tile<T: Lane + Number>(
  window: [T],
  tile: [[T; block]; tile_vectors],
) -> [T; block] {
  proved require window.size == tile_vectors
  claim never panics
  claim every k in 0..block { is_least_in_tile(window, tile, k, tile_vectors, result[k]) }

  var sums = added(window[0], tile[0])
  for c in 1..tile_vectors {
    invariant every k in 0..block { is_least_in_tile(window, tile, k, c, sums[k]) }

    sums = lesser(sums, added(window[c], tile[c]))
  }

  sums
}

inline fn added<T: Lane + Number>(level: T, drops: [T; block]) -> [T; block] {
  claim every k in 0..block { result[k] == level.plus(drops[k]) }

  var sums = drops
  for k in 0..block { sums[k] = level.plus(drops[k]) }
  sums
}

pub inline fn lesser<T: Lane + Number, lanes>(a: [T; lanes], b: [T; lanes]) -> [T; lanes] {
  claim every k in 0..lanes { result[k] == min(a[k], b[k]) }

  var least = a
  for k in 0..lanes { least[k] = min(a[k], b[k]) }
  least
}

inline fn store_upside_down<T: Lane + Number>(tops: [T; block], ceiling: T, edit levels: [T]) {
  proved require levels.size == block
  claim every k in 0..block { levels[k] == ceiling.minus(tops[k]) }

  for k in 0..block { levels[k] = ceiling.minus(tops[k]) }
}

// Forgets the least sums if `restart` is -1, and keeps them if it's 0.
pub inline fn restarted<T: Lane + Number, lanes>(least: [T; lanes], restart: Int) -> [T; lanes] {
  proved require restart == 0 or restart == -1
  claim if restart == 0 {
    result == least
  } else {
    every k in 0..lanes { result[k] == T.highest() or least[k].value() < 0 }
  }

  var vector = least
  for k in 0..lanes { vector[k] = least[k].highest_if(restart) }

  vector
}

// One of block b's tiles starts at this offset from its first row.
pub spec fn is_tile(offsets: [u32], overlap: Int, step: Step, b: Int, offset: Int) -> Bool {
  0 <= b < offsets.size
    and (step == 1 or offset % 2 == 0)
    and offset >= offsets[b] - (if step == 1 { 0 } else { offsets[b] % 2 })
    and (offset <= offsets[b]
      or b < offsets.size - 1 and offset <= block + overlap + offsets[b + 1])
}

pub inline fn first_offset(offsets: [u32], b: Size, step: Step) -> Size {
  proved require b < offsets.size

  Int(offsets[b]).round_down(step)
}

// The next tile's block and offset. `restart` is a mask, which is -1 if that's a new block, and
// otherwise 0.
pub data NextTile { b: Size, offset: Size, restart: Int }

// A block's number of tiles can't be predicted, so the loops take no branch on it.
pub inline fn after_tile(
  offsets: [u32],
  overlap: u32,
  step: Step,
  b: Size,
  offset: Size,
) -> NextTile {
  proved require b < offsets.size - 1,
    is_tile(offsets, overlap, step, b, offset),
    step == 1 or overlap == 0
  claim never panics
  claim is_tile(offsets, overlap, step, result.b, result.offset)
  claim if result.restart == 0 {
    result.b == b and result.offset == offset + step * tile_vectors
  } else {
    result.restart == -1
      and result.b == b + 1
      and result.offset == first_offset(offsets, b + 1, step)
      and block * b + offset + step * tile_vectors > last_column(offsets, overlap, b)
  }

  width = step * tile_vectors
  reach = block + Int(overlap) - width
  next_block = first_offset(offsets, b + 1, step)

  // This is negative once the tile has covered its block's last column, so its sign is the mask.
  restart = (reach - offset + next_block) >> 63

  // Subtracting a mask of -1 moves forward a block.
  NextTile {
    b: b - restart,
    offset: if restart != 0 { next_block } else { offset + width },
    restart,
  }
}
