// Erodes the levels, given their contacts.
//
// A block of rows only needs the columns from its contact to the next block's, so the entries that
// matter form a staircase, with about one column for each row whatever the ball's size. The
// staircase is covered by tiles. A tile has a lane for each row of a block, and a few columns.
//
// The erosion is written over the levels, upside down, and one block earlier than its first rim.
// Nothing that's still needed is there. So in each function here, `levels[block..]` are the
// columns.

import ./contacts { Band, block }
import ./lane { Lane }
import ./outline { overhang }

const tile_width = 8

// Visits each tile's first row, and the offset of its first column from there. The third argument
// is
// -1 for a block's last tile, and 0 for the others. A block's number of tiles can't be predicted,
// so this takes no branch on it.
pub inline fn climb(
  blocks: Size,
  width: Size,
  first_offset: fn(Size) -> Int,
  last_offset: fn(Size) -> Int,
  visit: fn(Size, Size, Int),
) {
  var b: Size = 0, offset: Size = first_offset(0)
  while b < blocks {
    next = offset + width
    done = (last_offset(b) - next) >> 63
    visit(block * b, offset, done)
    restart = first_offset(b + 1)
    offset = if done != 0 { restart } else { next }
    b -= done
  }
}

// Erodes with any band. `drops` is from `outline.whole_drops`.
pub simd fn erode<T: Lane + Number>(
  edit levels: [T],
  offsets: [u32],
  drops: [T],
  band: Band,
  ceiling: T,
) {
  require not offsets.is_empty()

  var least = [T.highest(); block]
  climb(
    offsets.size - 1,
    tile_width,
    b => band.first(block * b, block * b + offsets[b]) - block * b,
    b => band.last(block * (b + 1), block * (b + 1) + offsets[b + 1]) - block * b,
    (row, offset, done) => {
      // A later row is further back along the ball, which is symmetric, so the table is read from
      // its other end.
      origin = overhang + band.diameter - offset - (tile_width - 1)
      tile = drops[origin..origin + tile_width - 1 + block]
      lay(
        edit levels,
        edit least,
        row,
        offset,
        done,
        ceiling,
        (c, k) => tile[tile_width - 1 - c + k],
      )
    },
  )
}

// Copies out the vector of drops for each `step`th offset. It takes 16 times the room, but no
// vector straddles two cache lines, which makes the tiles about a third faster.
pub simd fn spread(drops: [u32], step: Size) -> List<u32> {
  diameter = drops.size - 2 * overhang - 1
  count = (diameter + 2 * block) / step + 1
  var vectors = List<u32>()
  vectors.reserve_exact(block * count)
  for v in 0..count {
    from = drops[overhang + diameter - step * v..][..block]
    var vector = [u32(0); block]
    for k in 0..block { vector[k] = from[k] }
    vectors.extend(vector)
  }

  vectors
}

// Erodes with no margin. `vectors` is from `spread`, with a step of 1.
pub simd fn erode_spread(edit levels: [u32], offsets: [u32], vectors: [u32], ceiling: u32) {
  require not offsets.is_empty()

  var least = [u32.max_value(); block]
  climb(
    offsets.size - 1,
    tile_width,
    b => offsets[b],
    b => block + Int(offsets[b + 1]),
    (row, offset, done) => {
      start = block * offset
      tile = vectors[start..start + block * tile_width]
      lay(edit levels, edit least, row, offset, done, ceiling, (c, k) => tile[block * c + k])
    },
  )
}

// Folds one tile into its block's least sums. `drop` takes a column and a row of the tile.
inline fn lay<T: Lane + Number>(
  edit levels: [T],
  edit least: [T; block],
  row: Size,
  offset: Size,
  done: Int,
  ceiling: T,
  drop: fn(Size, Size) -> T,
) {
  column = row + offset + block
  window = levels[column..column + tile_width]

  // Starting afresh keeps this tile from waiting for the last one.
  var sums = [T.highest(); block]
  for k in 0..block { sums[k] = window[0].plus(drop(0, k)) }
  for c in 1..tile_width {
    for k in 0..block { sums[k] = min(sums[k], window[c].plus(drop(c, k))) }
  }

  for k in 0..block { least[k] = min(least[k], sums[k]) }
  edit eroded = levels[row..row + block]
  for k in 0..block { eroded[k] = ceiling.minus(least[k]) }
  for k in 0..block { least[k] = least[k].highest_if(done) }
}
