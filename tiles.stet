// Erodes the levels, given their contacts.
//
// A block of rows only needs the columns from its contact to the next block's, so the entries that
// matter form a staircase, with about one column for each row whatever the ball's size. The
// staircase is covered by tiles. A tile has a lane for each row of a block, and a few columns.
//
// The erosion is written over the levels, upside down, and one block earlier than its first rim.
// Nothing that's still needed is there. So in each function here, `levels[block..]` are the
// columns.

import ./contacts { block }
import ./lane { Lane }
import ./outline { overhang }

// A tile is this many vectors of drops. Each has `step` columns, which is 1 except in packed.stet.
// A block usually needs just over 16 columns, and 9 is also the most that two vectors can slide
// out.
pub const tile_vectors = 9

pub type Step = Int where 1 <= it <= 2

// The drops that tiles are made from. A tile's vectors start an item or two apart in a table from
// outline.stet, so loading them would straddle cache lines. Either two are loaded and the
// rest slid out of those, or the table is spread out to have a vector for each step.
pub type Drops<T: Lane + Number> { items: List<T>, pub readonly is_spread: Bool }

// Spreading makes tiles about a sixth faster, but takes 16 times the room. So it only pays if the
// table stays in the nearest cache, and there are many more rows than vectors.
const widest_spread = 400

pub simd fn Drops.new(take table: List<T>, step: Step, rows: Size) -> Drops<T> {
  diameter = table.size - 2 * overhang - 1
  if diameter > widest_spread or step * rows < 8 * (diameter + block) {
    return Drops { items: table, is_spread: false }
  }

  // The last tile of a block can start a block beyond the rim.
  count = (diameter + block) / step + tile_vectors
  var items = List<T>()
  items.reserve_exact(block * count)
  for v in 0..count {
    items.extend(vector_at(table, table.size - 1 - overhang - step * v))
  }

  Drops { items, is_spread: true }
}

// Returns a tile's drops. Lane k of vector c is for `offset + step * c - k`, since each row is
// further along than the last. The offset is a multiple of the step. `is_spread` and `step` repeat
// what this was made with, so that they can be constants in a loop.
pub inline fn Drops.tile(
  self,
  is_spread: Bool,
  step: Step,
  offset: Size,
) -> [[T; block]; tile_vectors] {
  var tile = [[T.highest(); block]; tile_vectors]
  if is_spread {
    start = block / step * offset
    vectors = @items[start..start + block * tile_vectors]
    for c in 0..tile_vectors { tile[c] = vector_at(vectors, block * c) }
  } else {
    // The ball is symmetric, so going back along it is going forward from the table's other end.
    start = (@items.size - (overhang + 1 + step * (tile_vectors - 1))) - offset
    both = @items[start..start + 2 * block]
    (front, back) = (vector_at(both, 0), vector_at(both, block))
    for c in 0..tile_vectors {
      for k in 0..block {
        at = k + step * (tile_vectors - 1 - c)
        tile[c][k] = if at < block { front[at] } else { back[at - block] }
      }
    }
  }

  tile
}

inline fn vector_at<T: Lane + Number>(items: [T], start: Size) -> [T; block] {
  from = items[start..start + block]
  var vector = [T.highest(); block]
  for k in 0..block { vector[k] = from[k] }
  vector
}

// Block b needs the columns from its first row plus `offsets[b]`, to the next block's first row
// plus `offsets[b + 1] + overlap`.
pub simd fn erode<T: Lane + Number>(
  edit levels: [T],
  offsets: [u32],
  overlap: u32,
  drops: Drops<T>,
  ceiling: T,
) {
  if drops.is_spread {
    lay_tiles(edit levels, offsets, overlap, ceiling, offset => drops.tile(true, 1, offset))
  } else {
    lay_tiles(edit levels, offsets, overlap, ceiling, offset => drops.tile(false, 1, offset))
  }
}

inline fn lay_tiles<T: Lane + Number>(
  edit levels: [T],
  offsets: [u32],
  overlap: u32,
  ceiling: T,
  tile_at: fn(Size) -> [[T; block]; tile_vectors],
) {
  var least = [T.highest(); block]
  climb(offsets, overlap, 1, (row, offset, done) => {
    column = row + offset + block
    window = levels[column..column + tile_vectors]
    tile = tile_at(offset)

    // Starting afresh keeps this tile from waiting for the last one.
    var sums = [T.highest(); block]
    for k in 0..block { sums[k] = window[0].plus(tile[0][k]) }
    for c in 1..tile_vectors {
      for k in 0..block { sums[k] = min(sums[k], window[c].plus(tile[c][k])) }
    }

    for k in 0..block { least[k] = min(least[k], sums[k]) }
    edit eroded = levels[row..row + block]
    for k in 0..block { eroded[k] = ceiling.minus(least[k]) }
    for k in 0..block { least[k] = least[k].highest_if(done) }
  })
}

// Visits each tile's first row, and the offset of its first column from there. The third argument
// is
// -1 for a block's last tile, and 0 for the others. A block's number of tiles can't be predicted,
// so this takes no branch on it.
pub inline fn climb(offsets: [u32], overlap: u32, step: Step, visit: fn(Size, Size, Int)) {
  require not offsets.is_empty()

  width = step * tile_vectors
  reach = block + Int(overlap) - width
  var b: Size = 0, offset: Size = Int(offsets[0]).round_down(step)
  while b < offsets.size - 1 {
    next_block = Int(offsets[b + 1]).round_down(step)
    done = (reach - offset + next_block) >> 63
    visit(block * b, offset, done)
    offset = if done != 0 { next_block } else { offset + width }
    b -= done
  }
}
