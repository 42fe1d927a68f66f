// Erodes the levels, given their contacts.
//
// A block of rows only needs the columns from its contact to the next block's, so the entries that
// matter form a staircase, with about one column for each row whatever the ball's size. The
// staircase is covered by tiles. A tile has a lane for each row of a block, and a few columns.
//
// The erosion is written over the levels, upside down, and one block earlier than its first rim.
// Nothing that's still needed is there.

import ./contacts { Band, block }
import ./lane { Lane }
import ./outline { overhang }

const tile_width = 8

// `levels[block..]` are the columns, and `drops` is from `outline.whole_drops`.
pub simd fn erode<T: Lane + Number>(
  edit levels: [T],
  offsets: [u32],
  drops: [T],
  band: Band,
  ceiling: T,
) {
  var least = [T.highest(); block]
  var b: Size = 0, column = band.first(0, offsets[0])
  while b < offsets.size - 1 {
    row = block * b
    window = levels[block + column..block + column + tile_width]

    // A later row is further back along the ball, which is symmetric, so the table is read from its
    // other end.
    origin = overhang + band.diameter + row - column - (tile_width - 1)
    tile = drops[origin..origin + tile_width - 1 + block]
    for c in 0..tile_width {
      for k in 0..block {
        least[k] = min(least[k], window[c].plus(tile[tile_width - 1 - c + k]))
      }
    }

    edit eroded = levels[row..row + block]
    for k in 0..block { eroded[k] = ceiling.minus(least[k]) }

    // A block's number of tiles can't be predicted, so this moves on without a branch.
    contact = row + block + offsets[b + 1]
    done = (band.last(row + block, contact) - column - tile_width) >> 63
    for k in 0..block { least[k] = least[k].highest_if(done) }
    column = (band.first(row + block, contact) & done) | ((column + tile_width) & ~done)
    b -= done
  }
}
