// Why the tiles cover the staircase.

part of tiles

spec fn is_spread_from<T: Lane + Number>(items: [T], table: [T], step: Int) -> Bool {
  step > 0
    and items.size == block * ((diameter_of(table) + block) / step + tile_vectors)
    and every i in 0..items.size {
      items[i] == from_last_rim(table, step * (i / block) - i % block)
    }
}

proof fn spread_item<T: Lane + Number>(
  items: [T],
  table: [T],
  step: Step,
  offset: Int,
  c: Int,
  k: Int,
) {
  spec at = block / step * offset + block * c + k

  require is_spread_from(items, table, step),
    0 <= offset <= diameter_of(table) + block,
    offset % step == 0
  require 0 <= c < tile_vectors, 0 <= k < block

  claim at < items.size and items[at] == from_last_rim(table, offset + step * c - k)
}

// This is the least of lane k's sums in a tile's first few vectors.
spec fn is_least_in_tile<T: Lane + Number>(
  window: [T],
  tile: [[T; block]; tile_vectors],
  k: Int,
  vectors: Int,
  least: T,
) -> Bool {
  0 <= k < block
    and vectors <= min(window.size, tile_vectors)
    and (every c in 0..vectors { least <= window[c].plus(tile[c][k]) })
    and any c in 0..vectors { least == window[c].plus(tile[c][k]) }
}

// This is the least of a row's sums in these columns, if there are any.
spec fn has_tried<T: Lane + Number>(
  levels: [T],
  table: [T],
  row: Int,
  start: Int,
  end: Int,
  least: T,
) -> Bool {
  opaque

  claim if result { least.value() >= 0 }

  least.value() >= 0
    and (every column in start..end { least.value() <= sum_at(levels, table, row, column) })
    and (least == T.highest()
      or any column in start..end { least.value() == sum_at(levels, table, row, column) })
}

spec fn have_tried<T: Lane + Number>(
  levels: [T],
  table: [T],
  row: Int,
  start: Int,
  end: Int,
  least: [T; block],
) -> Bool {
  every k in 0..block { has_tried(levels, table, row + k, start, end, least[k]) }
}

proof fn try_tile<T: Lane + Number>(
  levels: [T],
  table: [T],
  ceiling: Int,
  row: Int,
  start: Int,
  column: Int,
  window: [T],
  tile: [[T; block]; tile_vectors],
  before: [T; block],
  sums: [T; block],
  after: [T; block],
) {
  require can_add(levels, table, ceiling),
    0 <= start <= column,
    block + column + tile_vectors <= levels.size
  require window.size == tile_vectors,
    every c in 0..tile_vectors { window[c] == levels[block + column + c] }
  require every c in 0..tile_vectors {
    every k in 0..block { tile[c][k] == from_last_rim(table, column - row + c - k) }
  }

  require have_tried(levels, table, row, start, column, before)
  require every k in 0..block {
    is_least_in_tile(window, tile, k, tile_vectors, sums[k]) and after[k] == min(before[k], sums[k])
  }

  claim every k in 0..block {
    has_tried(levels, table, row + k, start, column + tile_vectors, after[k])
  }
}

proof fn finish_block<T: Lane + Number>(
  levels: [T],
  before: [T],
  after: [T],
  table: [T],
  offsets: [u32],
  overlap: Int,
  ceiling: T,
  b: Int,
  end: Int,
  least: [T; block],
) {
  require can_add(levels, table, ceiling.value()), b >= 0, last_column(offsets, overlap, b) < end
  require have_tried(levels, table, block * b, first_column(offsets, b), end, least)
  require is_laid(levels, before, table, offsets, overlap, ceiling.value(), b)
  require after.size == before.size, block * (b + 1) <= after.size
  require every row in 0..block * b { after[row] == before[row] }
  require every k in 0..block { after[block * b + k] == ceiling.minus(least[k]) }
  claim is_laid(levels, after, table, offsets, overlap, ceiling.value(), b + 1)
}

pub proof fn levels_can_add<T: Lane + Number>(levels: [T], table: [T], ball: Ball, scale: Scale) {
  require scale.suits<T>(ball), scale.are_levels(levels), is_whole(table, ball, scale.shift())
  claim can_add(levels, table, scale.ceiling * scale.unit())
}
