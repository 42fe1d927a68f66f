// Why the tiles cover the staircase.

part of tiles

spec fn is_spread_from<T: Lane + Number>(items: [T], table: [T], step: Int) -> Bool {
  step > 0
    and items.size == block * ((diameter_of(table) + block) / step + tile_vectors)
    and every i in 0..items.size {
      items[i] == from_last_rim(table, step * (i / block) - i % block)
    }
}

proof fn spread_item<T: Lane + Number>(
  items: [T],
  table: [T],
  step: Step,
  offset: Int,
  c: Int,
  k: Int,
) {
  spec at = block / step * offset + block * c + k

  require is_spread_from(items, table, step),
    0 <= offset <= diameter_of(table) + block,
    offset % step == 0
  require 0 <= c < tile_vectors, 0 <= k < block

  claim at < items.size and items[at] == from_last_rim(table, offset + step * c - k)
}

// This is the least of lane k's sums in a tile's first few vectors.
spec fn is_least_in_tile<T: Lane + Number>(
  window: [T],
  tile: [[T; block]; tile_vectors],
  k: Int,
  vectors: Int,
  least: T,
) -> Bool {
  0 <= k < block
    and vectors <= min(window.size, tile_vectors)
    and (every c in 0..vectors { least <= window[c].plus(tile[c][k]) })
    and any c in 0..vectors { least == window[c].plus(tile[c][k]) }
}

// This is the least of a row's sums in these columns, if there are any.
spec fn has_tried<T: Lane + Number>(
  levels: [T],
  table: [T],
  row: Int,
  start: Int,
  end: Int,
  least: T,
) -> Bool {
  opaque

  claim if result { least.value() >= 0 }

  least.value() >= 0
    and (every column in start..end { least.value() <= sum_at(levels, table, row, column) })
    and (least == T.highest()
      or any column in start..end { least.value() == sum_at(levels, table, row, column) })
}

// What stays the same while the tiles are laid. `levels` are as they were at the start.
spec data Job<T: Lane + Number> {
  levels: List<T>,
  table: List<T>,
  offsets: List<u32>,
  overlap: Int,
  ceiling: T,
}

spec fn Job.has_laid(self, levels: [T], blocks: Int) -> Bool {
  is_laid(@levels, levels, @table, @offsets, @overlap, @ceiling.value(), blocks)
}

// The columns that block b and the later ones need are as they were.
spec fn Job.keeps_columns(self, levels: [T], b: Int) -> Bool {
  is_same_from(@levels, levels, block * b + if b < @offsets.size - 1 { block } else { 0 })
}

// Block b's rows have tried their columns, up to this offset from its first row.
spec fn Job.have_tried(self, b: Int, offset: Int, least: [T; block]) -> Bool {
  every k in 0..block {
    has_tried(
      @levels,
      @table,
      block * b + k,
      first_column(@offsets, b),
      block * b + offset,
      least[k],
    )
  }
}

proof fn try_tile<T: Lane + Number>(
  job: Job<T>,
  b: Int,
  offset: Int,
  window: [T],
  tile: [[T; block]; tile_vectors],
  least: [T; block],
  sums: [T; block],
) {
  spec column = block * b + offset

  require can_add(job.levels, job.table, job.ceiling.value())
  require 0 <= first_column(job.offsets, b) <= column,
    block + column + tile_vectors <= job.levels.size
  require window.size == tile_vectors,
    every c in 0..tile_vectors { window[c] == job.levels[block + column + c] }
  require every c in 0..tile_vectors {
    every k in 0..block { tile[c][k] == from_last_rim(job.table, offset + c - k) }
  }

  require job.have_tried(b, offset, least)
  require every k in 0..block { is_least_in_tile(window, tile, k, tile_vectors, sums[k]) }

  claim job.have_tried(b, offset + tile_vectors, lesser(least, sums))
}

proof fn finish_block<T: Lane + Number>(
  job: Job<T>,
  b: Int,
  offset: Int,
  least: [T; block],
  before: [T],
  after: [T],
) {
  require can_add(job.levels, job.table, job.ceiling.value())
  require b >= 0, last_column(job.offsets, job.overlap, b) < block * b + offset
  require job.have_tried(b, offset, least), job.has_laid(before, b)
  require after.size == before.size, block * (b + 1) <= after.size
  require every row in 0..block * b { after[row] == before[row] }
  require every k in 0..block { after[block * b + k] == job.ceiling.minus(least[k]) }
  claim job.has_laid(after, b + 1)
}

pub proof fn levels_can_add<T: Lane + Number>(levels: [T], table: [T], ball: Ball, scale: Scale) {
  require scale.suits<T>(ball), scale.are_levels(levels), is_whole(table, ball, scale.shift())
  claim can_add(levels, table, scale.ceiling * scale.unit())
}
