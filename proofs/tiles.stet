// Why the tiles cover the staircase.

part of tiles

spec fn is_spread_from<T: Lane + Number>(items: [T], table: [T], step: Int) -> Bool {
  step > 0
    and items.size == block * ((diameter_of(table) + block) / step + tile_vectors)
    and every i in 0..items.size {
      items[i] == from_last_rim(table, step * (i / block) - i % block)
    }
}

proof fn spread_item<T: Lane + Number>(
  items: [T],
  table: [T],
  step: Step,
  offset: Int,
  c: Int,
  k: Int,
) {
  spec at = block / step * offset + block * c + k

  require is_spread_from(items, table, step),
    0 <= offset <= diameter_of(table) + block,
    offset % step == 0
  require 0 <= c < tile_vectors, 0 <= k < block

  claim at < items.size and items[at] == from_last_rim(table, offset + step * c - k)

  cases step
  prove at % block == k and step * (at / block) == offset + step * c
}

// This is the least of lane k's sums in a tile's first few vectors.
spec fn is_least_in_tile<T: Lane + Number>(
  window: [T],
  tile: [[T; block]; tile_vectors],
  k: Int,
  vectors: Int,
  least: T,
) -> Bool {
  0 <= k < block
    and vectors <= min(window.size, tile_vectors)
    and (every c in 0..vectors { least <= window[c].plus(tile[c][k]) })
    and any c in 0..vectors { least == window[c].plus(tile[c][k]) }
}

// This is the least of a row's sums in these columns, if there are any.
spec fn has_tried<T: Lane + Number>(
  levels: [T],
  table: [T],
  row: Int,
  start: Int,
  end: Int,
  least: T,
) -> Bool {
  opaque

  claim if result { least.value() >= 0 }

  least.value() >= 0
    and (every column in start..end { least.value() <= sum_at(levels, table, row, column) })
    and (least == T.highest()
      or any column in start..end { least.value() == sum_at(levels, table, row, column) })
}

spec fn have_tried<T: Lane + Number>(
  levels: [T],
  table: [T],
  row: Int,
  start: Int,
  end: Int,
  least: [T; block],
) -> Bool {
  every k in 0..block { has_tried(levels, table, row + k, start, end, least[k]) }
}

proof fn nothing_tried<T: Lane + Number>(
  levels: [T],
  table: [T],
  row: Int,
  start: Int,
  least: [T; block],
) {
  require every k in 0..block { least[k] == T.highest() }
  claim every k in 0..block { has_tried(levels, table, row + k, start, start, least[k]) } by {
    unfold has_tried(levels, table, row + k, start, start, least[k])
  }
}

proof fn sum_is_exact<T: Lane + Number>(
  levels: [T],
  table: [T],
  ceiling: Int,
  row: Int,
  column: Int,
) {
  spec sum = sum_at(levels, table, row, column)

  require can_add(levels, table, ceiling)

  claim 0 <= ceiling < T.out_of_reach().value() and sum >= 0
  claim sum > ceiling or row <= column <= row + diameter_of(table) and block + column < levels.size
  claim if 0 <= block + column < levels.size {
    levels[block + column].plus(from_last_rim(table, column - row)).value() == sum
  }

  unfold can_add(levels, table, ceiling)
}

proof fn try_tile<T: Lane + Number>(
  levels: [T],
  table: [T],
  ceiling: Int,
  row: Int,
  start: Int,
  column: Int,
  window: [T],
  tile: [[T; block]; tile_vectors],
  before: [T; block],
  sums: [T; block],
  after: [T; block],
) {
  require can_add(levels, table, ceiling),
    0 <= start <= column,
    block + column + tile_vectors <= levels.size
  require window.size == tile_vectors,
    every c in 0..tile_vectors { window[c] == levels[block + column + c] }
  require every c in 0..tile_vectors {
    every k in 0..block { tile[c][k] == from_last_rim(table, column - row + c - k) }
  }

  require have_tried(levels, table, row, start, column, before)
  require every k in 0..block {
    is_least_in_tile(window, tile, k, tile_vectors, sums[k]) and after[k] == min(before[k], sums[k])
  }

  claim every k in 0..block {
    has_tried(levels, table, row + k, start, column + tile_vectors, after[k])
  } by {
    prove every c in 0..tile_vectors {
      window[c].plus(tile[c][k]).value() == sum_at(levels, table, row + k, column + c) >= 0
    } by {
      sum_is_exact(levels, table, ceiling, row + k, column + c)
    }

    prove is_least_in_tile(window, tile, k, tile_vectors, sums[k])
    prove every j in column..column + tile_vectors {
      sums[k].value() <= sum_at(levels, table, row + k, j)
    } by {
      prove sums[k] <= window[j - column].plus(tile[j - column][k])
    }

    prove any j in column..column + tile_vectors {
      sums[k].value() == sum_at(levels, table, row + k, j) >= 0
    }

    unfold has_tried(levels, table, row + k, start, column, before[k])
    unfold has_tried(levels, table, row + k, start, column + tile_vectors, after[k])
  }
}

proof fn finish_row<T: Lane + Number>(
  levels: [T],
  table: [T],
  ceiling: T,
  row: Int,
  first: Int,
  last: Int,
  end: Int,
  least: T,
) {
  spec top = ceiling.value() - ceiling.minus(least).value()

  require can_add(levels, table, ceiling.value()),
    has_tried(levels, table, row, first, end, least),
    last < end

  claim is_eroded(levels, table, ceiling.value(), row, first, last, top)

  unfold has_tried(levels, table, row, first, end, least)
  sum_is_exact(levels, table, ceiling.value(), row, row)
  if least <= ceiling {
    prove top == least.value()
    prove every column in first..end {
      if top == sum_at(levels, table, row, column) { is_sum(levels, table, row, top) }
    } by {
      sum_is_exact(levels, table, ceiling.value(), row, column)
    }
  }

  unfold is_eroded(levels, table, ceiling.value(), row, first, last, top)
}

proof fn finish_block<T: Lane + Number>(
  levels: [T],
  before: [T],
  after: [T],
  table: [T],
  offsets: [u32],
  overlap: Int,
  ceiling: T,
  b: Int,
  end: Int,
  least: [T; block],
) {
  require can_add(levels, table, ceiling.value()), b >= 0, last_column(offsets, overlap, b) < end
  require have_tried(levels, table, block * b, first_column(offsets, b), end, least)
  require is_laid(levels, before, table, offsets, overlap, ceiling.value(), b)
  require after.size == before.size, block * (b + 1) <= after.size
  require every row in 0..block * b { after[row] == before[row] }
  require every k in 0..block { after[block * b + k] == ceiling.minus(least[k]) }
  claim is_laid(levels, after, table, offsets, overlap, ceiling.value(), b + 1)

  prove every row in block * b..block * (b + 1) {
    is_eroded(
      levels,
      table,
      ceiling.value(),
      row,
      first_column(offsets, b),
      last_column(offsets, overlap, b),
      ceiling.value() - after[row].value(),
    )
  } by {
    k = row - block * b
    prove has_tried(levels, table, block * b + k, first_column(offsets, b), end, least[k])
      and after[block * b + k] == ceiling.minus(least[k])
    finish_row(
      levels,
      table,
      ceiling,
      row,
      first_column(offsets, b),
      last_column(offsets, overlap, b),
      end,
      least[k],
    )
  }
}

// The ball is symmetric, so its drops are the same from either rim.
pub proof fn whole_drop_at<T: Lane + Number>(table: [T], ball: Ball, scale: Scale, offset: Int) {
  require is_whole(table, ball, scale.shift()), 0 <= offset <= 2 * ball.radius
  claim from_last_rim(table, offset).value() == drop_along(ball, offset) * scale.unit()

  prove drop_along(ball, 2 * ball.radius - offset) == drop_along(ball, offset)
}

pub proof fn levels_can_add<T: Lane + Number>(levels: [T], table: [T], ball: Ball, scale: Scale) {
  require scale.suits<T>(ball), scale.are_levels(levels), is_whole(table, ball, scale.shift())
  claim can_add(levels, table, scale.ceiling * scale.unit())

  prove every at in overhang..table.size - overhang {
    0 <= table[at].value() <= T.out_of_reach().value()
  } by {
    mul_nonnegative(drop_along(ball, at - overhang), scale.unit())
    mul_monotonic(drop_along(ball, at - overhang), ball.height, scale.unit())
  }

  mul_nonnegative(scale.ceiling, scale.unit())
  unfold can_add(levels, table, scale.ceiling * scale.unit())
}
