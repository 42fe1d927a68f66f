// Why eroding in 16-bit lanes gives what 32-bit lanes would.

part of packed

// What the proofs need to know about a run that has been packed.
spec data Run { ball: Ball, scale: Scale, singles: List<u32>, room: Int, base: Int }

spec fn Run.ceiling(self) -> Int { @scale.ceiling * @scale.unit() }

spec fn Run.beyond(self) -> Int { @room + @ball.height }

spec fn Run.is_valid(self) -> Bool {
  @scale.suits<u32>(@ball)
    and is_whole(@singles, @ball, @scale.shift())
    and 0 <= @room
    and 2 * @room + @ball.height <= u16.max_value()
    and 0 <= @base <= @scale.ceiling
}

// `packed` has the counts above the base of the columns from `start` on.
spec fn Run.is_packed(self, levels: [u32], packed: [u16], start: Int) -> Bool {
  opaque

  0 <= start and block + start + packed.size <= levels.size and every at in 0..packed.size {
    levels[block + start + at] == (packed[at] + @base) * @scale.unit()
  }
}

spec fn Run.has_room(self, packed: [u16]) -> Bool {
  @is_valid() and every at in 0..packed.size { packed[at] < @room }
}

spec fn Run.is_ready(
  self,
  levels: [u32],
  offsets: [u32],
  packed: [u16],
  start: Int,
  pairs: Drops<u32>,
  shift: Shift,
  ceiling: u32,
) -> Bool {
  @has_room(packed)
    and @is_packed(levels, packed, start)
    and is_in_order(offsets)
    and is_staircase(offsets, 0, 2 * @ball.radius, levels.size)
    and start % 2 == 0
    and 0 <= start <= offsets[0]
    and first_column(offsets, offsets.size - 1) + tile_width <= start + packed.size
    and pairs.step == 2
    and is_paired(pairs.table, @ball, @beyond())
    and shift == @scale.shift()
    and ceiling == @ceiling() - @base * @scale.unit()
}

proof fn run_can_be_eroded(
  packer: Packer,
  levels: [u32],
  before: [u32],
  offsets: [u32],
  b: Int,
  end: Int,
) {
  require packer.can_erode(levels, offsets),
    0 <= b < end < offsets.size,
    is_same_from(levels, before, block * b)
  claim block * b <= before.size and packer.can_erode(before[block * b..], offsets[b..end + 1])
}

proof fn next_run(
  levels: [u32],
  before: [u32],
  after: [u32],
  table: [u32],
  offsets: [u32],
  ceiling: Int,
  b: Int,
  end: Int,
) {
  spec skip = block * b

  require 0 <= b < end < offsets.size, after.size == before.size
  require is_laid(levels, before, table, offsets, 0, ceiling, b), is_same_from(levels, before, skip)
  require every at in 0..skip { after[at] == before[at] }
  require is_laid(before[skip..], after[skip..], table, offsets[b..end + 1], 0, ceiling, end - b)
  require is_same_from(before[skip..], after[skip..], block * (end - b))

  claim is_laid(levels, after, table, offsets, 0, ceiling, end)
    and is_same_from(levels, after, block * end)
}

proof fn middle_is_below_ceiling(scale: Scale, level: u32) {
  require outline.has_room<u32>(scale.ceiling, scale.shift()), level <= scale.ceiling * scale.unit()
  claim level.shifted_down(scale.shift()) <= scale.ceiling
}

proof fn packing_is_exact(run: Run, levels: [u32], packed: [u16], start: Int) {
  require run.is_valid(),
    run.scale.are_levels(levels),
    0 <= start,
    block + start + packed.size <= levels.size
  require 0 <= run.base <= u32.max_value()
  require every at in 0..packed.size {
    counts = above_base(levels[block + start + at], run.scale.shift(), u32(run.base))
    counts < run.room and packed[at] == u16.wrap(counts)
  }

  claim run.is_packed(levels, packed, start) and run.has_room(packed)

  unit = run.scale.unit()
  mul_monotonic(1, unit, run.scale.ceiling)
}

// Where a block's first tile starts.
spec fn even_column(offsets: [u32], b: Int) -> Int { first_column(offsets, b) / 2 * 2 }

spec fn half_of(pair: u32, half: Int) -> Int {
  claim 0 <= result <= u16.max_value()

  if half == 0 { pair % 0x1_0000 } else { pair / 0x1_0000 }
}

spec fn sum_in_tile(window: [u16], tile: [[u32; block]; tile_vectors], c: Int, k: Int) -> Int {
  opaque

  if not (0 <= c < tile_vectors and 0 <= k < lanes and window.size == tile_width) { return 0 }
  (window[2 * c + k % 2] + half_of(tile[c][k / 2], k % 2)) % 0x1_0000
}

// This is the least of lane k's sums in a tile's first few vectors.
spec fn is_least_in_tile(
  window: [u16],
  tile: [[u32; block]; tile_vectors],
  k: Int,
  vectors: Int,
  least: u16,
) -> Bool {
  (every c in 0..vectors { least <= sum_in_tile(window, tile, c, k) })
    and any c in 0..vectors { least == sum_in_tile(window, tile, c, k) }
}

// A packed level plus the ball's drop there.
spec fn Run.short_sum(self, packed: [u16], start: Int, row: Int, column: Int) -> Int {
  if start <= column < start + packed.size {
    packed[column - start] + short_drop(@ball, @beyond(), column - row)
  } else {
    u16.max_value()
  }
}

// This is the least of a row's sums in these columns, if there are any.
spec fn Run.has_tried(
  self,
  packed: [u16],
  start: Int,
  row: Int,
  from: Int,
  end: Int,
  least: Int,
) -> Bool {
  opaque

  (every column in from..end { least <= @short_sum(packed, start, row, column) })
    and (least == u16.max_value()
      or any column in from..end { least == @short_sum(packed, start, row, column) })
}

// What stays the same while a run's tiles are laid. `levels` are as they were at the start.
spec data Job {
  run: Run,
  levels: List<u32>,
  offsets: List<u32>,
  packed: List<u16>,
  start: Int,
  pairs: List<u32>,
  ceiling: u32,
}

spec fn Job.has_laid(self, levels: [u32], blocks: Int) -> Bool {
  is_laid(@levels, levels, @run.singles, @offsets, 0, @run.ceiling(), blocks)
}

// Block b's rows have tried their columns, up to this offset from its first row.
spec fn Job.have_tried(self, b: Int, offset: Int, least: [u16; lanes]) -> Bool {
  (row, from) = (block * b, even_column(@offsets, b))
  every k in 0..block {
    @run.has_tried(
      @packed,
      @start,
      row + k,
      from,
      row + offset,
      min(least[2 * k], least[2 * k + 1]),
    )
  }
}

proof fn nothing_tried(job: Job, b: Int, least: [u16; lanes]) {
  require every k in 0..lanes { least[k] == u16.max_value() }
  claim job.have_tried(b, even_column(job.offsets, b) - block * b, least)
}

proof fn pair_at(pairs: [u32], ball: Ball, beyond: Int, offset: Int) {
  require is_paired(pairs, ball, beyond), -block <= offset <= 2 * ball.radius + 2 * block
  claim half_of(from_last_rim(pairs, offset), 0) == short_drop(ball, beyond, offset)
  claim half_of(from_last_rim(pairs, offset), 1) == short_drop(ball, beyond, offset + 1)
}

// One row's two lanes, in a tile whose sums are right.
proof fn try_row(
  run: Run,
  packed: [u16],
  start: Int,
  row: Int,
  from: Int,
  column: Int,
  window: [u16],
  tile: [[u32; block]; tile_vectors],
  k: Int,
  before: Int,
  even: u16,
  odd: u16,
) {
  spec least = min(before, min(even, odd))

  require from <= column, run.has_tried(packed, start, row, from, column, before)
  require is_least_in_tile(window, tile, 2 * k, tile_vectors, even),
    is_least_in_tile(window, tile, 2 * k + 1, tile_vectors, odd)
  require every c in 0..tile_vectors {
    sum_in_tile(window, tile, c, 2 * k) == run.short_sum(packed, start, row, column + 2 * c)
  }

  require every c in 0..tile_vectors {
    sum_in_tile(window, tile, c, 2 * k + 1) == run.short_sum(packed, start, row, column + 2 * c + 1)
  }

  claim run.has_tried(packed, start, row, from, column + tile_width, least)

  prove every j in column..column + tile_width {
    min(even, odd) <= run.short_sum(packed, start, row, j)
  }
}

proof fn try_tile(
  job: Job,
  b: Int,
  offset: Int,
  window: [u16],
  tile: [[u32; block]; tile_vectors],
  before: [u16; lanes],
  sums: [u16; lanes],
) {
  spec run = job.run
  spec packed = job.packed
  spec start = job.start
  spec pairs = job.pairs
  spec row = block * b
  spec from = even_column(job.offsets, b)
  spec column = row + offset
  spec after = tiles.lesser(before, sums)

  require run.has_room(packed), is_paired(pairs, run.ball, run.beyond())
  require start <= from <= column,
    column + tile_width <= start + packed.size,
    0 <= offset <= 2 * run.ball.radius + block
  require window.size == tile_width,
    every i in 0..tile_width { window[i] == packed[column - start + i] }
  require every c in 0..tile_vectors {
    every k in 0..block { tile[c][k] == from_last_rim(pairs, offset + 2 * c - k) }
  }

  require job.have_tried(b, offset, before)
  require every k in 0..lanes { is_least_in_tile(window, tile, k, tile_vectors, sums[k]) }

  claim job.have_tried(b, offset + tile_width, after)

  prove every k in 0..block {
    run.has_tried(
      packed,
      start,
      row + k,
      from,
      column + tile_width,
      min(after[2 * k], after[2 * k + 1]),
    )
  } by {
    prove every c in 0..tile_vectors {
      sum_in_tile(window, tile, c, 2 * k) == run.short_sum(packed, start, row + k, column + 2 * c)
    } by {
      pair_at(pairs, run.ball, run.beyond(), offset + 2 * c - k)
    }

    prove every c in 0..tile_vectors {
      sum_in_tile(window, tile, c, 2 * k + 1)
        == run.short_sum(packed, start, row + k, column + 2 * c + 1)
    } by {
      pair_at(pairs, run.ball, run.beyond(), offset + 2 * c - k)
    }

    try_row(
      run,
      packed,
      start,
      row + k,
      from,
      column,
      window,
      tile,
      k,
      min(before[2 * k], before[2 * k + 1]),
      sums[2 * k],
      sums[2 * k + 1],
    )
  }
}

proof fn short_sum_is_sum(
  run: Run,
  levels: [u32],
  packed: [u16],
  start: Int,
  row: Int,
  column: Int,
) {
  spec short = run.short_sum(packed, start, row, column)

  require run.has_room(packed), run.is_packed(levels, packed, start)
  require start <= column < start + packed.size, row <= column <= row + 2 * run.ball.radius

  claim 0 <= short < run.beyond() and block + column < levels.size
  claim sum_at(levels, run.singles, row, column) == (short + run.base) * run.scale.unit()
}

proof fn finish_row(
  run: Run,
  levels: [u32],
  packed: [u16],
  start: Int,
  ceiling: u32,
  row: Int,
  from: Int,
  first: Int,
  last: Int,
  end: Int,
  least: u32,
) {
  spec top = run.ceiling() - ceiling.minus(least.shifted_up(run.scale.shift()))

  require run.has_room(packed), run.is_packed(levels, packed, start)
  require ceiling == run.ceiling() - run.base * run.scale.unit()
  require run.has_tried(packed, start, row, from, end, least),
    start <= from <= first,
    last < end <= start + packed.size

  claim is_eroded(levels, run.singles, run.ceiling(), row, first, last, top)

  unit = run.scale.unit()
  prove every column in max(first, row)..min(last, row + 2 * run.ball.radius) + 1 {
    sum = sum_at(levels, run.singles, row, column)
    if sum <= run.ceiling() { top <= sum and is_sum(levels, run.singles, row, top) }
  } by {
    short_sum_is_sum(run, levels, packed, start, row, column)
    mul_monotonic(least, run.short_sum(packed, start, row, column), unit)
    if sum_at(levels, run.singles, row, column) <= run.ceiling() {
      prove every other in from..end {
        if least == run.short_sum(packed, start, row, other) {
          is_sum(levels, run.singles, row, top)
        }
      } by {
        short_sum_is_sum(run, levels, packed, start, row, other)
      }
    }
  }
}

proof fn finish_block(
  job: Job,
  b: Int,
  offset: Int,
  least: [u16; lanes],
  before: [u32],
  after: [u32],
) {
  spec run = job.run
  spec levels = job.levels
  spec offsets = job.offsets
  spec packed = job.packed
  spec start = job.start
  spec ceiling = job.ceiling
  spec end = block * b + offset

  require run.has_room(packed), run.is_packed(levels, packed, start)
  require ceiling == run.ceiling() - run.base * run.scale.unit()
  require b >= 0,
    start <= even_column(offsets, b),
    last_column(offsets, 0, b) < end <= start + packed.size
  require job.have_tried(b, offset, least), job.has_laid(before, b)
  require after.size == before.size, block * (b + 1) <= after.size
  require every row in 0..block * b { after[row] == before[row] }
  require every k in 0..block {
    after[block * b + k]
      == ceiling.minus(u32(min(least[2 * k], least[2 * k + 1])).shifted_up(run.scale.shift()))
  }

  claim job.has_laid(after, b + 1)

  (first, last) = (first_column(offsets, b), last_column(offsets, 0, b))
  prove every row in block * b..block * (b + 1) {
    is_eroded(levels, run.singles, run.ceiling(), row, first, last, run.ceiling() - after[row])
  } by {
    k = row - block * b
    counts = u32(min(least[2 * k], least[2 * k + 1]))
    finish_row(
      run,
      levels,
      packed,
      start,
      ceiling,
      row,
      even_column(offsets, b),
      first,
      last,
      end,
      counts,
    )
  }
}
