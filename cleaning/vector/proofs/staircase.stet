// Why two erosions of the staircase find the baseline.

part of staircase

proof fn bits_leave_room<T: Lane + Number>(limit: Int, ball: Ball, span: u32, scale: Scale) {
  require 0 <= limit < 63, T.out_of_reach().value() == 1 << limit
  require scale.ceiling == ceiling_for(ball, span), scale.bits == bits_below(limit, ball, span)
  claim scale.suits<T>(ball)

  width = scale.ceiling.bit_width()
  prove scale.ceiling < 1 << width
  shift_of_sum(width, scale.shift())
}

// In what follows, `levels[block..]` are a pass's columns, and sums are in whole counts.

spec fn Plan.counts_at(self, levels: [T], at: Int) -> Int {
  if 0 <= at < levels.size { @scale.counts(levels[at].value()) } else { 0 }
}

spec fn Plan.sum(self, levels: [T], row: Int, column: Int) -> Int {
  @counts_at(levels, block + column) + drop_along(@ball, column - row)
}

// The last column is low enough for the ball's rim to rest on, under the ceiling.
spec fn Plan.can_erode(self, levels: [T]) -> Bool {
  levels.size >= @work_size() - block
    and @scale.are_levels(levels)
    and @counts_at(levels, block + @band.columns - 1) <= @scale.ceiling - @ball.height
}

// The column of the ball's center, or the nearest one.
spec fn Plan.center(self, row: Int) -> Int { min(row + @ball.radius, @band.columns - 1) }

// The contacts can be found.

// An entry of the tagged matrix, in units of fraction.
proof fn level_in_units<T: Lane + Number>(plan: Plan<T>, levels: [T], columns: [T], column: Int) {
  spec level = columns[column].value()

  require plan.can_erode(levels), columns == levels[block..], 0 <= column < plan.band.columns

  claim level == plan.counts_at(levels, block + column) * (1 << plan.scale.bits) * tag_period
  claim 0 <= level < T.out_of_reach().value()
}

proof fn table_is_convex<T: Lane + Number>(plan: Plan<T>) {
  claim is_convex(plan.tagged, plan.band)

  prove every later in 0..plan.band.diameter + 1 {
    every earlier in 0..later - plan.band.margin {
      every steps in 2..earlier + 1 {
        bend(plan.tagged, earlier, later, steps) >= min(plan.band.margin, 1)
      }
    }
  } by {
    outline.table_bends(plan.tagged, plan.ball, plan.scale.bits, earlier, later, steps)
  }
}

proof fn levels_are_searchable<T: Lane + Number>(plan: Plan<T>, levels: [T], columns: [T]) {
  require plan.can_erode(levels), columns == levels[block..]
  claim is_searchable(columns, plan.tagged, plan.band)

  table_is_convex(plan)

  prove every row in 0..plan.band.columns {
    entry(columns, plan.tagged, row, min(row + plan.band.diameter / 2, plan.band.columns - 1))
      < T.out_of_reach().value()
  } by {
    center_is_within_reach(plan, levels, columns, row)
  }
}

proof fn center_is_within_reach<T: Lane + Number>(
  plan: Plan<T>,
  levels: [T],
  columns: [T],
  row: Int,
) {
  require plan.can_erode(levels), columns == levels[block..], 0 <= row < plan.band.columns
  claim entry(columns, plan.tagged, row, plan.center(row)) < T.out_of_reach().value()

  center = plan.center(row)
  level_in_units(plan, levels, columns, center)
  outline.fine_has_whole_counts(plan.tagged, plan.ball, plan.scale.bits, center - row)
  mul_monotonic(plan.sum(levels, row, center), plan.scale.ceiling, 1 << plan.scale.bits)
}

// The staircase has each row's least sum.

spec fn Plan.is_matched(self, levels: [T], row: Int, first: Int, last: Int, column: Int) -> Bool {
  opaque

  any other in max(first, row)..min(last, row + @band.diameter) + 1 {
    other < @band.columns and @sum(levels, row, other) <= @sum(levels, row, column)
  }
}

// Each of the row's sums is matched or beaten by one in these columns.
spec fn Plan.holds_least(self, levels: [T], row: Int, first: Int, last: Int) -> Bool {
  opaque

  every column in row..min(row + @band.diameter + 1, @band.columns) {
    @is_matched(levels, row, first, last, column)
  }
}

spec fn Plan.are_steps(self, levels: [T], steps: [u32]) -> Bool {
  overlap = @band.overlap()
  is_staircase(steps, overlap, @band.diameter, levels.size)
    and block * (steps.size - 1) < @band.columns
    and (@band.margin > 0 or @ball.height == 0 or is_in_order(steps))
    and every row in 0..block * (steps.size - 1) {
      @holds_least(
        levels,
        row,
        first_column(steps, row / block),
        last_column(steps, overlap, row / block),
      )
    }
}

spec fn Plan.can_search(self, levels: [T], columns: [T]) -> Bool {
  @can_erode(levels) and columns == levels[block..] and is_searchable(columns, @tagged, @band)
}

// In whole counts, a contact beats a column that it has left behind, in any row that has both.
proof fn contact_stays_ahead<T: Lane + Number>(
  plan: Plan<T>,
  levels: [T],
  columns: [T],
  known: Int,
  offset: Int,
  row: Int,
  column: Int,
) {
  spec contact = known + offset

  require plan.can_search(levels, columns),
    is_contact(columns, plan.tagged, plan.band, known, offset),
    plan.band.covers(row, column)
  require row >= known and column < contact - plan.band.margin
    or row <= known and column > contact + plan.band.margin

  claim plan.sum(levels, row, contact) <= plan.sum(levels, row, column)

  contacts.contact_beats(columns, plan.tagged, plan.band, known, offset, column)
  above = plan.counts_at(levels, block + column) - plan.counts_at(levels, block + contact)
  outline.winner_stays_ahead(
    plan.tagged,
    plan.ball,
    plan.scale.bits,
    offset,
    column - known,
    above,
    row - known,
  )
}

proof fn step_holds_least<T: Lane + Number>(
  plan: Plan<T>,
  levels: [T],
  columns: [T],
  known: Int,
  offset: Int,
  next: Int,
  row: Int,
) {
  spec first = known + plan.band.moved_back(offset)
  spec last = max(first, known + block + plan.band.moved_back(next) + plan.band.overlap())

  require plan.can_search(levels, columns), known <= row < known + block
  require is_contact(columns, plan.tagged, plan.band, known, offset),
    is_contact(columns, plan.tagged, plan.band, known + block, next)

  claim plan.holds_least(levels, row, first, last)

  (low, high, margin) = (known + offset, known + block + next, plan.band.margin)
  contacts.contacts_are_near_order(
    columns,
    plan.tagged,
    plan.band,
    known,
    offset,
    known + block,
    next,
  )
  prove every column in row..min(row + plan.band.diameter + 1, plan.band.columns) {
    plan.is_matched(levels, row, first, last, column)
  } by {
    if column < low - margin {
      contact_stays_ahead(plan, levels, columns, known, offset, row, column)
    } else if column > high + margin {
      contact_stays_ahead(plan, levels, columns, known + block, next, row, column)
      if high < low - margin {
        contact_stays_ahead(plan, levels, columns, known, offset, row, high)
      }
    }
  }
}

// A ball that isn't flat, and has no margin, never moves its contact back.
proof fn contacts_are_in_order<T: Lane + Number>(
  plan: Plan<T>,
  levels: [T],
  columns: [T],
  earlier: Int,
  first: Int,
  later: Int,
  last: Int,
) {
  require plan.can_search(levels, columns),
    plan.band.margin == 0,
    plan.ball.height > 0,
    earlier + 2 <= later
  require is_contact(columns, plan.tagged, plan.band, earlier, first),
    is_contact(columns, plan.tagged, plan.band, later, last)
  claim earlier + first <= later + last

  if earlier + first > later + last {
    contacts.contact_beats(columns, plan.tagged, plan.band, earlier, first, later + last)
    outline.table_bends(
      plan.tagged,
      plan.ball,
      plan.scale.bits,
      later + last - earlier,
      first,
      later - earlier,
    )
  }
}

proof fn contacts_give_steps<T: Lane + Number>(
  plan: Plan<T>,
  levels: [T],
  columns: [T],
  found: [u32],
  steps: [u32],
) {
  require plan.can_search(levels, columns), steps.size == found.size, found.size > 0
  require every b in 0..found.size {
    is_contact(columns, plan.tagged, plan.band, block * b, found[b])
  }

  require every b in 0..found.size { steps[b] == plan.band.moved_back(found[b]) }
  claim plan.are_steps(levels, steps)

  overlap = plan.band.overlap()
  if plan.band.margin == 0 and plan.ball.height > 0 {
    prove every later in 0..steps.size {
      every earlier in 0..later {
        block * earlier + steps[earlier] <= block * later + steps[later]
      }
    } by {
      contacts_are_in_order(
        plan,
        levels,
        columns,
        block * earlier,
        found[earlier],
        block * later,
        found[later],
      )
    }
  }

  prove every row in 0..block * (steps.size - 1) {
    plan.holds_least(
      levels,
      row,
      first_column(steps, row / block),
      last_column(steps, overlap, row / block),
    )
  } by {
    b = row / block
    step_holds_least(plan, levels, columns, block * b, found[b], found[b + 1], row)
  }
}

// So the tiles erode each row.

// This is the row's least sum. It may come from the padding beyond the last column.
spec fn Plan.is_least(self, levels: [T], row: Int, top: Int) -> Bool {
  opaque

  (every column in row..min(row + @band.diameter + 1, @band.columns) {
    top <= @sum(levels, row, column)
  })
    and any column in row..min(row + @band.diameter + 1, levels.size - block) {
      top == @sum(levels, row, column)
    }
}

proof fn sum_in_levels<T: Lane + Number>(
  plan: Plan<T>,
  levels: [T],
  table: [T],
  row: Int,
  column: Int,
) {
  require plan.can_erode(levels), is_whole(table, plan.ball, plan.scale.shift())
  require 0 <= row <= column <= row + plan.band.diameter, block + column < levels.size
  claim sum_at(levels, table, row, column) == plan.sum(levels, row, column) * plan.scale.unit()
  claim plan.sum(levels, row, column) >= 0
}

// The tiles' top is a sum, and no higher than any under the ceiling.
proof fn top_is_below<T: Lane + Number>(
  plan: Plan<T>,
  levels: [T],
  table: [T],
  row: Int,
  first: Int,
  last: Int,
  top: Int,
  column: Int,
) {
  spec unit = plan.scale.unit()

  require plan.can_erode(levels),
    is_whole(table, plan.ball, plan.scale.shift()),
    plan.band.covers(row, column)
  require plan.holds_least(levels, row, first, last),
    is_eroded(levels, table, plan.scale.ceiling * unit, row, first, last, top)
  require plan.sum(levels, row, column) <= plan.scale.ceiling

  claim top <= plan.sum(levels, row, column) * unit and is_sum(levels, table, row, top)

  prove plan.is_matched(levels, row, first, last, column)

  prove every other in max(first, row)..min(last, row + plan.band.diameter) + 1 {
    if other < plan.band.columns and plan.sum(levels, row, other) <= plan.sum(levels, row, column) {
      top <= plan.sum(levels, row, column) * unit and is_sum(levels, table, row, top)
    }
  } by {
    sum_in_levels(plan, levels, table, row, other)
  }
}

proof fn row_is_eroded<T: Lane + Number>(
  plan: Plan<T>,
  levels: [T],
  table: [T],
  row: Int,
  first: Int,
  last: Int,
  level: Int,
) {
  spec ceiling = plan.scale.ceiling * plan.scale.unit()

  require plan.can_erode(levels),
    is_whole(table, plan.ball, plan.scale.shift()),
    0 <= row < plan.band.columns
  require plan.holds_least(levels, row, first, last),
    is_eroded(levels, table, ceiling, row, first, last, ceiling - level)

  claim plan.scale.is_level(level)
    and plan.is_least(levels, row, plan.scale.ceiling - plan.scale.counts(level))

  (top, unit) = (ceiling - level, plan.scale.unit())
  top_is_below(plan, levels, table, row, first, last, top, plan.center(row))
  prove every contact in row..min(row + plan.band.diameter + 1, levels.size - block) {
    if top == sum_at(levels, table, row, contact) {
      plan.scale.is_level(level)
        and plan.is_least(levels, row, plan.scale.ceiling - plan.scale.counts(level))
    }
  } by {
    least = plan.sum(levels, row, contact)
    sum_in_levels(plan, levels, table, row, contact)
    counts_make_level(plan.scale, plan.scale.ceiling - least)
    prove every column in row..min(row + plan.band.diameter + 1, plan.band.columns) {
      least <= plan.sum(levels, row, column)
    } by {
      if plan.sum(levels, row, column) <= plan.scale.ceiling {
        top_is_below(plan, levels, table, row, first, last, top, column)
      }
    }
  }
}

// The two passes find the baseline.

// The ball's top at each center, as a reading, once the first pass has written them upside down.
spec fn Plan.top(self, levels: [T], center: Int) -> Int {
  @scale.lowest + @scale.ceiling - @counts_at(levels, block + center)
}

spec fn Plan.has_readings(self, levels: [T]) -> Bool {
  levels.size >= block + @band.columns and every column in 0..levels.size - block {
    @counts_at(levels, block + column)
      == padded_counts(@spectrum, @ball, @scale.lowest, column - @band.diameter)
  }
}

spec fn Plan.has_tops(self, levels: [T]) -> Bool {
  every i in 0..@centers() { is_top(@spectrum, @ball, i - @ball.radius, @top(levels, i)) }
}

spec fn Plan.is_baseline_at(self, at: Int, counts: Int) -> Bool {
  level = @scale.lowest + counts
  0 <= at < @spectrum.size and level <= @spectrum[at] and is_baseline(@spectrum, @ball, at, level)
}

spec fn Plan.is_after(self, passes: Int, work: [T]) -> Bool {
  work.size == @work_size()
    and @scale.are_levels(work)
    and if passes == 0 {
      @can_erode(work[block..]) and @has_readings(work[block..])
    } else if passes == 1 {
      @can_erode(work) and @has_tops(work)
    } else {
      every at in 0..@size { @is_baseline_at(at, @counts_at(work, at)) }
    }
}

proof fn padded_levels_are_ready<T: Lane + Number>(plan: Plan<T>, work: [T]) {
  spec start = lead + plan.band.diameter

  require work.size == plan.work_size(),
    is_padded(work, plan.spectrum, plan.ball, plan.scale, start)

  claim plan.is_after(0, work)

  prove every at in 0..work.size {
    plan.scale.is_level(work[at].value())
      and plan.scale.counts(work[at].value())
        == padded_counts(plan.spectrum, plan.ball, plan.scale.lowest, at - start)
  }
}

proof fn erosion_is_top<T: Lane + Number>(plan: Plan<T>, levels: [T], row: Int, least: Int) {
  spec top = plan.scale.lowest + least

  require plan.has_readings(levels), plan.is_least(levels, row, least), 0 <= row < plan.centers()

  claim is_top(plan.spectrum, plan.ball, row - plan.ball.radius, top)

  (diameter, center) = (plan.band.diameter, row - plan.ball.radius)
  prove every at in max(row - diameter, 0)..min(row + 1, plan.size) {
    top <= plan.spectrum[at] + drop_at(plan.ball, center, at)
  }

  prove every column in row..min(row + diameter + 1, levels.size - block) {
    if least == plan.sum(levels, row, column) {
      not fits(plan.spectrum, plan.ball, center, top + 1)
    }
  } by {
    prove plan.counts_at(levels, block + column)
      == padded_counts(plan.spectrum, plan.ball, plan.scale.lowest, column - diameter)
  }
}

proof fn erosion_is_baseline<T: Lane + Number>(plan: Plan<T>, levels: [T], at: Int, least: Int) {
  require plan.has_tops(levels), plan.is_least(levels, at, least), 0 <= at < plan.size
  claim plan.is_baseline_at(at, plan.scale.ceiling - least)

  (ball, level) = (plan.ball, plan.scale.lowest + plan.scale.ceiling - least)
  tops = range_list(0, plan.centers()).map(i => plan.top(levels, i))
  prove every c in at - ball.radius..at + ball.radius + 1 {
    cleaning_model.surface(tops, ball, c, at) <= level
  } by {
    prove least <= plan.sum(levels, at, c + ball.radius)
  }

  dilation_is_baseline(plan.spectrum, ball, tops, at, level)
}

proof fn finish_pass<T: Lane + Number>(
  plan: Plan<T>,
  pass: Int,
  before: [T],
  after: [T],
  table: [T],
  steps: [u32],
) {
  spec start = plan.start(pass)
  spec ceiling = plan.scale.ceiling * plan.scale.unit()

  require 0 <= pass < 2,
    plan.is_after(pass, before),
    after.size == before.size,
    steps.size == plan.blocks(pass) + 1
  require is_whole(table, plan.ball, plan.scale.shift()), plan.are_steps(before[start..], steps)
  require is_laid(
    before[start..],
    after[start..],
    table,
    steps,
    plan.band.overlap(),
    ceiling,
    steps.size - 1,
  )
  require is_same_from(before[start..], after[start..], block * (steps.size - 1)),
    every at in 0..start { after[at] == before[at] }

  claim plan.is_after(pass + 1, after)

  (levels, rows) = (before[start..], block * (steps.size - 1))
  prove every row in 0..rows {
    plan.scale.is_level(after[start + row].value())
      and plan.is_least(levels, row, plan.scale.ceiling - plan.counts_at(after, start + row))
  } by {
    (first, last) =
      (first_column(steps, row / block), last_column(steps, plan.band.overlap(), row / block))
    row_is_eroded(plan, levels, table, row, first, last, after[start..][row].value())
  }

  if pass == 0 {
    prove every i in 0..plan.centers() {
      is_top(plan.spectrum, plan.ball, i - plan.ball.radius, plan.top(after, i))
    } by {
      erosion_is_top(plan, levels, i, plan.scale.ceiling - plan.counts_at(after, start + i))
    }
  } else {
    prove every at in 0..plan.size { plan.is_baseline_at(at, plan.counts_at(after, at)) } by {
      erosion_is_baseline(plan, levels, at, plan.scale.ceiling - plan.counts_at(after, start + at))
    }
  }
}
