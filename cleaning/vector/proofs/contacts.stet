// Why each search finds its row's least entry.

part of contacts

const widest_gap = 1 << 11

// `find` has room for this many contacts.
spec fn can_find<T: Lane + Number>(levels: [T], table: [T], band: Band, count: Int) -> Bool {
  is_searchable(levels, table, band)
    and count % blocks_per_group == 1
    and (count - 1) * block + columns_after <= band.columns
}

// The column after the last whole vector of a search.
spec fn end_of(last: Int, start: Int) -> Int { start + block * (max(last - start, 0) / block + 1) }

// A search works a lane at a time.

// Lane k has the least of its entries in this many vectors.
spec fn is_lane_least<T: Lane + Number>(
  levels: [T],
  table: [T],
  row: Int,
  start: Int,
  vectors: Int,
  least: T,
) -> Bool {
  (every v in 0..vectors {
    least.value() <= entry(levels, table, row, start + block * v)
  })
    and (vectors == 0 and least == T.highest() or any v in 0..vectors {
      least.value() == entry(levels, table, row, start + block * v)
    })
}

spec fn are_least<T: Lane + Number>(
  levels: [T],
  table: [T],
  row: Int,
  start: Int,
  vectors: Int,
  least: [T; block],
) -> Bool {
  opaque

  claim if vectors == 0 and every k in 0..block { least[k] == T.highest() } { result }

  every k in 0..block {
    is_lane_least(levels, table, row, start + k, vectors, least[k])
  }
}

proof fn next_vector<T: Lane + Number>(
  levels: [T],
  table: [T],
  band: Band,
  row: Int,
  start: Int,
  v: Int,
  before: [T; block],
  after: [T; block],
) {
  spec column = start + block * v

  require is_searchable(levels, table, band),
    v >= 0,
    are_least(levels, table, row, start, v, before)
  require 0 <= column <= band.columns - block, 0 <= overhang + column - row <= table.size - block
  require every k in 0..block {
    after[k] == min(before[k], levels[column + k].plus(table[overhang + column + k - row]))
  }

  claim are_least(levels, table, row, start, v + 1, after)
}

// The least of a vector's lanes, in the order that `least_of_each` compares them.
spec fn least_in<T: Lane + Number>(v: [T; block]) -> T {
  opaque

  front = min(min(min(v[0], v[1]), min(v[2], v[3])), min(min(v[4], v[5]), min(v[6], v[7])))
  back = min(min(min(v[8], v[9]), min(v[10], v[11])), min(min(v[12], v[13]), min(v[14], v[15])))
  min(front, back)
}

proof fn least_in_is_least<T: Lane + Number>(vector: [T; block]) {
  claim every k in 0..block { least_in(vector) <= vector[k] }

  claim any k in 0..block { least_in(vector) == vector[k] }
}

// This is the least of a row's entries in these columns.
spec fn is_least<T: Lane + Number>(
  levels: [T],
  table: [T],
  row: Int,
  start: Int,
  end: Int,
  sum: T,
) -> Bool {
  opaque

  (every column in start..end { sum.value() <= entry(levels, table, row, column) })
    and any column in start..end { sum.value() == entry(levels, table, row, column) }
}

proof fn least_of_lanes<T: Lane + Number>(
  levels: [T],
  table: [T],
  row: Int,
  start: Int,
  vectors: Int,
  least: [T; block],
) {
  spec end = start + block * vectors
  spec sum = least_in(least)

  require vectors > 0, are_least(levels, table, row, start, vectors, least)

  claim is_least(levels, table, row, start, end, sum)

  prove every column in start..end { sum.value() <= entry(levels, table, row, column) }
}

// The columns that are searched hold a contact.

// Each of the row's entries is matched or beaten by one in these columns.
spec fn holds_contact<T: Lane + Number>(
  levels: [T],
  table: [T],
  band: Band,
  row: Int,
  start: Int,
  end: Int,
) -> Bool {
  opaque

  every column in row..min(row + band.diameter + 1, band.columns) {
    is_matched(levels, table, row, start, end, column)
  }
}

spec fn is_matched<T: Lane + Number>(
  levels: [T],
  table: [T],
  row: Int,
  start: Int,
  end: Int,
  column: Int,
) -> Bool {
  any other in start..end {
    entry(levels, table, row, other) / tag_period <= entry(levels, table, row, column) / tag_period
  }
}

proof fn whole_row_has_contact<T: Lane + Number>(
  levels: [T],
  table: [T],
  band: Band,
  row: Int,
  end: Int,
) {
  require end >= min(row + band.diameter + 1, band.columns)
  claim holds_contact(levels, table, band, row, row, end)
}

pub proof fn entry_without_tag<T: Lane + Number>(
  levels: [T],
  table: [T],
  band: Band,
  row: Int,
  column: Int,
) {
  require is_searchable(levels, table, band), band.covers(row, column)
  claim entry(levels, table, row, column) / tag_period
    == levels[column].value() / tag_period + fine(table, column - row)
  claim entry(levels, table, row, column) >= 0
    and entry(levels, table, row, column) % tag_period == (column - row) % tag_period
}

pub proof fn contact_beats<T: Lane + Number>(
  levels: [T],
  table: [T],
  band: Band,
  row: Int,
  offset: Int,
  column: Int,
) {
  require is_searchable(levels, table, band),
    is_contact(levels, table, band, row, offset),
    band.covers(row, column)
  claim levels[row + offset].value() / tag_period + fine(table, offset)
    <= levels[column].value() / tag_period + fine(table, column - row)
}

proof fn bends_at<T: Lane + Number>(table: [T], band: Band, earlier: Int, later: Int, steps: Int) {
  require is_convex(table, band),
    2 <= steps <= earlier,
    earlier + band.margin < later <= band.diameter
  claim bend(table, earlier, later, steps) >= min(band.margin, 1)
}

// A row's contact still beats a column that it has left behind, in any other row that has both.
proof fn contact_stays_ahead<T: Lane + Number>(
  levels: [T],
  table: [T],
  band: Band,
  known: Int,
  offset: Int,
  row: Int,
  column: Int,
) {
  spec contact = known + offset

  require is_searchable(levels, table, band),
    is_contact(levels, table, band, known, offset),
    band.covers(row, column)
  require row >= known + 2 and column < contact - band.margin
    or row <= known - 2 and column > contact + band.margin

  claim entry(levels, table, row, contact) / tag_period + min(band.margin, 1)
    <= entry(levels, table, row, column) / tag_period

  contact_beats(levels, table, band, known, offset, column)
  entry_without_tag(levels, table, band, row, column)
  entry_without_tag(levels, table, band, row, contact)
  if row > known {
    bends_at(table, band, column - known, offset, row - known)
  } else {
    bends_at(table, band, contact - row, column - row, known - row)
  }
}

// Only a ball with no margin can have a contact that's more than the margin behind an earlier one.
pub proof fn contacts_are_near_order<T: Lane + Number>(
  levels: [T],
  table: [T],
  band: Band,
  earlier: Int,
  first: Int,
  later: Int,
  last: Int,
) {
  require is_searchable(levels, table, band), earlier + 2 <= later
  require is_contact(levels, table, band, earlier, first),
    is_contact(levels, table, band, later, last)
  claim band.margin == 0 or earlier + first <= later + last + band.margin

  if earlier + first > later + last + band.margin {
    contact_stays_ahead(levels, table, band, earlier, first, later, later + last)
  }
}

proof fn contact_is_between<T: Lane + Number>(
  levels: [T],
  table: [T],
  band: Band,
  earlier: Int,
  first: Int,
  later: Int,
  last: Int,
  row: Int,
  start: Int,
  end: Int,
) {
  spec low = earlier + first
  spec high = later + last

  require is_searchable(levels, table, band), earlier + 2 <= row <= later - 2
  require is_contact(levels, table, band, earlier, first),
    is_contact(levels, table, band, later, last)
  require start <= max(low - band.margin, row), end > low - band.margin
  require end > min(high + band.margin, min(row + band.diameter, band.columns - 1))

  claim holds_contact(levels, table, band, row, start, end)

  contacts_are_near_order(levels, table, band, earlier, first, later, last)
  prove every column in row..min(row + band.diameter + 1, band.columns) {
    is_matched(levels, table, row, start, end, column)
  } by {
    if column < low - band.margin {
      contact_stays_ahead(levels, table, band, earlier, first, row, column)
    } else if column > high + band.margin {
      contact_stays_ahead(levels, table, band, later, last, row, column)
    }
  }
}

// The least sum says where the contact is.

spec fn is_contact_with<T: Lane + Number>(
  levels: [T],
  table: [T],
  band: Band,
  row: Int,
  column: Int,
  sum: T,
) -> Bool {
  is_contact(levels, table, band, row, column - row)
    and entry(levels, table, row, column) == sum.value()
}

// One of these columns is a contact with this sum.
spec fn has_sum<T: Lane + Number>(
  levels: [T],
  table: [T],
  band: Band,
  row: Int,
  start: Int,
  end: Int,
  sum: T,
) -> Bool {
  opaque

  any column in start..end { is_contact_with(levels, table, band, row, column, sum) }
}

spec fn column_with<T: Lane + Number>(
  levels: [T],
  table: [T],
  band: Band,
  row: Int,
  start: Int,
  end: Int,
  sum: T,
) -> Int {
  opaque

  decreases end - start
  claim if has_sum(levels, table, band, row, start, end, sum) {
    start <= result < end and is_contact_with(levels, table, band, row, result, sum)
  }

  if start >= end or is_contact_with(levels, table, band, row, start, sum) { return start }
  column_with(levels, table, band, row, start + 1, end, sum)
}

proof fn least_is_contact<T: Lane + Number>(
  levels: [T],
  table: [T],
  band: Band,
  row: Int,
  start: Int,
  end: Int,
  sum: T,
) {
  require is_searchable(levels, table, band),
    0 <= row < band.columns,
    0 <= start,
    end <= band.columns
  require is_least(levels, table, row, start, end, sum),
    holds_contact(levels, table, band, row, start, end)
  claim has_sum(levels, table, band, row, start, end, sum)

  unfold is_least(levels, table, row, start, end, sum)
}

proof fn sum_is_in_wider<T: Lane + Number>(
  levels: [T],
  table: [T],
  band: Band,
  row: Int,
  start: Int,
  end: Int,
  sum: T,
) {
  require has_sum(levels, table, band, row, start, end, sum)
  claim has_sum(levels, table, band, row, start, band.columns, sum)
}

proof fn contact_has_its_tag<T: Lane + Number>(
  levels: [T],
  table: [T],
  band: Band,
  row: Int,
  offset: Int,
) {
  require is_searchable(levels, table, band), is_contact(levels, table, band, row, offset)
  claim entry(levels, table, row, row + offset) >= 0
    and entry(levels, table, row, row + offset) % tag_period == offset % tag_period
}

// No tag repeats in these columns.
proof fn tag_gives_offset<T: Lane + Number>(
  levels: [T],
  table: [T],
  band: Band,
  row: Size,
  start: Size,
  end: Int,
  sum: T,
) {
  require is_searchable(levels, table, band), has_sum(levels, table, band, row, start, end, sum)
  require end - start <= tag_period or start == row and band.diameter < tag_period
  claim is_contact(levels, table, band, row, first_with_tag(sum, u32.wrap(start - row)))
}

// The searches visit every block.

// The contacts are known at each multiple of `gap` that's before this block.
spec fn are_found<T: Lane + Number>(
  levels: [T],
  table: [T],
  band: Band,
  offsets: [u32],
  gap: Int,
  before: Int,
) -> Bool {
  gap > 0 and every b in 0..min(before, offsets.size) {
    if b % gap == 0 { is_contact(levels, table, band, block * b, offsets[b]) }
  }
}

spec fn are_edges_found<T: Lane + Number>(
  levels: [T],
  table: [T],
  band: Band,
  offsets: [u32],
  gap: Int,
) -> Bool {
  final = offsets.size - 1
  final >= 0
    and are_found(levels, table, band, offsets, gap, offsets.size)
    and is_contact(levels, table, band, block * final, offsets[final])
}

// Halving this gap comes down to a group.
spec fn is_gap(gap: Int) -> Bool {
  gap == 8
    or gap == 16
    or gap == 32
    or gap == 64
    or gap == 128
    or gap == 256
    or gap == 512
    or gap == 1024
}

// A step only changes an offset to a contact.
proof fn found_next<T: Lane + Number>(
  levels: [T],
  table: [T],
  band: Band,
  before: [u32],
  after: [u32],
  gap: Int,
  n: Int,
) {
  require n >= 0, are_found(levels, table, band, before, gap, n * gap), after.size == before.size
  require every b in 0..after.size {
    after[b] == before[b] or is_contact(levels, table, band, block * b, after[b])
  }

  require 0 <= n * gap,
    n * gap >= after.size or is_contact(levels, table, band, block * n * gap, after[n * gap])
  claim are_found(levels, table, band, after, gap, (n + 1) * gap)
}
