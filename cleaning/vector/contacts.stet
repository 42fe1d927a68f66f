// Finds where the ball touches the levels, at every 16th center.
//
// Think of an erosion as a matrix. Row i is the ball with its first rim at level i, and its entry
// in column j is level j plus the ball's drop there. The row's least entry is the erosion, and that
// entry's column is the contact. An ellipse is convex, so the contact never moves back as the ball
// rolls on. So between two rows whose contacts are known, only the columns between them matter.
//
// That's true of the exact ellipse, and not of its rounded drops. But levels are whole counts, so a
// column that's least before rounding is still least after it.

import ./lane { Lane }
import ./outline { bend, fine, has_tags, overhang, tag_period }

part proofs/contacts

// A block is the rows from one contact to the next. It's also the number of lanes in a vector.
pub const block = 16

// Contacts are found a group of blocks at a time.
const blocks_per_group = 8
pub const group = blocks_per_group * block

// This many rows are searched at once.
const batch = blocks_per_group

// Up to this diameter, searching every row from rim to rim is quicker than narrowing the search.
const whole_row_diameter = 191

// The levels have to go on for this many columns after the last group of rows.
pub const columns_after = whole_row_diameter + 1

// The columns that a row has to consider. `margin` is from outline.stet, and `columns` is a whole
// number of blocks.
pub data Band { diameter: u32, margin: u32, columns: Size }

pub spec fn Band.covers(self, row: Int, column: Int) -> Bool {
  0 <= row <= column <= row + @diameter and column < @columns
}

// The matrix's entry, with its tag. It's out of reach beyond the ball's rims.
pub spec fn entry<T: Lane + Number>(levels: [T], table: [T], row: Int, column: Int) -> Int {
  at = overhang + column - row
  if 0 <= column < levels.size and 0 <= at < table.size {
    levels[column].value() + table[at].value()
  } else {
    T.highest().value()
  }
}

// The row has no lower entry than the one at this offset from its first rim, apart from the tags.
pub spec fn is_contact<T: Lane + Number>(
  levels: [T],
  table: [T],
  band: Band,
  row: Int,
  offset: Int,
) -> Bool {
  opaque

  claim if result { band.covers(row, row + offset) }

  least = entry(levels, table, row, row + offset)
  band.covers(row, row + offset)
    and least < T.out_of_reach().value()
    and every column in row..min(row + band.diameter + 1, band.columns) {
      least / tag_period <= entry(levels, table, row, column) / tag_period
    }
}

// As the ball rolls on, it favors the later of any two columns that are more than the margin apart.
pub spec fn is_convex<T: Lane + Number>(table: [T], band: Band) -> Bool {
  opaque

  every later in 0..band.diameter + 1 {
    every earlier in 0..later - band.margin {
      every steps in 2..earlier + 1 { bend(table, earlier, later, steps) >= min(band.margin, 1) }
    }
  }
}

// The levels have no tags, no sum overflows, and each row has an entry that's within reach.
pub spec fn has_contacts<T: Lane + Number>(levels: [T], table: [T], band: Band) -> Bool {
  opaque

  has_tags(table, band.diameter)
    and band.columns <= levels.size
    and (every column in 0..band.columns {
      0 <= levels[column].value() < T.out_of_reach().value()
        and levels[column].value() % tag_period == 0
    })
    and every row in 0..band.columns {
      entry(levels, table, row, min(row + band.diameter / 2, band.columns - 1))
        < T.out_of_reach().value()
    }
}

pub spec fn is_searchable<T: Lane + Number>(levels: [T], table: [T], band: Band) -> Bool {
  band.diameter < 1 << 17
    and band.columns % block == 0
    and band.columns <= levels.size
    and table.size == 2 * overhang + band.diameter + 1
    and is_convex(table, band)
    and has_contacts(levels, table, band)
}

// Returns the first column that can matter to `row`, given the contact of it or an earlier row.
inline fn Band.first(self, row: Size, contact: Size) -> Size { max(contact - @margin, row) }

// Returns the last column that can matter to `row`, given the contact of it or a later row.
inline fn Band.last(self, row: Size, contact: Size) -> Size {
  min(contact + @margin, min(row + @diameter, @columns - 1))
}

// Returns how many more columns a contact's true place could be in, after `allow_for_margin`.
pub fn Band.overlap(self) -> u32 { u32(min(2 * Int(@margin), Int(@diameter))) }

// A contact's offset, moved back by the margin, but with it and its overlap between the rims.
pub spec fn Band.moved_back(self, offset: Int) -> Int {
  min(max(offset - @margin, 0), @diameter - min(2 * @margin, @diameter))
}

pub fn Band.allow_for_margin(self, edit offsets: [u32]) {
  proved require every b in 0..offsets.size { offsets[b] <= @diameter }
  claim never panics
  claim every b in 0..offsets.size { offsets[b] == @moved_back((old offsets)[b]) }

  if @margin == 0 { return }
  for edit offset in offsets {
    offset = min(offset.saturating_sub(@margin), @diameter - @overlap())
  }
}

// Returns how many contacts `find` needs room for.
pub fn count_for(rows: Size) -> Size { rows.ceil_div(group) * blocks_per_group + 1 }

// Sets `offsets[b]` to how far row 16 * b's contact is from its first rim. The table is from
// `outline.tagged_drops`.
pub fn find<T: Lane + Number>(levels: [T], table: [T], band: Band, edit offsets: [u32]) {
  require offsets.size % blocks_per_group == 1
  require (offsets.size - 1) * block + columns_after <= band.columns <= levels.size
  proved require is_searchable(levels, table, band)
  claim never panics
  claim terminates
  claim every b in 0..offsets.size { is_contact(levels, table, band, block * b, offsets[b]) }

  if band.diameter <= whole_row_diameter {
    search_whole_rows(levels, table, band, edit offsets)
  } else {
    search_group_edges(levels, table, band, edit offsets)
    search_inside_groups(levels, table, band, edit offsets)
  }
}

simd fn search_whole_rows<T: Lane + Number>(
  levels: [T],
  table: [T],
  band: Band,
  edit offsets: [u32],
) {
  proved require can_find(levels, table, band, offsets.size), band.diameter <= whole_row_diameter
  claim never panics
  claim terminates
  claim are_found(levels, table, band, offsets, 1, offsets.size)

  groups = offsets.size / blocks_per_group
  for g in 0..groups {
    // The ball is narrower than the tags' period, so a tag is an offset.
    sums = least_of_rows(levels, table, band, group * g, block)
    edit found = offsets.chunk(g, blocks_per_group)
    for b in 0..blocks_per_group { found[b] = sums[b].counts() % tag_period }
    prove every b in 0..blocks_per_group {
      is_contact(levels, table, band, group * g + block * b, found[b])
    } by {
      tag_gives_offset(
        levels,
        table,
        band,
        group * g + block * b,
        group * g + block * b,
        band.columns,
        sums[b],
      )
    }
  }

  row = group * groups
  offsets[blocks_per_group * groups] =
    search_row(levels, table, band, row, row, row + band.diameter)
}

// Finds the first contact of each group. Rows that are `gap` blocks apart are searched from rim to
// rim, and then the gaps are halved, if the ball is so wide that they're more than a group.
simd fn search_group_edges<T: Lane + Number>(
  levels: [T],
  table: [T],
  band: Band,
  edit offsets: [u32],
) {
  proved require can_find(levels, table, band, offsets.size)
  claim never panics
  claim terminates
  claim are_found(levels, table, band, offsets, blocks_per_group, offsets.size)

  var gap: Size = blocks_per_group
  while 8 * gap * block < band.diameter {
    decreases band.diameter - gap

    gap *= 2
  }

  search_from_rim_to_rim(levels, table, band, gap, edit offsets)
  while gap > blocks_per_group {
    invariant is_gap(gap) and are_edges_found(levels, table, band, offsets, gap)
    decreases gap

    search_half_way(levels, table, band, gap, edit offsets)
    gap /= 2
  }
}

// Finds the contacts that are `gap` blocks apart, and the last.
inline fn search_from_rim_to_rim<T: Lane + Number>(
  levels: [T],
  table: [T],
  band: Band,
  gap: Size,
  edit offsets: [u32],
) {
  proved require can_find(levels, table, band, offsets.size), 0 < gap <= widest_gap
  claim never panics
  claim terminates
  claim are_edges_found(levels, table, band, offsets, gap)

  // A batch can't have a row whose far rim is past the last column.
  final = offsets.size - 1
  unclipped = max(band.columns - band.diameter, 0).ceil_div(block)
  steps = min(unclipped, offsets.size).ceil_div(gap)
  batches = steps / batch
  var previous = u32(0)
  for n in 0..batches {
    start = n * batch * gap
    sums = least_of_rows(levels, table, band, block * start, block * gap)
    for i in 0..batch {
      invariant are_found(levels, table, band, offsets, gap, start + gap * i)
        and previous <= band.diameter

      b = start + gap * i
      previous = offset_near(sums[i], levels, table, band, block * b, previous)
      offsets[b] = previous
    }
  }

  last_step = final.ceil_div(gap)
  for step in batches * batch..last_step + 1 {
    // The contacts of the earlier steps are found.
    invariant are_found(levels, table, band, offsets, gap, step * gap)
    invariant step <= last_step or is_contact(levels, table, band, block * final, offsets[final])

    b = min(step * gap, final)
    row = block * b
    last = band.last(row, row + band.diameter)

    // A search from rim to rim can't miss the contact.
    proof whole_row_has_contact(levels, table, band, row, end_of(last, row))
    offsets[b] = search_row(levels, table, band, row, row, last)
  }
}

// Finds the contacts that are half way between those.
inline fn search_half_way<T: Lane + Number>(
  levels: [T],
  table: [T],
  band: Band,
  gap: Size,
  edit offsets: [u32],
) {
  proved require can_find(levels, table, band, offsets.size), 0 < gap <= widest_gap, gap % 2 == 0
  proved require are_edges_found(levels, table, band, offsets, gap)
  claim never panics
  claim terminates
  claim are_edges_found(levels, table, band, offsets, gap / 2)

  (final, half) = (offsets.size - 1, gap / 2)
  var before: Size = 0
  spec var passes = 0
  while before + half < final {
    invariant passes >= 0
      and before == passes * gap
      and are_edges_found(levels, table, band, offsets, gap)
    decreases final - before

    (b, after) = (before + half, min(before + gap, final))
    row = block * b
    first = band.first(row, block * before + offsets[before])
    last = band.last(row, block * after + offsets[after])
    proof contact_is_between(
      levels,
      table,
      band,
      block * before,
      offsets[before],
      block * after,
      offsets[after],
      row,
      first.round_down(block),
      end_of(last, first.round_down(block)),
    )
    spec earlier = offsets
    offsets[b] = search_row(levels, table, band, row, first, last)
    proof found_next(levels, table, band, earlier, earlier, half, 2 * passes)
    before += gap
    spec passes += 1
  }
}

// Finds each group's other contacts, which all lie between its first and the next group's.
simd fn search_inside_groups<T: Lane + Number>(
  levels: [T],
  table: [T],
  band: Band,
  edit offsets: [u32],
) {
  proved require can_find(levels, table, band, offsets.size)
  proved require are_found(levels, table, band, offsets, blocks_per_group, offsets.size)
  claim never panics
  claim terminates
  claim are_found(levels, table, band, offsets, 1, offsets.size)

  for g in 0..offsets.size / blocks_per_group {
    invariant are_found(levels, table, band, offsets, blocks_per_group, offsets.size)

    edit found = offsets[blocks_per_group * g..=blocks_per_group * (g + 1)]
    search_group(levels, table, band, group * g, edit found)
  }
}

inline fn search_group<T: Lane + Number>(
  levels: [T],
  table: [T],
  band: Band,
  row: Size,
  edit found: [u32],
) {
  proved require is_searchable(levels, table, band),
    row % block == 0,
    found.size == blocks_per_group + 1
  proved require is_contact(levels, table, band, row, found[0])
  proved require is_contact(levels, table, band, row + group, found[blocks_per_group])
  claim never panics
  claim terminates
  claim every b in 0..found.size { is_contact(levels, table, band, row + block * b, found[b]) }

  known = found[0]
  spec next = found[blocks_per_group]
  start = band.first(row, row + known).round_down(block)
  vectors = vectors_to(band.last(row + group, row + group + found[blocks_per_group]), start)
  spec end = start + block * vectors
  sums = least_of_group(levels, table, band, row, start, vectors)
  prove every b in 1..blocks_per_group {
    has_sum(levels, table, band, row + block * b, start, end, sums[b])
  } by {
    contact_is_between(
      levels,
      table,
      band,
      row,
      known,
      row + group,
      next,
      row + block * b,
      start,
      end,
    )
    least_is_contact(levels, table, band, row + block * b, start, end, sums[b])
  }

  // A contact is the first column in the window that has its tag, unless the tags have repeated.
  for b in 0..blocks_per_group {
    invariant found[blocks_per_group] == next

    found[b] = first_with_tag(sums[b], u32.wrap(start - row) -% u32(block * b))
  }

  found[0] = known
  if block * vectors > tag_period {
    for b in 1..blocks_per_group {
      invariant every i in 0..b { is_contact(levels, table, band, row + block * i, found[i]) }

      found[b] = offset_of(sums[b], levels, table, band, row + block * b, start)
    }
  } else {
    prove every b in 1..blocks_per_group {
      is_contact(levels, table, band, row + block * b, found[b])
    } by {
      tag_gives_offset(levels, table, band, row + block * b, start, end, sums[b])
    }
  }
}

// Returns the first offset from `nearest` on that has the sum's tag. `nearest` wraps if it's
// negative.
inline fn first_with_tag<T: Lane + Number>(sum: T, nearest: u32) -> u32 {
  nearest +% ((sum.counts() -% nearest) % tag_period)
}

// Searches a group's rows, apart from its first, in the same columns. Returns a vector that starts
// with the least entry of each.
inline fn least_of_group<T: Lane + Number>(
  levels: [T],
  table: [T],
  band: Band,
  row: Size,
  start: Size,
  vectors: Size,
) -> [T; block] {
  spec end = start + block * vectors
  proved require is_searchable(levels, table, band), vectors > 0
  proved require row <= start, end <= min(band.columns, row + band.diameter + group + block)
  claim never panics
  claim every b in 1..blocks_per_group {
    is_least(levels, table, row + block * b, start, end, result[b])
  }

  window = levels[start..start + block * vectors]

  // The group's last row is the furthest back along the ball, so its drops come first.
  behind = group - block
  origin = overhang + start - row - behind
  drops = table[origin..origin + block * vectors + behind - block]
  var least = [[T.highest(); block]; blocks_per_group]
  for v in 0..vectors {
    invariant every b in 1..blocks_per_group {
      are_least(levels, table, row + block * b, start, v, least[b])
    }

    spec before = least
    for b in 1..blocks_per_group {
      least[b] = with_sums(least[b], window, block * v, drops, block * v + behind - block * b)
      proof next_vector(levels, table, band, row + block * b, start, v, before[b], least[b])
    }
  }

  sums = least_of_each(least)
  prove every b in 1..blocks_per_group {
    is_least(levels, table, row + block * b, start, end, sums[b])
  } by {
    least_of_lanes(levels, table, row + block * b, start, vectors, least[b])
  }

  sums
}

// Lowers each lane to the sum of a level and a drop, if that's less.
inline fn with_sums<T: Lane + Number>(
  least: [T; block],
  levels: [T],
  column: Size,
  drops: [T],
  at: Size,
) -> [T; block] {
  proved require column + block <= levels.size, at + block <= drops.size
  claim never panics
  claim every k in 0..block {
    result[k] == min(least[k], levels[column + k].plus(drops[at + k]))
  }

  var lowered = least
  for k in 0..block {
    lowered[k] = min(least[k], levels[column + k].plus(drops[at + k]))
  }

  lowered
}

// Searches a batch of rows from rim to rim, which share their loads of the table. Returns a vector
// that starts with the least entry of each.
inline fn least_of_rows<T: Lane + Number>(
  levels: [T],
  table: [T],
  band: Band,
  first_row: Size,
  spacing: Size,
) -> [T; block] {
  proved require is_searchable(levels, table, band), first_row % block == 0, spacing % block == 0
  proved require first_row + (batch - 1) * spacing + band.diameter < band.columns
  claim never panics
  claim every i in 0..batch {
    row = first_row + spacing * i
    has_sum(levels, table, band, row, row, band.columns, result[i])
  }

  vectors = Int(band.diameter) / block + 1
  drops = table[overhang..overhang + block * vectors]
  window = levels[first_row..first_row + block * vectors + (batch - 1) * spacing]
  var least = [[T.highest(); block]; batch]
  for v in 0..vectors {
    invariant every i in 0..batch {
      are_least(levels, table, first_row + spacing * i, first_row + spacing * i, v, least[i])
    }

    spec before = least
    for i in 0..batch {
      invariant every j in 0..i {
        are_least(levels, table, first_row + spacing * j, first_row + spacing * j, v + 1, least[j])
      }

      least[i] = with_sums(least[i], window, block * v + spacing * i, drops, block * v)
      spec row = first_row + spacing * i
      proof next_vector(levels, table, band, row, row, v, before[i], least[i])
    }
  }

  sums = least_of_each(least)
  prove every i in 0..batch {
    row = first_row + spacing * i
    has_sum(levels, table, band, row, row, band.columns, sums[i])
  } by {
    row = first_row + spacing * i
    least_of_lanes(levels, table, row, row, vectors, least[i])
    least_is_contact(levels, table, band, row, row, row + block * vectors, sums[i])
    sum_is_in_wider(levels, table, band, row, row, row + block * vectors, sums[i])
  }

  sums
}

// Returns the offset of the row's entry that has this sum. It's usually near the offset of the
// group before, so looking there first saves a mispredicted branch.
inline fn offset_near<T: Lane + Number>(
  sum: T,
  levels: [T],
  table: [T],
  band: Band,
  row: Size,
  previous: u32,
) -> u32 {
  proved require is_searchable(levels, table, band), row + band.diameter < band.columns
  proved require has_sum(levels, table, band, row, row, band.columns, sum),
    previous <= band.diameter
  claim never panics
  claim terminates
  claim is_contact(levels, table, band, row, result)

  guess = first_with_tag(sum, previous.saturating_sub(group))
  if guess <= band.diameter and levels[row + guess].plus(table[overhang + guess]) == sum {
    return guess
  }

  offset_of(sum, levels, table, band, row, row)
}

// Returns the offset of a row's contact, which is in a column from `first` to `last`.
inline fn search_row<T: Lane + Number>(
  levels: [T],
  table: [T],
  band: Band,
  row: Size,
  first: Size,
  last: Size,
) -> u32 {
  spec from = first.round_down(block)
  proved require is_searchable(levels, table, band), row % block == 0
  proved require band.covers(row, first), last <= row + band.diameter, last < band.columns
  proved require holds_contact(levels, table, band, row, from, end_of(last, from))
  claim never panics
  claim terminates
  claim is_contact(levels, table, band, row, result)

  start = first.round_down(block)
  vectors = vectors_to(last, start)
  window = levels[start..start + block * vectors]
  drops = table[overhang + start - row..overhang + start - row + block * vectors]
  var least = [T.highest(); block]
  for v in 0..vectors {
    invariant are_least(levels, table, row, start, v, least)

    spec before = least
    least = with_sums(least, window, block * v, drops, block * v)
    proof next_vector(levels, table, band, row, start, v, before, least)
  }

  sum = least_lane(least)
  proof {
    least_of_lanes(levels, table, row, start, vectors, least)
    least_is_contact(levels, table, band, row, start, start + block * vectors, sum)
  }

  offset_of(sum, levels, table, band, row, start)
}

inline fn least_lane<T: Lane + Number>(vector: [T; block]) -> T {
  claim result == least_in(vector)

  var least = T.highest()
  for k in 0..block { least = min(least, vector[k]) }
  proof least_in_is_least(vector)
  least
}

// A flat ball can touch several columns at once, so its contacts may be found out of order. The
// earlier row's contact is then a contact of every row between, so one vector is still searched.
inline fn vectors_to(last: Size, start: Size) -> Size { max(last - start, 0) / block + 1 }

// Returns the offset of the entry that has this sum, in a row's columns from `start` on.
inline fn offset_of<T: Lane + Number>(
  sum: T,
  levels: [T],
  table: [T],
  band: Band,
  row: Size,
  start: Size,
) -> u32 {
  proved require is_searchable(levels, table, band), row - overhang <= start
  proved require has_sum(levels, table, band, row, start, band.columns, sum)
  claim never panics
  claim terminates
  claim is_contact(levels, table, band, row, result)

  spec contact = column_with(levels, table, band, row, start, band.columns, sum) - row
  proof contact_has_its_tag(levels, table, band, row, contact)
  var offset = start - row + (Int(sum.counts()) + row - start).floor_mod(tag_period)
  while levels[row + offset].plus(table[overhang + offset]) != sum {
    invariant start - row <= offset <= contact and (contact - offset) % tag_period == 0
    decreases contact - offset

    offset += tag_period
  }

  u32(offset)
}

// Returns a vector that starts with the least lane of each of these.
inline fn least_of_each<T: Lane + Number>(vectors: [[T; block]; blocks_per_group]) -> [T; block] {
  claim every i in 0..blocks_per_group { result[i] == least_in(vectors[i]) }

  front =
    least_of_pairs(least_of_pairs(vectors[0], vectors[1]), least_of_pairs(vectors[2], vectors[3]))
  back =
    least_of_pairs(least_of_pairs(vectors[4], vectors[5]), least_of_pairs(vectors[6], vectors[7]))
  both = least_of_pairs(front, back)
  least = least_of_pairs(both, both)

  least
}

// Lays two vectors end to end, and keeps the lesser of each pair of neighbors.
inline fn least_of_pairs<T: Lane + Number>(a: [T; block], b: [T; block]) -> [T; block] {
  claim every k in 0..block / 2 { result[k] == min(a[2 * k], a[2 * k + 1]) }
  claim every k in block / 2..block { result[k] == min(b[2 * k - block], b[2 * k + 1 - block]) }

  var even = a, odd = a, least = a
  for k in 0..block {
    even[k] = if k < block / 2 { a[2 * k] } else { b[2 * k - block] }
  }

  for k in 0..block {
    odd[k] = if k < block / 2 { a[2 * k + 1] } else { b[2 * k + 1 - block] }
  }

  for k in 0..block { least[k] = min(even[k], odd[k]) }
  least
}
