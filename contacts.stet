// Finds where the ball touches the levels, at every 16th center.
//
// Think of an erosion as a matrix. Row i is the ball with its first rim at level i, and its entry
// in column j is level j plus the ball's drop there. The row's least entry is the erosion, and that
// entry's column is the contact. An ellipse is convex, so the contact never moves back as the ball
// rolls on. So between two rows whose contacts are known, only the columns between them matter.
//
// That's true of the exact ellipse, and not of its rounded drops. But levels are whole counts, so a
// column that's least before rounding is still least after it.

import ./lane { Lane }
import ./outline { overhang, tag_period }

// A block is the rows from one contact to the next. It's also the number of lanes in a vector.
pub const block = 16

// Contacts are found a group of blocks at a time.
const blocks_per_group = 8
pub const group = blocks_per_group * block

// This many rows are searched at once.
const batch = blocks_per_group

// Up to this diameter, searching every row from rim to rim is quicker than narrowing the search.
const whole_row_diameter = 191

// The levels have to go on for this many columns after the last group of rows.
pub const columns_after = whole_row_diameter + 1

// The columns that a row has to consider. `margin` is from outline.stet, and `columns` is a whole
// number of blocks.
pub data Band { diameter: u32, margin: u32, columns: Size }

// Returns the first column that can matter to `row`, given the contact of it or an earlier row.
inline fn Band.first(self, row: Size, contact: Size) -> Size { max(contact - @margin, row) }

// Returns the last column that can matter to `row`, given the contact of it or a later row.
inline fn Band.last(self, row: Size, contact: Size) -> Size {
  min(contact + @margin, min(row + @diameter, @columns - 1))
}

// Returns how many more columns a contact's true place could be in, after `allow_for_margin`.
pub fn Band.overlap(self) -> u32 { min(2 * @margin, @diameter) }

// Moves each contact's offset back by the margin, keeping it and its overlap between the rims.
pub fn Band.allow_for_margin(self, edit offsets: [u32]) {
  if @margin == 0 { return }
  for edit offset in offsets {
    offset = min(offset.saturating_sub(@margin), @diameter - @overlap())
  }
}

// Returns how many contacts `find` needs room for.
pub fn count_for(rows: Size) -> Size { rows.ceil_div(group) * blocks_per_group + 1 }

// Sets `offsets[b]` to how far row 16 * b's contact is from its first rim. The table is from
// `outline.tagged_drops`.
pub fn find<T: Lane + Number>(levels: [T], table: [T], band: Band, edit offsets: [u32]) {
  require offsets.size % blocks_per_group == 1
  require (offsets.size - 1) * block + columns_after <= band.columns <= levels.size

  if band.diameter <= whole_row_diameter {
    search_whole_rows(levels, table, band, edit offsets)
  } else {
    search_group_edges(levels, table, band, edit offsets)
    search_inside_groups(levels, table, band, edit offsets)
  }
}

simd fn search_whole_rows<T: Lane + Number>(
  levels: [T],
  table: [T],
  band: Band,
  edit offsets: [u32],
) {
  groups = offsets.size / blocks_per_group
  for g in 0..groups {
    // The ball is narrower than the tags' period, so a tag is an offset.
    sums = least_of_rows(levels, table, band, group * g, block)
    edit found = offsets.chunk(g, blocks_per_group)
    for b in 0..blocks_per_group { found[b] = sums[b].counts() % tag_period }
  }

  row = group * groups
  offsets[blocks_per_group * groups] = search_row(levels, table, row, row, row + band.diameter)
}

// Finds the first contact of each group. Rows that are `gap` blocks apart are searched from rim to
// rim, and then the gaps are halved, if the ball is so wide that they're more than a group.
simd fn search_group_edges<T: Lane + Number>(
  levels: [T],
  table: [T],
  band: Band,
  edit offsets: [u32],
) {
  final = offsets.size - 1
  var gap: Size = blocks_per_group
  while 8 * gap * block < band.diameter { gap *= 2 }

  // A batch can't have a row whose far rim is past the last column.
  unclipped = max(band.columns - band.diameter, 0).ceil_div(block)
  batches = min(unclipped, offsets.size).ceil_div(gap) / batch
  var previous = u32(0)
  for start in 0..batches * batch * gap by batch * gap {
    sums = least_of_rows(levels, table, band, block * start, block * gap)
    for i in 0..batch {
      b = start + gap * i
      previous = offset_near(sums[i], levels, table, band, block * b, previous)
      offsets[b] = previous
    }
  }

  for step in batches * batch..=final.ceil_div(gap) {
    b = min(step * gap, final)
    row = block * b
    offsets[b] = search_row(levels, table, row, row, band.last(row, row + band.diameter))
  }

  while gap > blocks_per_group {
    half = gap / 2
    for b in half..final by gap {
      (row, before, after) = (block * b, b - half, min(b + half, final))
      first = band.first(row, block * before + offsets[before])
      last = band.last(row, block * after + offsets[after])
      offsets[b] = search_row(levels, table, row, first, last)
    }

    gap = half
  }
}

// Finds each group's other contacts, which all lie between its first and the next group's.
simd fn search_inside_groups<T: Lane + Number>(
  levels: [T],
  table: [T],
  band: Band,
  edit offsets: [u32],
) {
  for g in 0..offsets.size / blocks_per_group {
    edit found = offsets[blocks_per_group * g..=blocks_per_group * (g + 1)]
    (row, known) = (group * g, found[0])
    start = band.first(row, row + known).round_down(block)
    vectors = vectors_to(band.last(row + group, row + group + found[blocks_per_group]), start)
    window = levels[start..start + block * vectors]

    // The group's last row is the furthest back along the ball, so its drops come first.
    behind = group - block
    origin = overhang + start - row - behind
    drops = table[origin..origin + block * vectors + behind - block]
    var least = [[T.highest(); block]; blocks_per_group]
    for v in 0..vectors {
      for b in 1..blocks_per_group {
        for k in 0..block {
          sum = window[block * v + k].plus(drops[block * v + behind - block * b + k])
          least[b][k] = min(least[b][k], sum)
        }
      }
    }

    // A contact is the first column in the window that has its tag, unless the tags have repeated.
    sums = least_of_each(least)
    for b in 0..blocks_per_group {
      nearest = u32.wrap(start - row) -% u32(block * b)
      found[b] = nearest +% ((sums[b].counts() -% nearest) % tag_period)
    }

    found[0] = known
    if window.size > tag_period {
      for b in 1..blocks_per_group {
        found[b] = offset_of(sums[b], levels, table, row + block * b, start)
      }
    }
  }
}

// Searches a batch of rows from rim to rim, which share their loads of the table. Returns a vector
// that starts with the least entry of each.
inline fn least_of_rows<T: Lane + Number>(
  levels: [T],
  table: [T],
  band: Band,
  first_row: Size,
  spacing: Size,
) -> [T; block] {
  vectors = Int(band.diameter) / block + 1
  drops = table[overhang..overhang + block * vectors]
  window = levels[first_row..first_row + block * vectors + (batch - 1) * spacing]
  var least = [[T.highest(); block]; batch]
  for v in 0..vectors {
    for i in 0..batch {
      for k in 0..block {
        least[i][k] =
          min(least[i][k], window[block * v + spacing * i + k].plus(drops[block * v + k]))
      }
    }
  }

  least_of_each(least)
}

// Returns the offset of the row's entry that has this sum. It's usually near the offset of the
// group before, so looking there first saves a mispredicted branch.
inline fn offset_near<T: Lane + Number>(
  sum: T,
  levels: [T],
  table: [T],
  band: Band,
  row: Size,
  previous: u32,
) -> u32 {
  nearest = previous.saturating_sub(group)
  guess = nearest + (sum.counts() -% nearest) % tag_period
  if guess <= band.diameter and levels[row + guess].plus(table[overhang + guess]) == sum {
    return guess
  }

  offset_of(sum, levels, table, row, row)
}

// Returns the offset of a row's contact, which is in a column from `first` to `last`.
inline fn search_row<T: Lane + Number>(
  levels: [T],
  table: [T],
  row: Size,
  first: Size,
  last: Size,
) -> u32 {
  start = first.round_down(block)
  vectors = vectors_to(last, start)
  window = levels[start..start + block * vectors]
  drops = table[overhang + start - row..overhang + start - row + block * vectors]
  var least = [T.highest(); block]
  for v in 0..vectors {
    for k in 0..block {
      least[k] = min(least[k], window[block * v + k].plus(drops[block * v + k]))
    }
  }

  var sum = T.highest()
  for k in 0..block { sum = min(sum, least[k]) }
  offset_of(sum, levels, table, row, start)
}

// A flat ball can touch several columns at once, so its contacts may be found out of order. The
// earlier row's contact is then a contact of every row between, so one vector is still searched.
inline fn vectors_to(last: Size, start: Size) -> Size { max(last - start, 0) / block + 1 }

// Returns the offset of the entry that has this sum, in a row's columns from `start` on.
inline fn offset_of<T: Lane + Number>(
  sum: T,
  levels: [T],
  table: [T],
  row: Size,
  start: Size,
) -> u32 {
  var offset = start - row + (Int(sum.counts()) + row - start).floor_mod(tag_period)
  while levels[row + offset].plus(table[overhang + offset]) != sum { offset += tag_period }
  u32(offset)
}

// Returns a vector that starts with the least lane of each of these.
inline fn least_of_each<T: Lane + Number>(vectors: [[T; block]; blocks_per_group]) -> [T; block] {
  front =
    least_of_pairs(least_of_pairs(vectors[0], vectors[1]), least_of_pairs(vectors[2], vectors[3]))
  back =
    least_of_pairs(least_of_pairs(vectors[4], vectors[5]), least_of_pairs(vectors[6], vectors[7]))
  both = least_of_pairs(front, back)
  least_of_pairs(both, both)
}

// Lays two vectors end to end, and keeps the lesser of each pair of neighbors.
inline fn least_of_pairs<T: Lane + Number>(a: [T; block], b: [T; block]) -> [T; block] {
  var even = a, odd = a, least = a
  for k in 0..block {
    even[k] = if k < block / 2 { a[2 * k] } else { b[2 * k - block] }
  }

  for k in 0..block {
    odd[k] = if k < block / 2 { a[2 * k + 1] } else { b[2 * k + 1 - block] }
  }

  for k in 0..block { least[k] = min(even[k], odd[k]) }
  least
}
