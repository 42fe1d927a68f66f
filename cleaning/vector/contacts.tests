import random
import ../ball { Ball }
import ./outline

// Expects each contact to be its row's least entry, by looking at them all.
fn expect_contacts<T: Lane + Number>(ball: Ball, rows: Size, counts_at: fn(Size) -> Int) {
  expect_contacts_with<T>(outline.sharp_bits(ball), ball, rows, counts_at)
}

fn expect_contacts_with<T: Lane + Number>(
  bits: outline.FractionBits,
  ball: Ball,
  rows: Size,
  counts_at: fn(Size) -> Int,
) {
  columns = rows.round_up(group) + columns_after
  levels = List.filled_by(columns, at => T.from_int(counts_at(at) << (bits + outline.tag_bits)))
  table = outline.tagged_drops<T>(ball, bits)
  band = Band { diameter: 2 * u32(ball.radius), margin: u32(outline.margin(ball, bits)), columns }
  var offsets = List.filled(count_for(rows), u32(0))
  find(levels, table, band, edit offsets)

  for b, found in offsets {
    row = block * b
    entries = List.filled_by(min(Int(band.diameter) + 1, columns - row), offset => {
      levels[row + offset].plus(table[overhang + offset])
    })

    // Entries that only differ in their tags are equally good.
    least = entries.min() else panic("a row isn't empty")
    expect entries[found] < least.plus(T.from_int(tag_period - Int(least.counts()) % tag_period))
  }
}

test "a contact is the least entry of its row" (seed: Int, radius: u8, height: u8, rows: u8) {
  var rng = random.new(seed)
  slope = rng.below(4)
  ball = Ball(2 * u16(radius), 64 + u32(height))
  expect_contacts<u32>(ball, 2 * Int(rows), at => slope * at + rng.below(20))
}

// The contact jumps further than the tags' period, from one pit to the next.
test "contacts that are far apart are found" {
  ball = Ball(each(u16(95), 96, 300, 900), each(u32(0), 500))
  expect_contacts<u32>(ball, 1500, at => if at % 601 == 7 { 0 } else { 900 })
  expect_contacts<Int>(ball, 700, at => if at % 333 == 0 { 0 } else { 1 << 32 })
}

test "a flat ball on level ground touches everywhere" {
  expect_contacts<u32>(Ball(each(u16(20), 200, 700), height: 0), 1200, _ => 5)
}

test "contacts are found for a ball so wide that the gaps between its first rows are halved" {
  expect_contacts<u32>(
    Ball(each(u16(520), 1100), height: 3000),
    5200,
    at => at * at % 1009 + at / 4,
  )
}

// On a ramp of whole counts, a shallow ball ties between many columns when it has too few bits.
test "the true contact is within the overlap of one that was found with too few bits" {
  ball = Ball(each(u16(60), 140, 600), each(u32(20), 300))
  (run, rise) = each((1, 0), (7, 1), (7, -1), (40, 1), (40, -1))
  sharp_bits = outline.sharp_bits(ball)
  contacts_with = [sharp_bits, sharp_bits - 4].map(bits => {
    columns = 1536 + columns_after
    levels = List.filled_by(columns, at => (300 + rise * at / run) << (bits + outline.tag_bits))
    band = Band { diameter: 2 * u32(ball.radius), margin: u32(outline.margin(ball, bits)), columns }
    var offsets = List.filled(count_for(1536), u32(0))
    find(levels, outline.tagged_drops<Int>(ball, bits), band, edit offsets)
    band.allow_for_margin(edit offsets)
    (offsets, band.overlap())
  })

  (rough, overlap) = contacts_with[1]
  for b, offset in contacts_with[0].0 { expect rough[b] <= offset <= rough[b] + overlap }
}

// With no fraction, a shallow ball is a few wide steps, and its contacts move back and forth on
// them. So the search has to look beyond both of the contacts that it starts from.
test "a contact is the least entry of its row, even with too few bits" {
  ball = Ball(radius: 300, height: each(u32(2), 5))
  (run, rise) = each((70, 1), (70, -1), (200, 1), (200, -1))
  expect_contacts_with<u32>(0, ball, 640, at => 20 + rise * at / run)
}

// The last row of a batch looks for its contact near the row before's, which is at the far rim. The
// first column there with the right tag is past the rim, and past the end of the levels.
test "a guess at a contact that is beyond the last column is passed over" {
  expect_contacts<u32>(Ball(radius: 520, height: 3000), 2688, at => match at {
    2576 => 4000
    2676 => 0
    else => 8000
  })
}
