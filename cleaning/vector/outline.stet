// The ball from rim to rim, as tables that vector code can read at any offset.
//
// Whole counts turn a shallow ball into a flight of steps, which can't say where the true ellipse
// touches a spectrum. So a lane holds a fixed-point number. From the top, it has whole counts, then
// some bits of fraction, and then a tag that says which part of the ball a sum came from.

import ../ball { Ball, square }
import ./ellipse { enough, exact_rise, specks }
import ./lane { Lane, Shift }

part proofs/outline

pub const tag_bits = 8
pub const tag_period = 1 << tag_bits

// A table has this many items beyond each rim, which are out of the ball's reach.
pub const overhang = 128

// A ball that's 1 count tall and has the largest radius needs the most.
pub type FractionBits = Int where 0 <= it <= 33

// The ball's drop at an offset from its first rim.
pub spec fn drop_along(ball: Ball, offset: Int) -> Int {
  claim 0 <= result <= ball.height

  if 0 <= offset <= 2 * ball.radius { ball.drops[(offset - ball.radius).abs()] } else { 0 }
}

// Every count up to this one can be shifted up, and have any fraction and tag, and be within reach.
pub spec fn has_room<T: Lane + Number>(counts: Int, shift: Shift) -> Bool {
  (counts + 1) * (1 << shift) <= T.out_of_reach().value()
}

// The slope of an ellipse grows by at least height / radius^2 at each wavelength, and rounding can
// get the difference between two drops wrong by 1. So the growth outweighs the rounding once the
// ball is this many units tall. The extra thousandth is for the error of the floats.
fn sharp_height(ball: Ball) -> Int {
  square = Int(ball.radius) * ball.radius
  square + square.ceil_div(1000)
}

// Returns the fewest bits of fraction that leave no margin.
pub fn sharp_bits(ball: Ball) -> FractionBits {
  claim never panics

  if ball.height == 0 or ball.radius == 0 { return 0 }
  (sharp_height(ball).ceil_div(ball.height) - 1).bit_width()
}

// Returns how many wavelengths to allow on each side of a contact that was found with this few bits
// of fraction. A flat ball has nothing to round.
pub fn margin(ball: Ball, bits: FractionBits) -> Size {
  claim never panics
  claim bits < 20 or result <= 1 << 13
  claim bits < sharp_bits(ball) or result == 0

  if ball.height == 0 or ball.radius == 0 { return 0 }
  (sharp_height(ball).ceil_div(ball.height) - 1) >> bits
}

// A drop in units of fraction, without its tag.
pub spec fn fine<T: Lane + Number>(table: [T], offset: Int) -> Int {
  if 0 <= overhang + offset < table.size {
    table[overhang + offset].value() / tag_period
  } else {
    0
  }
}

// The table has a tagged drop at each offset from rim to rim, and is out of reach beyond them.
pub spec fn has_tags<T: Lane + Number>(table: [T], diameter: Int) -> Bool {
  table.size == 2 * overhang + diameter + 1 and every at in 0..table.size {
    if overhang <= at <= overhang + diameter {
      0 <= table[at].value() < T.out_of_reach().value()
        and table[at].value() % tag_period == (at - overhang) % tag_period
    } else {
      table[at] == T.out_of_reach()
    }
  }
}

pub spec fn is_tagged<T: Lane + Number>(table: [T], ball: Ball, bits: FractionBits) -> Bool {
  has_tags(table, 2 * ball.radius) and every offset in 0..2 * ball.radius + 1 {
    is_fine(ball, bits, Int(offset - ball.radius).abs(), fine(table, offset))
  }
}

// Makes the table that finds contacts. It has the ellipse's drops plus half a count, rounded down
// to a unit of fraction, and each is tagged with its offset from the first rim. Its whole counts
// are exactly the ball's drops, so a sum that's least with its fraction is least without it too.
pub simd fn tagged_drops<T: Lane + Number>(ball: Ball, bits: FractionBits) -> List<T> {
  require bits <= sharp_bits(ball)
  proved require has_room<T>(ball.height, bits + tag_bits)
  claim never panics
  claim is_tagged(result, ball, bits)

  var table = blank<T>(ball)
  edit half = table[overhang + Int(ball.radius)..table.size - overhang]
  if bits == 0 {
    for distance, edit drop in half {
      drop = T.from_counts(ball.drops[distance])
      proof whole_drop_is_fine(ball, distance)
    }
  } else {
    proof sharp_bits_are_few(ball, bits)
    for distance, edit drop in half {
      invariant every d in 0..distance { is_fine(ball, bits, d, half[d].value()) }

      drop = fine_drop<T>(ball, bits, u16.wrap(distance))
    }
  }

  mirror(edit table)
  spec untagged = table

  edit inside = table[overhang..table.size - overhang]
  for offset, edit drop in inside {
    invariant every o in 0..offset {
      inside[o].value() == untagged[overhang + o].value() * tag_period + o % tag_period
    }

    proof fine_drop_fits<T>(ball, bits, (offset - ball.radius).abs(), drop.value())
    drop = drop.shifted_up(tag_bits).plus(T.from_counts(u32.wrap(offset) % tag_period))
  }

  table
}

// Returns a drop with its fraction. The floats' error mustn't change its whole counts.
inline fn fine_drop<T: Lane + Number>(ball: Ball, bits: FractionBits, distance: u16) -> T {
  proved require bits > 0, distance <= ball.radius, is_tall(ball.radius, ball.height * (1 << bits))
  proved require has_room<T>(ball.height, bits + tag_bits)
  claim never panics
  claim is_fine(ball, bits, distance, result.value())

  (tall, count) = (Int(ball.height).shifted_up(bits), 1 << bits)
  rise = float_rise(ball.radius, tall, distance)
  near = (F64(tall +% count / 2) - rise).to_int_clamped(0, 1 << 35)
  whole = Int(ball.drops[distance]).shifted_up(bits)
  proof whole_counts_are_exact(ball, bits, distance)
  proof rounds_down(tall + count / 2, rise, exact_rise(ball.radius, tall, distance), near)
  drop = min(max(near, whole), whole +% count -% 1)
  proof fine_drop_fits<T>(ball, bits, distance, drop)
  T.from_int(drop)
}

inline fn float_rise(radius: u16, tall: Int, distance: u16) -> F64 {
  proved require distance <= radius, is_tall(radius, tall)
  claim never panics
  claim is_near(result, exact_rise(radius, tall, distance))

  root = (F64(radius -% distance) * F64(u32(radius) + distance)).sqrt()
  rise = F64(tall) / F64(radius) * root
  proof floats_are_near(radius, tall, distance, root, rise)
  rise
}

// The ball's own drops, with no fraction and no tags.
pub spec fn is_whole<T: Lane + Number>(table: [T], ball: Ball, shift: Shift) -> Bool {
  table.size == 2 * (overhang + ball.radius) + 1 and every at in 0..table.size {
    table[at].value()
      == if overhang <= at < table.size - overhang {
        drop_along(ball, at - overhang) * (1 << shift)
      } else {
        T.out_of_reach().value()
      }
  }
}

// Makes the table that erodes.
pub simd fn whole_drops<T: Lane + Number>(ball: Ball, shift: Shift) -> List<T> {
  proved require has_room<T>(ball.height, shift)
  claim never panics
  claim is_whole(result, ball, shift)

  var table = blank<T>(ball)
  edit half = table[overhang + Int(ball.radius)..table.size - overhang]
  for distance, edit drop in half {
    invariant every d in 0..distance { half[d].value() == ball.drops[d] * (1 << shift) }

    drop = T.from_counts(ball.drops[distance]).shifted_up(shift)
  }

  mirror(edit table)
  table
}

// The drop at an offset from the first rim, in a 16-bit lane.
pub spec fn short_drop(ball: Ball, beyond: Int, offset: Int) -> Int {
  if 0 <= offset <= 2 * ball.radius { drop_along(ball, offset) } else { beyond }
}

// An item has a drop in its low half, and the drop of the item before in its high half.
pub spec fn is_paired(table: [u32], ball: Ball, beyond: Int) -> Bool {
  table.size == 2 * (overhang + ball.radius) + 1 and every at in 0..table.size {
    table[at] % 0x1_0000 == short_drop(ball, beyond, at - overhang)
      and table[at] / 0x1_0000 == short_drop(ball, beyond, at - overhang - 1)
  }
}

// Makes the table that erodes in 16-bit lanes, from one that `whole_drops` made with this shift.
pub simd fn paired_drops(
  singles: [u32],
  ball: ProofOnly<Ball>,
  shift: Shift,
  beyond: u16,
) -> List<u32> {
  proved require is_whole(singles, ball, shift),
    has_room<u32>(ball.height, shift),
    ball.height <= beyond
  claim never panics
  claim is_paired(result, ball, beyond)

  prove every at in 0..singles.size {
    unshifted(singles[at], shift, beyond) == short_drop(ball, beyond, at - overhang)
  } by {
    unshifts(singles, ball, shift, beyond, at)
  }

  var pairs = List.filled(singles.size, u32(beyond) * 0x1_0001)
  edit inside = pairs[overhang..=pairs.size - overhang]
  for at, edit pair in inside {
    invariant every o in 0..at {
      inside[o] == short_drop(ball, beyond, o) + 0x1_0000 * short_drop(ball, beyond, o - 1)
    }

    (low, high) = (singles[overhang + at], singles[overhang + at - 1])
    pair = join(unshifted(low, shift, beyond), unshifted(high, shift, beyond))
  }

  pairs
}

inline fn join(low: u32, high: u32) -> u32 {
  claim if low <= 0xffff and high <= 0xffff { result == low + 0x1_0000 * high }

  low | (high <<% 16)
}

inline fn unshifted(drop: u32, shift: Shift, beyond: u16) -> u32 {
  if drop == u32.out_of_reach() { beyond } else { drop.shifted_down(shift) & 0xffff }
}

// Makes a table that's out of reach everywhere.
inline fn blank<T: Lane + Number>(ball: Ball) -> List<T> {
  List.filled(2 * (overhang + Int(ball.radius)) + 1, T.out_of_reach())
}

// Fills in the drops before the center from those after it.
inline fn mirror<T: Number>(edit table: [T]) {
  proved require table.size % 2 == 1, table.size > 2 * overhang
  claim never panics
  claim every at in 0..table.size {
    table[at] == (old table)[if overhang <= at < table.size / 2 { table.size - 1 - at } else { at }]
  }

  center = table.size / 2
  reflect(edit table[overhang..center], table[center + 1..table.size - overhang])
}

inline fn reflect<T: Number>(edit left: [T], right: [T]) {
  require left.size == right.size
  claim every at in 0..left.size { left[at] == right[right.size - 1 - at] }

  for at, edit item in left { item = right[right.size - 1 - at] }
}
