// The ball from rim to rim, as tables that vector code can read at any offset.
//
// Whole counts turn a shallow ball into a flight of steps, which can't say where the true ellipse
// touches a spectrum. So a lane holds a fixed-point number. From the top, it has whole counts, then
// some bits of fraction, and then a tag that says which part of the ball a sum came from.

import ./ball { Ball }
import ./lane { Lane, Shift }

pub const tag_bits = 8
pub const tag_period = 1 << tag_bits

// A table has this many items beyond each rim, which are out of the ball's reach.
pub const overhang = 128

// A ball that's 1 count tall and has the largest radius needs the most.
pub type FractionBits = Int where 0 <= it <= 33

// The slope of an ellipse grows by at least height / radius^2 at each wavelength, and rounding can
// get the difference between two drops wrong by 1. So the growth outweighs the rounding once the
// ball is this many units tall. The extra thousandth is for the error of the floats.
fn sharp_height(ball: Ball) -> Int {
  square = Int(ball.radius) * ball.radius
  square + square.ceil_div(1000)
}

// Returns the fewest bits of fraction that leave no margin.
pub fn sharp_bits(ball: Ball) -> FractionBits {
  if ball.height == 0 or ball.radius == 0 { return 0 }
  (sharp_height(ball).ceil_div(ball.height) - 1).bit_width()
}

// Returns how many wavelengths to allow on each side of a contact that was found with this few bits
// of fraction. A flat ball has nothing to round.
pub fn margin(ball: Ball, bits: FractionBits) -> Size {
  if ball.height == 0 or ball.radius == 0 { return 0 }
  (sharp_height(ball).ceil_div(ball.height) - 1) >> bits
}

// Makes the table that finds contacts. It has the ellipse's drops plus half a count, rounded down
// to a unit of fraction, and each is tagged with its offset from the first rim. Its whole counts
// are exactly the ball's drops, so a sum that's least with its fraction is least without it too.
pub simd fn tagged_drops<T: Lane + Number>(ball: Ball, bits: FractionBits) -> List<T> {
  require bits <= sharp_bits(ball)

  var table = if bits == 0 {
    mirrored<T>(ball, distance => T.from_counts(ball.drops[distance]))
  } else {
    (radius, count) = (F64(ball.radius), F64(1 << bits))
    scale = F64(ball.height) / radius
    mirrored<T>(ball, distance => {
      whole = ball.drops[distance]
      rise = scale * (radius * radius - F64(distance) * F64(distance)).sqrt()

      // The fraction is from 0 to 1, give or take the floats' error, which mustn't change the
      // count.
      fraction = F64(ball.height) - rise + 0.5 - F64(whole)
      units = (fraction * count).to_int_clamped(0, (1 << bits) - 1)
      T.from_counts(whole).shifted_up(bits).plus(T.from_int(units))
    })
  }

  for offset, edit drop in table[overhang..table.size - overhang] {
    drop = drop.shifted_up(tag_bits).plus(T.from_counts(u32.wrap(offset) % tag_period))
  }

  table
}

// Makes the table that erodes. It has the ball's own drops, with no fraction and no tags.
pub simd fn whole_drops<T: Lane + Number>(ball: Ball, shift: Shift) -> List<T> {
  mirrored<T>(ball, distance => T.from_counts(ball.drops[distance]).shifted_up(shift))
}

// Makes the table that erodes in 16-bit lanes, from one that `whole_drops` made with this shift. An
// item has a drop in its low half, and the drop of the item before in its high half.
pub simd fn paired_drops(singles: [u32], shift: Shift, beyond: u16) -> List<u32> {
  var pairs = List.filled(singles.size, u32(beyond) * 0x1_0001)
  for at, edit pair in pairs[overhang..=pairs.size - overhang] {
    (low, high) = (singles[overhang + at], singles[overhang + at - 1])
    pair = unshifted(low, shift, beyond) | (unshifted(high, shift, beyond) << 16)
  }

  pairs
}

inline fn unshifted(drop: u32, shift: Shift, beyond: u16) -> u32 {
  if drop == u32.out_of_reach() { beyond } else { drop.shifted_down(shift) & 0xffff }
}

inline fn mirrored<T: Lane + Number>(ball: Ball, drop_at: fn(Size) -> T) -> List<T> {
  radius = ball.drops.size - 1
  center = overhang + radius
  var table = List.filled(2 * center + 1, T.out_of_reach())
  for distance, edit drop in table[center..=center + radius] { drop = drop_at(distance) }
  reflect(edit table[overhang..center], table[center + 1..=center + radius])
  table
}

inline fn reflect<T: Number>(edit left: [T], right: [T]) {
  require left.size == right.size

  for at, edit item in left { item = right[right.size - 1 - at] }
}
