// Why the tagged table is the ellipse, to within a unit and the floats' error.

part of outline

// The floats are off by less than this many specks, which is under half of what `enough` allows.
const float_error = specks / 4096

// The ellipse's drop plus half a count, in specks.
spec fn exact_drop(ball: Ball, bits: FractionBits, distance: Int) -> Int {
  count = 1 << bits
  (2 * ball.height + 1) * count * (specks / 2)
    - exact_rise(ball.radius, ball.height * count, distance)
}

// This drop has the ball's whole counts, and is the exact one rounded down to a unit.
spec fn is_fine(ball: Ball, bits: FractionBits, distance: Int, drop: Int) -> Bool {
  opaque

  whole = drop_along(ball, ball.radius + distance) * (1 << bits)
  exact = exact_drop(ball, bits, distance)
  whole <= drop < whole + (1 << bits)
    and (ball.radius == 0 or exact - specks - float_error <= drop * specks <= exact + float_error)
}

proof fn whole_counts_are_exact(ball: Ball, bits: FractionBits, distance: Int) {
  spec whole = drop_along(ball, ball.radius + distance) * (1 << bits)

  require ball.radius > 0, -ball.radius <= distance <= ball.radius

  claim whole * specks < exact_drop(ball, bits, distance) <= (whole + (1 << bits)) * specks

  rise = ball.height - ball.drops[distance.abs()]
  ellipse.rise_rounds_to(ball.radius, ball.height, 1 << bits, distance.abs(), rise)
}

proof fn whole_drop_is_fine(ball: Ball, distance: Int) {
  require 0 <= distance <= ball.radius
  claim is_fine(ball, 0, distance, ball.drops[distance])

  if ball.radius > 0 { whole_counts_are_exact(ball, 0, distance) }
}

proof fn fine_drop_fits<T: Lane + Number>(
  ball: Ball,
  bits: FractionBits,
  distance: Int,
  drop: Int,
) {
  require is_fine(ball, bits, distance, drop), has_room<T>(ball.height, bits + tag_bits)
  claim 0 <= drop and (drop + 1) * tag_period <= T.out_of_reach().value()
}

// The floats' error grows with the height in units, which the sharp bits keep this small.
spec fn is_tall(radius: Int, tall: Int) -> Bool {
  radius > 0 and 0 < tall <= 1 << 34 and tall <= radius * (1 << 18)
}

proof fn sharp_bits_are_few(ball: Ball, bits: FractionBits) {
  require 0 < bits <= sharp_bits(ball)
  claim is_tall(ball.radius, ball.height * (1 << bits))
}

// A float's whole number of 65,536ths.
spec fn ticks(x: F64) -> Int { (x * 65_536.0).to_int_clamped(0, 1 << 52) }

spec fn is_near(rise: F64, exact: Int) -> Bool {
  0.0 <= rise <= 2e10
    and (ticks(rise) - 12) * (specks >> 16) <= exact <= (ticks(rise) + 12) * (specks >> 16)
}

// A square root is held as a whole number of these parts.
const root_parts = 1 << 36

proof fn floats_are_near(radius: u16, tall: Int, distance: u16, root: F64, rise: F64) {
  require distance <= radius, is_tall(radius, tall)
  require identical(root, (F64(radius - distance) * F64(u32(radius) + distance)).sqrt())
  require identical(rise, F64(tall) / F64(radius) * root)
  claim is_near(rise, exact_rise(radius, tall, distance))

  prove 0.0 <= root <= 131_072.0
  prove root <= 65_536.0

  s = (root * 68_719_476_736.0).to_int_clamped(0, 1 << 53)
  prove F64(s) <= root * 68_719_476_736.0 <= F64(s + 1)
  root_is_near(radius - distance, u32(radius) + distance, s)
  prove root <= F64(radius) * 1.01
  rise_is_bounded(radius, tall, root)
  q = ticks(rise)
  prove F64(q) <= rise * 65_536.0 <= F64(q + 1)
  product_is_below(radius, tall, root, s + 1, q)
  product_is_above(radius, tall, root, s, q + 1)
  parts_are_near(radius, tall, distance, s, q)
}

proof fn root_is_near(a: u16, b: u32, s: Int) {
  spec root = (F64(a) * F64(b)).sqrt()

  require b <= 1 << 17, 0 <= s <= 1 << 52, F64(s) <= root * 68_719_476_736.0 <= F64(s + 1)

  claim s * s <= a * b * root_parts * root_parts + 12 * s
  claim (s + 1) * (s + 1) + 12 * (s + 1) >= a * b * root_parts * root_parts
}

// Each of these is a lemma of its own to keep its search short. A program that relies on this
// package's claims proves them again, and doesn't get proofs/found/.
proof fn rise_is_bounded(radius: u16, tall: Int, root: F64) {
  require radius > 0, 0 <= tall <= 1 << 34, 0.0 <= root <= 65_536.0, root <= F64(radius) * 1.01
  claim 0.0 <= F64(tall) / F64(radius) * root <= 2e10
}

proof fn product_is_below(radius: u16, tall: Int, root: F64, s: Int, q: Int) {
  require radius > 0,
    0 <= tall <= 1 << 34,
    0.0 <= root <= 65_536.0,
    0 <= s <= 1 << 53,
    0 <= q <= 1 << 53
  require root * 68_719_476_736.0 <= F64(s), F64(q) <= F64(tall) / F64(radius) * root * 65_536.0
  claim q * radius * (root_parts >> 16) <= tall * s + 12 * tall
}

proof fn product_is_above(radius: u16, tall: Int, root: F64, s: Int, q: Int) {
  require radius > 0,
    0 <= tall <= 1 << 34,
    0.0 <= root <= 65_536.0,
    0 <= s <= 1 << 53,
    0 <= q <= 1 << 53
  require F64(s) <= root * 68_719_476_736.0, F64(tall) / F64(radius) * root * 65_536.0 <= F64(q)
  claim q * radius * (root_parts >> 16) >= tall * s - 12 * tall
}

proof fn parts_are_near(radius: Int, tall: Int, distance: Int, s: Int, q: Int) {
  spec squared = (radius - distance) * (radius + distance) * root_parts * root_parts

  require 0 <= distance <= radius, is_tall(radius, tall), s >= 0, q >= 0
  require s * s <= squared + 12 * s, (s + 1) * (s + 1) + 12 * (s + 1) >= squared
  require q * radius * (root_parts >> 16) <= tall * (s + 1) + 12 * tall
  require (q + 1) * radius * (root_parts >> 16) >= tall * s - 12 * tall

  claim (q - 12) * (specks >> 16) <= exact_rise(radius, tall, distance) <= (q + 12) * (specks >> 16)

  factor = tall * (specks / root_parts)
  if q > 12 {
    low = (q - 12) * (specks >> 16)

    ellipse.squares_are_in_order(low * radius, (s - 12) * factor)
    ellipse.compare_with_rise(radius, tall, distance, low)
  }

  high = (q + 12) * (specks >> 16)
  mul_monotonic(squared, square(s + 7), square(factor))
  ellipse.squares_are_in_order((s + 7) * factor + 1, high * radius)
  ellipse.compare_with_rise(radius, tall, distance, high)
}

proof fn rounds_down(top: Int, rise: F64, exact: Int, drop: Int) {
  require 0 <= top <= 1 << 35, is_near(rise, exact), exact <= top * specks
  require drop == (F64(top) - rise).to_int_clamped(0, 1 << 35)
  claim top * specks - exact - specks - float_error
    <= drop * specks
    <= top * specks - exact + float_error

  q = ticks(rise)
  prove (drop + 1) * 65_536 >= top * 65_536 - q - 2
}

proof fn unshifts(singles: [u32], ball: Ball, shift: Shift, beyond: u16, at: Int) {
  require is_whole(singles, ball, shift), has_room<u32>(ball.height, shift), ball.height <= beyond
  require 0 <= at < singles.size
  claim unshifted(singles[at], shift, beyond) == short_drop(ball, beyond, at - overhang)

  if overhang <= at < singles.size - overhang {
    mul_monotonic(drop_along(ball, at - overhang), ball.height, 1 << shift)
  }
}

// How much better the later of two offsets gets, against the earlier, as the ball rolls on.
pub spec fn bend<T: Lane + Number>(table: [T], earlier: Int, later: Int, steps: Int) -> Int {
  fine(table, earlier - steps)
    - fine(table, later - steps)
    - (fine(table, earlier) - fine(table, later))
}

proof fn exact_drops_bend(ball: Ball, bits: FractionBits, earlier: Int, later: Int, steps: Int) {
  spec a = earlier - ball.radius
  spec b = later - ball.radius

  require ball.height > 0,
    0 <= steps <= earlier,
    earlier + margin(ball, bits) < later <= 2 * ball.radius

  claim exact_drop(ball, bits, a - steps) - exact_drop(ball, bits, b - steps)
    >= exact_drop(ball, bits, a) - exact_drop(ball, bits, b) + steps * enough

  ellipse.rolling_favors_later(
    ball.radius,
    ball.height * (1 << bits),
    margin(ball, bits),
    a,
    b,
    steps,
  )
}

// What a tagged table says about one offset.
proof fn fine_is_exact<T: Lane + Number>(table: [T], ball: Ball, bits: FractionBits, offset: Int) {
  spec whole = drop_along(ball, offset) * (1 << bits)
  spec exact = exact_drop(ball, bits, offset - ball.radius)

  require is_tagged(table, ball, bits), 0 <= offset <= 2 * ball.radius, ball.radius > 0

  claim whole <= fine(table, offset) < whole + (1 << bits)
  claim whole * specks < exact <= (whole + (1 << bits)) * specks
  claim exact - specks - float_error <= fine(table, offset) * specks <= exact + float_error

  whole_counts_are_exact(ball, bits, offset - ball.radius)
  ellipse.rise_is_symmetric(ball.radius, ball.height * (1 << bits), offset - ball.radius)
}

pub proof fn fine_has_whole_counts<T: Lane + Number>(
  table: [T],
  ball: Ball,
  bits: FractionBits,
  offset: Int,
) {
  spec whole = drop_along(ball, offset) * (1 << bits)

  require is_tagged(table, ball, bits), 0 <= offset <= 2 * ball.radius

  claim whole <= fine(table, offset) < whole + (1 << bits)
}

// After two steps, the bend outweighs the rounding of all four drops.
pub proof fn table_bends<T: Lane + Number>(
  table: [T],
  ball: Ball,
  bits: FractionBits,
  earlier: Int,
  later: Int,
  steps: Int,
) {
  require is_tagged(table, ball, bits), bits <= sharp_bits(ball)
  require 2 <= steps <= earlier, earlier + margin(ball, bits) < later <= 2 * ball.radius
  claim bend(table, earlier, later, steps) >= min(ball.height, 1)

  if ball.height == 0 {} else {
    exact_drops_bend(ball, bits, earlier, later, steps)
    fine_is_exact(table, ball, bits, earlier)
    fine_is_exact(table, ball, bits, later)
    fine_is_exact(table, ball, bits, earlier - steps)
    fine_is_exact(table, ball, bits, later - steps)
  }
}

// Take two columns that are more than the margin apart, and the offsets at which the ball covers
// them. If `winner` is no worse than `loser` in the table, it's no worse in whole counts, either
// here or after the ball has rolled any number of steps toward it. `lead` is how many counts the
// loser's level is above the winner's.
pub proof fn winner_stays_ahead<T: Lane + Number>(
  table: [T],
  ball: Ball,
  bits: FractionBits,
  winner: Int,
  loser: Int,
  lead: Int,
  steps: Int,
) {
  require is_tagged(table, ball, bits), bits <= sharp_bits(ball)
  require 0 <= winner <= 2 * ball.radius,
    0 <= loser <= 2 * ball.radius,
    0 <= loser - steps <= 2 * ball.radius
  require steps >= 0 and winner > loser + margin(ball, bits)
    or steps <= 0 and winner < loser - margin(ball, bits)
  require fine(table, winner) <= lead * (1 << bits) + fine(table, loser)
  claim drop_along(ball, winner - steps) <= lead + drop_along(ball, loser - steps)

  fine_is_exact(table, ball, bits, winner)
  fine_is_exact(table, ball, bits, loser)
  if ball.height > 0 and steps != 0 {
    fine_is_exact(table, ball, bits, winner - steps)
    fine_is_exact(table, ball, bits, loser - steps)
    if steps > 0 {
      exact_drops_bend(ball, bits, loser, winner, steps)
    } else {
      exact_drops_bend(ball, bits, winner - steps, loser - steps, -steps)
    }
  }
}
