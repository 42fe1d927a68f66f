import ../fast_cleaning { expect_same_as_plain }
import ./scale { extremes }

fn expect_packed_same_as_plain(spectrum: [i32], ball: Ball) {
  (lowest, highest) = extremes(spectrum)
  expect suits(ball, Int(highest) - lowest + 2 * Int(ball.height), spectrum.size)
  expect_same_as_plain(spectrum, ball)
}

// A run's base is half the room below its ends. A cliff also puts the lowest level just beyond the
// rim while the highest is under it, which is the closest that an out-of-reach sum comes to
// winning.
test "packing is exact for levels on each side of the room above and below a run's base" {
  height = each(1, 3000, (1 << 15) - 1)
  room = (65_535 - height) / 2
  (above, below) = each((0, 0), (1, 0), (3, 0), (0, 1))
  (middle, high, low) = (40_000, 40_000 + room - room / 2 - 1 + above, 40_000 - room / 2 - below)
  var spectrum = List.filled(1200, i32(middle))
  spectrum[700..760].fill(i32(high))
  spectrum[760..800].fill(i32(low))
  spectrum[1199] = 0
  expect_packed_same_as_plain(spectrum, Ball(radius: 12, height: u32(height)))
}

test "packing is exact for ceilings on each side of fitting with no base" {
  height = each(2, 900)
  span = (65_535 - height) / 2 - 2 * height + each(-1, 0)
  spectrum = List.filled_by(600, at => i32(if at % 90 < 45 { span } else { 0 }))
  expect_packed_same_as_plain(spectrum, Ball(radius: 15, height: u32(height)))
}

test "packing is exact where runs that fit lie beside runs that don't" {
  var spectrum = List.filled_by(1700, at => i32(20 * at + at * at % 97))
  spectrum[each(3, 500, 530, 1699)] = 65_535
  expect_packed_same_as_plain(spectrum, Ball(radius: 30, height: 2000))
}

test "packing is exact over several long runs" {
  spectrum = List.filled_by(4200, at => i32(at / 3 + at * at % 29))
  expect_packed_same_as_plain(spectrum, Ball(radius: 11, height: 40))
}

// The contact goes from one rim to the other, so a run has as many columns as it can.
test "packing is exact in the widest run" {
  ball = Ball(radius: each(u16(40), 47), height: 9)
  spectrum = List.filled_by(1100, at => i32(40_000 - 60 * (at - 700).abs()))
  expect_packed_same_as_plain(spectrum, ball)
}
