fn inside<T>(table: [T]) -> [T] { table[overhang..table.size - overhang] }

test "a table is the ball from rim to rim, with tags, and then out of reach" {
  table = tagged_drops<u32>(Ball(radius: 5, height: 5), 3)
  expect inside(table).map(drop => drop / 256) == [44, 20, 12, 7, 4, 4, 4, 7, 12, 20, 44]
  expect inside(table).map(drop => drop % 256) == [0, 1, 2, 3, 4, 5, 6, 7, 8, 9, 10]
  expect table.count(drop => drop == 1 << 31) == 2 * overhang
}

expect sharp_bits(Ball(radius: 400, height: 81)) == 11
expect sharp_bits(Ball(radius: 25, height: 1310)) == 0
expect sharp_bits(Ball(radius: 400, height: 0)) == 0
expect [11, 10, 9, 0].map(bits => margin(Ball(radius: 400, height: 81), bits)) == [0, 1, 3, 1977]

test "the sharp bits are the fewest that leave no margin" (radius: u8, height: u16) {
  ball = Ball(radius, height)
  bits = sharp_bits(ball)
  expect margin(ball, bits) == 0
  expect bits == 0 or margin(ball, bits - 1) > 0
}

test "the table is the ellipse to within a unit, and its whole counts are the ball's" {
  ball = Ball(each(u16(7), 25, 400, 3001), each(u32(1), 3, 45))
  bits = sharp_bits(ball)
  (r, height) = (i128(ball.radius), i128(ball.height) << bits)
  for offset, tagged in inside(tagged_drops<Int>(ball, bits)) {
    distance = (offset - ball.radius).abs()
    expect tagged % 256 == offset % 256
    expect (tagged / 256) >> bits == ball.drops[distance]

    // This compares squares, in integers, so it shares no error with the floats.
    rise = height - (tagged / 256 - (1 << bits) / 2)
    exact = height * height * (r * r - distance * distance)
    below = max(rise - 1, 0)
    expect below * below * r * r <= exact <= rise * rise * r * r
  }
}
