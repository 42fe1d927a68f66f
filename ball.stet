// The shape that is rolled beneath a spectrum.

// Wavelengths and readings have different units, so a ball is an ellipse with a size for each.
// `drops[d]` is how far its surface is below its top, `d` wavelengths from its center.
pub type Ball { pub readonly radius: u16, pub readonly height: u32, pub readonly drops: List<u32> }
  claim @drops.size == @radius + 1
  claim @drops[0] == 0
  claim every drop in @drops { drop <= @height }
  // The vector code relies on the ball being this ellipse, and not just any shape.
  claim every distance in 1..=@radius {
    @drops[distance] == @height - rise(@radius, @height, distance)
  }

// Makes a ball that reaches `radius` wavelengths to each side of its center, and whose top is
// `height` counts above its rim. A height of 0 makes it flat.
pub fn Ball.new(radius: u16, height: u32) -> Ball {
  claim result.radius == radius and result.height == height

  var drops: List<u32> = [0]
  for distance in 1..=radius { drops.push(height - rise(radius, height, distance)) }
  Ball { radius, height, drops }
}

// Returns height * sqrt(1 - (distance / radius)^2), rounded to the nearest count, with a half
// going up. It's worked out in integers, since a float could round a tall ball the wrong way.
fn rise(radius: u16, height: u32, distance: u16) -> u32 {
  claim result <= height

  (r, h, d) = (i128(radius), i128(height), i128(distance))

  // Searches for the largest n where n - 1/2 isn't above the exact rise, by comparing squares.
  var low = 0, high = Int(height)
  while low < high {
    n = (low + high + 1) / 2
    scaled = i128(2 * n - 1) * r
    if scaled * scaled <= 4 * h * h * (r * r - d * d) { low = n } else { high = n - 1 }
  }

  u32(low)
}
