// The shape that is rolled beneath a spectrum.

// Wavelengths and readings have different units, so a ball is an ellipse with a size for each.
// `drops[d]` is how far its surface is below its top, `d` wavelengths from its center.
pub type Ball { pub readonly radius: u16, pub readonly height: u32, pub readonly drops: List<u32> }
  claim @drops.size == @radius + 1
  claim @drops[0] == 0
  claim every drop in @drops { drop <= @height }
  // The vector code relies on the ball being this ellipse, and not just any shape.
  claim every distance in 1..=@radius {
    is_rise(@radius, @height, distance, @height - @drops[distance])
  }

// n is height * sqrt(1 - (distance / radius)^2) to the nearest count, with a half going up. That
// is, n - 1/2 <= the exact rise < n + 1/2, with each side multiplied by twice the radius and
// squared.
pub spec fn is_rise(radius: Int, height: Int, distance: Int, n: Int) -> Bool {
  opaque

  exact = square(2 * height) * (square(radius) - square(distance))
  n >= 0
    and (n == 0 or square((2 * n - 1) * radius) <= exact)
    and exact < square((2 * n + 1) * radius)
}

pub spec fn square(n: Int) -> Int { n * n }

// Makes a ball that reaches `radius` wavelengths to each side of its center, and whose top is
// `height` counts above its rim. A height of 0 makes it flat.
pub fn Ball.new(radius: u16, height: u32) -> Ball {
  claim never panics
  claim terminates
  claim result.radius == radius and result.height == height

  var drops: List<u32> = [0]
  for distance in 1..=radius { drops.push(height - rise(radius, height, distance)) }
  Ball { radius, height, drops }
}

// Returns height * sqrt(1 - (distance / radius)^2), rounded to the nearest count, with a half
// going up. It's worked out in integers, since a float could round a tall ball the wrong way.
fn rise(radius: u16, height: u32, distance: u16) -> u32 {
  proved require 0 < distance <= radius
  claim result <= height
  claim is_rise(radius, height, distance, result)

  (r, h, d) = (i128(radius), i128(height), i128(distance))

  // Searches for the largest n where n - 1/2 isn't above the exact rise, by comparing squares.
  var low = 0, high = Int(height)
  while low < high {
    invariant 0 <= low <= high <= height
    invariant low == 0 or square((2 * low - 1) * r) <= square(2 * h) * (r * r - d * d)
    invariant square(2 * h) * (r * r - d * d) < square((2 * high + 1) * r)

    n = (low + high + 1) / 2
    scaled = i128(2 * n - 1) * r
    if scaled * scaled <= 4 * h * h * (r * r - d * d) { low = n } else { high = n - 1 }
  }

  u32(low)
}
