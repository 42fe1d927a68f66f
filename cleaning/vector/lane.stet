// The integer types that the vector code can work in. A narrower one fits more wavelengths in an
// instruction. These operations skip the overflow guard, which would slow the inner loop by half,
// so each caller's claims have to show that every value fits.

pub type Shift = Int where 0 <= it < 64

pub trait Lane {
  // The number itself, for claims to do exact arithmetic on.
  spec value(self) -> Int

  // The drop beyond the ball's rim. Any level below this can be added to it, and then loses to
  // every level that the ball does cover.
  out_of_reach() -> Self
  highest() -> Self
  from_int(n: Int) -> Self
  from_counts(counts: u32) -> Self
  counts(self) -> u32
  plus(self, other: Self) -> Self
  minus(self, other: Self) -> Self
  shifted_up(self, bits: Shift) -> Self
  shifted_down(self, bits: Shift) -> Self

  // Returns `highest()` if the mask is -1, and self if it's 0. Self can't be negative.
  highest_if(self, mask: Int) -> Self
}

pub u16 is Lane {
  spec fn value(self) -> Int { self }
  fn out_of_reach() -> u16 { 1 << 15 }
  fn highest() -> u16 { u16.max_value() }
  fn from_int(n: Int) -> u16 { u16.wrap(n) }
  fn from_counts(counts: u32) -> u16 { u16.wrap(counts) }
  fn counts(self) -> u32 { self }
  fn plus(self, other: u16) -> u16 { self +% other }
  fn minus(self, other: u16) -> u16 { self -% other }
  fn shifted_up(self, bits: Shift) -> u16 { self <<% (bits & 15) }
  fn shifted_down(self, bits: Shift) -> u16 { self >> (bits & 15) }
  fn highest_if(self, mask: Int) -> u16 { self | u16.wrap(mask) }
}

pub u32 is Lane {
  spec fn value(self) -> Int { self }
  fn out_of_reach() -> u32 { 1 << 31 }
  fn highest() -> u32 { u32.max_value() }
  fn from_int(n: Int) -> u32 { u32.wrap(n) }
  fn from_counts(counts: u32) -> u32 { counts }
  fn counts(self) -> u32 { self }
  fn plus(self, other: u32) -> u32 { self +% other }
  fn minus(self, other: u32) -> u32 { self -% other }
  fn shifted_up(self, bits: Shift) -> u32 { self <<% (bits & 31) }
  fn shifted_down(self, bits: Shift) -> u32 { self >> (bits & 31) }
  fn highest_if(self, mask: Int) -> u32 { self | u32.wrap(mask) }
}

pub Int is Lane {
  spec fn value(self) -> Int { self }
  fn out_of_reach() -> Int { 1 << 62 }
  fn highest() -> Int { Int.max_value() }
  fn from_int(n: Int) -> Int { n }
  fn from_counts(counts: u32) -> Int { counts }
  fn counts(self) -> u32 { u32.wrap(self) }
  fn plus(self, other: Int) -> Int { self +% other }
  fn minus(self, other: Int) -> Int { self -% other }
  fn shifted_up(self, bits: Shift) -> Int { self <<% bits }
  fn shifted_down(self, bits: Shift) -> Int { self >> bits }
  fn highest_if(self, mask: Int) -> Int { self | (mask & Int.max_value()) }
}

// Shifting up is multiplying, as long as the result fits.
pub proof fn shifts_up<T: Lane + Number>(n: T, bits: Shift) {
  require 0 <= n.value(), n.value() * (1 << bits) <= T.highest().value()
  claim n.shifted_up(bits).value() == n.value() * (1 << bits)
}
