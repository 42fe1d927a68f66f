// The integer types that the vector code can work in. A narrower one fits more wavelengths in an
// instruction. These operations skip the overflow guard, which would slow the inner loop by half,
// so whoever picks a type has to show that every value fits it.

pub trait Lane {
  from_counts(counts: u32) -> Self
  counts(self) -> u32
  plus(self, other: Self) -> Self
  minus(self, other: Self) -> Self
}

pub u16 is Lane {
  fn from_counts(counts: u32) -> u16 { u16.wrap(counts) }
  fn counts(self) -> u32 { self }
  fn plus(self, other: u16) -> u16 { self +% other }
  fn minus(self, other: u16) -> u16 { self -% other }
}

pub u32 is Lane {
  fn from_counts(counts: u32) -> u32 { counts }
  fn counts(self) -> u32 { self }
  fn plus(self, other: u32) -> u32 { self +% other }
  fn minus(self, other: u32) -> u32 { self -% other }
}

pub Int is Lane {
  fn from_counts(counts: u32) -> Int { counts }
  fn counts(self) -> u32 { u32.wrap(self) }
  fn plus(self, other: Int) -> Int { self +% other }
  fn minus(self, other: Int) -> Int { self -% other }
}
