// A spectrum that has been split in two. At each wavelength, the baseline and the peak add up to
// the reading. A peak is a u32 because two readings can be further apart than an i32 can say.
pub data Cleaned { baseline: List<i32>, peaks: List<u32> }
