// What follows from the model alone.

part of lines_model

// Two summits that share a wavelength or adjoin are the same one.
proof fn summits_are_apart(signal: [u32], position: Int) {
  require is_summit_at(signal, position)
  claim signal[position] > 0 and not is_summit_at(signal, position - 1)
}

pub proof fn positions_are_apart(signal: [u32], threshold: Int, end: Int) {
  spec positions = positions_before(signal, threshold, end)

  decreases max(end, 0)

  claim are_apart(signal, positions)
  claim every i in 0..positions.size { positions[i] < end and is_summit_at(signal, positions[i]) }

  if end > 0 {
    positions_are_apart(signal, threshold, end - 1)
    if is_line_at(signal, threshold, end - 1) { summits_are_apart(signal, end - 1) }
  }
}

pub proof fn signal_is_like_peaks(peaks: [u32], floor: Int) {
  spec signal = signal_of(peaks, floor)

  require floor >= 0, has_dark_ends(peaks), has_short_stretches(peaks)

  claim has_dark_ends(signal) and has_short_stretches(signal)

  prove every first in 0..signal.size {
    every last in first..signal.size {
      if is_lit(signal, first, last) { is_lit(peaks, first, last) }
    }
  }
}

pub proof fn middle_is_median(values: [Int], in_order: [Int]) {
  require values.size > 0,
    in_order.size == values.size,
    is_permutation(in_order, values),
    in_order.sorted((a, b) => a < b)
  claim is_median(values, in_order[(values.size - 1) / 2])

  middle = (values.size - 1) / 2
  median = in_order[middle]
  prove in_order[middle..].count(value => value < median) == 0
  prove in_order.count(value => value < median) <= middle
  prove in_order[..middle + 1].count(value => value <= median) == middle + 1
  prove in_order.count(value => value <= median) > middle
}

// Why measuring a line can't overflow, or divide by 0.
pub proof fn core_is_bounded(signal: [u32], height: Int, first: Int, end: Int) {
  spec core = core_of(signal, height, first, end)

  require 0 <= first <= end <= signal.size, end <= 1 << 56
  decreases end - first

  claim 0 <= core.weight <= (end - first) * u32.max_value()
  claim 0 <= core.moment <= (1 << 56) * core.weight
  claim every at in first..end {
    if 2 * signal[at] >= height { core.weight >= signal[at] }
  }

  if end > first {
    core_is_bounded(signal, height, first, end - 1)
    prove 0 <= (end - 1) * signal[end - 1] <= (1 << 56) * signal[end - 1]
  }
}
