// The ball pokes up into a line that saturates the sensor, and leaves a summit at each edge of it.
// This levels the signal there again, in one pass.

import ./lines_model { highest_of, is_flat_top, raised_at, raised_of }

pub fn raise_flat_tops(edit signal: [u32], readings: [i32]) {
  proved require signal.size == readings.size
  claim signal == raised_of(readings, old signal)

  highest = readings.max() else return
  var done = 0
  while readings[done..].find(highest) is some(skipped) {
    decreases readings.size - done

    first = done + skipped
    done = first + 1
    while done < readings.size and readings[done] == highest { done += 1 }

    if done - first >= 3 and not signal[first..done].has(0) {
      top = signal[first..done].max() else never
      signal[first..done].fill(top)
    }
  }
}
