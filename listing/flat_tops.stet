// The ball pokes up into a line that saturates the sensor, and leaves a summit at each edge of it.
// This levels the signal there again, in one pass.

import ./listing_model { raised_at, raised_of, run_is_raised_as_one }

pub fn raise_flat_tops(edit signal: [u32], readings: [i32]) {
  proved require signal.size == readings.size
  claim signal == raised_of(readings, old signal)

  highest = readings.max() else return
  spec before = signal
  var done = 0
  while readings[done..].find(highest) is some(skipped) {
    decreases readings.size - done
    invariant done == 0 or done == readings.size or readings[done] != highest
    invariant every at in 0..done { signal[at] == raised_at(readings, before, at) }
    invariant every at in done..signal.size { signal[at] == before[at] }

    first = done + skipped
    done = first + 1
    while done < readings.size and readings[done] == highest { done += 1 }

    proof run_is_raised_as_one(readings, before, first, done - 1)
    if done - first >= 3 and not signal[first..done].has(0) {
      top = signal[first..done].max() else never
      signal[first..done].fill(top)
    }
  }
}
