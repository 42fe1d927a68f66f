// A spectrum from its first unmarked reading to its last, with the bad pixels between them bridged.
// `start` is where that is in the whole spectrum. If every pixel was marked, none counts as marked.
pub data Bridged { start: Size, readings: List<i32>, is_marked: List<Bool> }
  where is_marked.size == readings.size

// The position just after its last reading.
pub fn Bridged.end(self) -> Int { @start + @readings.size }
