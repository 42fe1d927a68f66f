// A spectrum whose bad pixels have been bridged. If every one was marked, none counts as marked.
pub data Bridged { readings: List<i32>, is_marked: List<Bool> }
  where is_marked.size == readings.size
