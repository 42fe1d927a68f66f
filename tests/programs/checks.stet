// What the programs that time a call share. `call` names it, in what's printed or in a failure.

pub data TooSlow { call: Text, ms: Int }
pub data WrongAnswer { call: Text }

// Returns what `run` does, and how long that took.
pub fn timed<T: Owned>(call: Str, run: fn() -> T) -> (T, Duration) {
  start = Clock.monotonic()
  answer = run()
  elapsed = Clock.monotonic() - start
  Console.print("{call}: {elapsed.ms()} ms")
  (answer, elapsed)
}

// Returns what `run` does, or fails if that took longer than the limit.
pub fn in_time<T: Owned>(call: Str, limit: Duration, run: fn() -> T) -> T {
  (answer, elapsed) = timed(call, run)
  if elapsed > limit { fail TooSlow { call, ms: elapsed.ms() } }
  answer
}

pub fn check_answer<T: Equal>(call: Str, answer: T, expected: T) {
  if answer != expected { fail WrongAnswer { call } }
}
