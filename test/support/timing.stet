// Checks how long the broker takes, by the clock.

const patience = 3s

pub fn time<E>(work: fn() fails E) -> Duration {
  start = Clock.monotonic()
  work()
  Clock.monotonic() - start
}

pub fn expect_in_time(what: Str, start: MonotonicTime, times: [MonotonicTime]) {
  wait = times.map(time => time - start).max() else panic("there are no ships")
  Console.print("{what} took {wait}")
  if wait > patience { panic("{what} took too long") }
}

// Each of these is given the number of a try, and returns how long it took. Other scripts share the
// machine, so a few tries are allowed.
pub fn expect_as_quick<E>(
  what: Str,
  easy: fn(Int) -> Duration fails E,
  hard: fn(Int) -> Duration fails E,
) {
  for attempt in 0..6 {
    (easy_time, hard_time) = (easy(attempt), hard(attempt))
    Console.print("{what}: {hard_time} against {easy_time}")
    if hard_time <= easy_time * 3 { return }
    if hard_time > easy_time * 3 + 10s { break }
  }

  panic("{what} took over three times as long")
}
