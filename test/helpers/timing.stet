// Times a job, and checks that against a limit.

import ./checks { Broken, check }

pub fn time<E>(work: fn() fails E) -> Duration fails E {
  start = Clock.monotonic()
  work()
  Clock.monotonic() - start
}

// How long something took, and how long it was allowed.
pub data Timing { took: Duration, allowed: Duration }

// Scripts run side by side, which can slow either of two times. So a near miss gets two more tries.
pub fn check_time<E>(rule: Str, measure: fn() -> Timing fails E) fails E | Broken {
  var timing = measure()
  for _ in 0..2 {
    if timing.allowed < timing.took <= timing.allowed * 3 { timing = measure() }
  }

  report = "{rule} ({timing.took.ms()} ms, of {timing.allowed.ms()} allowed)"
  Console.print(report)
  check(timing.took <= timing.allowed, report)
}
