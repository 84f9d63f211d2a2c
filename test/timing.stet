// What the scripts that compare times have in common.

import branches { Growth, Point, Thickness, point }
import random { Rng }

pub data Broken { rule: Text }

pub fn check(holds: Bool, rule: Str) {
  if not holds { fail Broken { rule } }
}

pub fn time<E>(work: fn() fails E) -> Duration fails E {
  start = Clock.monotonic()
  work()
  Clock.monotonic() - start
}

// How long something took, and how long it was allowed.
pub data Timing { took: Duration, allowed: Duration }

// Scripts run side by side, which can slow either of two times. So a near miss gets two more tries.
pub fn check_time<E>(rule: Str, measure: fn() -> Timing fails E) fails E | Broken {
  var timing = measure()
  for _ in 0..2 {
    if timing.allowed < timing.took <= timing.allowed * 3 { timing = measure() }
  }

  report = "{rule} ({timing.took.ms()} ms, of {timing.allowed.ms()} allowed)"
  Console.print(report)
  check(timing.took <= timing.allowed, report)
}

// Points that are spread evenly over a box with these corners.
pub fn scatter(edit rng: Rng, count: Size, low: Point, high: Point) -> List<Point> {
  List.filled_by(count, _ => low + (high - low) * point(rng.float(), rng.float(), rng.float()))
}

pub fn have_same_answers(a: Growth, b: Growth) -> Bool {
  thickness = Thickness { tip_radius: 1.0 }
  a.nodes(thickness) == b.nodes(thickness)
    and a.unreached() == b.unreached()
    and reachers(a) == reachers(b)
}

fn reachers(growth: Growth) -> List<Size?> {
  List.filled_by(growth.point_count(), index => growth.reached_by(index))
}
