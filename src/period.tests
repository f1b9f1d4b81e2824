import ./simulated { Gauge, burst, midnight }
import ./timeline { rebuild }

test "the period takes in every frame, unless its ends are given" {
  ends = each(
    (none, none, 0, 420),
    (some(30), none, 30, 450),
    (some(1000), none, 1000, 1060),
    (none, some(90), 0, 90),
    (none, some(0), -60, 0),
    (some(5), some(6), 5, 6),
  )

  (from, to, start, end) = ends
  expect period_for(
    rebuild(burst()),
    60,
    from.map(at => midnight + at),
    to.map(at => midnight + at),
  ) == Period { from: midnight + start, to: midnight + end, step: 60 }
  expect period_for([], 60, none, none) is none
}

test "unset clocks only place the period if no frame has a date" {
  unset = Gauge { number: 2, started_at: 100, now: 200 }.send()
  expect period_for(rebuild([unset]), 60, none, none) == Period { from: 60, to: 240, step: 60 }
  expect period_for(rebuild(burst() + [unset]), 60, none, none)
    == Period { from: midnight, to: midnight + 420, step: 60 }
}
