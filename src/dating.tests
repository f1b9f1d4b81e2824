import ./simulated { Event, Gauge, midnight }

// A dry frame, from a run that began at `start` by its clock.
fn sent(run: u16, start: Int, uptime: Int) -> Frame {
  Gauge { run, started_at: start, now: start + uptime }.send()
}

fn dated_frames(saved: [Frame]) -> List<Frame> {
  var contradictions = List<Contradiction>()
  date(frame.distinct_in_order(saved), edit contradictions).frames
}

test "on a tie the later clock is believed, and the other frame becomes its repeat" {
  later = sent(1, midnight + 5, 100)
  expect dated_frames([later, sent(1, midnight, 100)]) == [later]
}

test "frames that differ in more than their clocks stay rivals" {
  wet = Frame { ..sent(1, midnight, 100), total: 1, ages: [10] }
  dry = sent(1, midnight + 5, 100)
  expect dated_frames([wet, dry]) == [dry, Frame { ..wet, sent_at: dry.sent_at }]
}

test "an unset frame is only dated up to the last set one, and otherwise doesn't move its run" {
  (uptime, is_dated) = each((99, true), (101, false), (200, false))
  others: List<Frame> = [sent(1, midnight, 100), sent(2, midnight + 100, 100)]
  expect dated_frames(others + [sent(1, 0, uptime)])
    == if is_dated { [sent(1, midnight, uptime)] + others } else { others }
}

test "an unset frame with the same uptime as the last set one is dated" {
  set = sent(1, midnight, 100)
  wet = Frame { ..sent(1, 0, 100), total: 1, ages: [10] }
  expect dated_frames([set, wet]) == [set, Frame { ..wet, sent_at: set.sent_at }]
}

test "both steps together move a clock by no more than 300 seconds" {
  (overlap, start) = each((100, midnight - 100), (101, midnight))
  next = sent(2, midnight + 1000 - overlap, 100)
  expect dated_frames([sent(1, midnight + 200, 500), sent(1, midnight, 1000), next])
    == [sent(1, start, 500), sent(1, start, 1000), next]
}

test "a run that can't be moved is still the next for the one before it" {
  later_runs: List<Frame> = [sent(2, midnight + 999, 1000), sent(3, midnight + 1100, 1000)]
  expect dated_frames([sent(1, midnight, 1000)] + later_runs)
    == [sent(1, midnight - 1, 1000)] + later_runs
}

test "a run that drifts too far keeps its set clocks, and moves no other run" {
  drifting: List<Frame> = [sent(2, midnight + 900, 100), sent(2, midnight + 599, 200)]
  others = [sent(1, midnight, 700), sent(3, midnight + 700, 100)]
  expect dated_frames(drifting + [sent(2, 0, 300)] + others) == (drifting + others).sorted()
}

test "runs with no set clock don't decide where the run numbers wrap" {
  unset = [sent(35_000, 0, 100), sent(50_000, 0, 100)]
  newest = sent(20_000, midnight + 99, 100)
  expect dated_frames([sent(1, midnight, 100), newest] + unset)
    == [sent(1, midnight - 1, 100), newest]
}

test "clocks that are all set and all agree are left as they are" (events: List<Event>) {
  (_, saved) = simulated.live_through(events)
  expect dated_frames(saved) == Set.of(saved).keys().sorted()
}
