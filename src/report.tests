import ./frame { Frame }
import ./interval { Status }
import ./period { period_for }
import ./simulated { Event, Gauge, burst, midnight }
import ./timeline { rebuild }

fn outline(frames: [Frame], from: Int, to: Int, step: Int) -> List<(Kind, Int, Int, Status, Int)> {
  period = Period { from: midnight + from, to: midnight + to, step }
  rows(rebuild(frames)[0], period).map(row => {
    rainfall = row.rainfall
    (row.kind, rainfall.from - midnight, rainfall.to - midnight, rainfall.status(), rainfall.tips)
  })
}

test "a gap that crosses intervals gets a row of its own" {
  expect outline(burst(), 0, 650, 100) == [
    (:interval, 0, 100, :dry, 0),
    (:interval, 100, 300, :unknown, 0),
    (:gap, 100, 400, :measured, 4),
    (:interval, 300, 400, :at_least, 6),
    (:interval, 400, 650, :unknown, 0),
  ]
}

test "a gap inside one interval is counted there, and only there" {
  expect outline(burst(), 0, 400, 400) == [(:interval, 0, 400, :measured, 10)]
}

test "a gap isn't cut to fit the period" {
  expect outline(burst(), 200, 400, 400)
    == [(:gap, 100, 400, :measured, 4), (:interval, 200, 400, :at_least, 6)]
  expect outline(burst(), 0, 200, 400)
    == [(:interval, 0, 200, :unknown, 0), (:gap, 100, 400, :measured, 4)]
  expect outline(burst(), 0, 100, 400) == [(:interval, 0, 100, :dry, 0)]
  expect outline(burst(), 400, 500, 400) == [(:interval, 400, 500, :unknown, 0)]
}

test "a gap's doubt ends with its open part, though no tip is listed there" {
  var gauge = Gauge {}
  gauge.rain(10, 1)
  gauge.wait(65_536 + 290)
  expect outline([gauge.send()], 0, 400, 100) == [
    (:interval, 0, 100, :unknown, 0),  // Only this one notes the restart.
    (:gap, 0, 65_836, :measured, 10),
    (:interval, 100, 300, :unknown, 0),
    (:interval, 300, 400, :dry, 0),
  ]
  expect outline([gauge.send()], 300, 400, 100) == [(:interval, 300, 400, :dry, 0)]
}

test "decades of silence take one row" {
  expect outline(burst(), -midnight, 0, 1) == [(:interval, -midnight, 0, :unknown, 0)]
}

pub table Step | seconds: Int {
  odd          | 1777
  hour         | 3600
  day          | 86_400
}

// Measures every interval, with no skipping, and then joins the unknown ones.
fn plain_intervals(timeline: Timeline, period: Period) -> List<Rainfall> {
  var found = List<Rainfall>()
  for from in period.from..period.to by period.step {
    next = interval.measure(timeline, from, min(from + period.step, period.to))
    if found.last() is some(last)
        and last.status() is :unknown
        and next.status() is :unknown
        and last.notes == next.notes {
      found[found.size - 1].to = next.to
    } else {
      found.push(next)
    }
  }

  found
}

test "the rows leave out no time, and have each tip once" (events: List<Event>, step: Step) {
  (_, saved) = simulated.live_through(events)
  timelines = rebuild(saved)
  period = period_for(timelines, step.seconds, none, none) else return
  timeline = timelines[0]
  expect intervals(timeline, period) == plain_intervals(timeline, period)
  expect rows(timeline, period).sum(row => row.rainfall.tips)
    == timeline.stretches.sum(each => each.tips())
}

// Where --from or --to is: at a frame, a tip that it lists or the start of its run, or near one.
pub data End { pick: u8, offset: Offset }

pub table Offset | seconds: Int {
  exact          | 0
  just_before    | -1
  just_after     | 1
  hour_before    | -3600
  hour_after     | 3600
  days_before    | -200_000
  days_after     | 200_000
}

fn End.time(self, saved: [Frame]) -> Int {
  var times: List<Int> = [midnight]
  for frame in saved {
    times.extend([frame.started_at(), frame.sent_at])
    times.append(frame.ages.map(age => frame.sent_at - age))
  }

  times[Int(@pick) % times.size] + @offset.seconds
}

pub fn drawn_period(saved: [Frame], step: Step, ends: (End?, End?)) -> Period? {
  timelines = rebuild(saved)
  from = ends.0.map(end => end.time(saved))
  to = ends.1.map(end => end.time(saved))
  if from is some(a) and to is some(b) {
    return period_for(timelines, step.seconds, min(a, b), max(max(a, b), min(a, b) + 1))
  }

  period_for(timelines, step.seconds, from, to)
}

// Every stretch with untimed tips whose open part reaches into the period, unless one interval
// holds it.
fn plain_gaps(timeline: Timeline, period: Period) -> List<(Int, Int, Int)> {
  var found = List<(Int, Int, Int)>()
  for each in timeline.stretches {
    var touches = false, is_held = false
    for from in period.from..period.to by period.step {
      to = min(from + period.step, period.to)
      if each.from < to and from < each.open_to { touches = true }
      if from <= each.from and each.to <= to { is_held = true }
    }

    if each.untimed_tips > 0 and touches and not is_held {
      found.push((each.from, each.to, each.untimed_tips))
    }
  }

  found
}

test "in any period, the rows are those of a plain version" (
  events: List<Event>,
  step: Step,
  ends: (End?, End?),
) {
  (_, saved) = simulated.live_through(events)
  period = drawn_period(saved, step, ends) else return
  for timeline in rebuild(saved) {
    found = rows(timeline, period)
    expect found.map(row => row.rainfall.from).is_sorted()
    expect found.filter(row => row.kind is :interval).map(row => row.rainfall)
      == plain_intervals(timeline, period)

    gaps = found.filter(row => row.kind is :gap).map(row => row.rainfall)
    expect gaps.map(gap => (gap.from, gap.to, gap.tips)) == plain_gaps(timeline, period)
  }
}

// How many of the seconds after `from`, up to `to`, were in a run and before its last saved frame.
pub fn seconds_heard(saved: [Frame], from: Int, to: Int) -> Int {
  var last_of_run = Map<u16, Frame>()
  for frame in saved.sorted() { last_of_run[frame.run] = frame }
  last_of_run.values().sum(last => max(min(last.sent_at, to) - max(last.started_at(), from), 0))
}

// Checks a report against what really happened. `saved` has the true times of the frames.
fn expect_truth(found: [Row], gauge: Gauge, saved: [Frame]) {
  for row in found {
    Rainfall { from, to, tips, .. } = row.rainfall
    expect tips <= gauge.tips_between(from, to)
    if row.kind is :interval and row.rainfall.status() is :dry | :measured {
      expect tips == gauge.tips_between(from, to)
      expect seconds_heard(saved, from, to) == to - from
    }

    // A gap's tips aren't also in the intervals that lie inside it.
    inside = found.filter(other => from <= other.rainfall.from and other.rainfall.to <= to)
    expect inside.sum(other => other.rainfall.tips) <= gauge.tips_between(from, to)
  }

  first = found.map(row => row.rainfall.from).min() else panic("a report has rows")
  last = found.map(row => row.rainfall.to).max() else panic("a report has rows")
  expect found.sum(row => row.rainfall.tips) <= gauge.tips_between(first, last)
}

test "in any period, the rows tell the truth" (
  events: List<Event>,
  step: Step,
  ends: (End?, End?),
) {
  (gauge, saved) = simulated.live_through(events)
  period = drawn_period(saved, step, ends) else return
  for timeline in rebuild(saved) { expect_truth(rows(timeline, period), gauge, saved) }
}

test "no row doubts a time that the frames' histories cover, or puts old rain in it" (
  events: List<Event>,
  step: Step,
  ends: (End?, End?),
) {
  (_, saved) = simulated.live_through(events)
  period = drawn_period(saved, step, ends) else return
  for timeline in rebuild(saved) {
    for row in rows(timeline, period) {
      Rainfall { from, to, .. } = row.rainfall
      if row.kind is :gap {
        expect not simulated.histories_cover(saved, max(from, period.from), min(to, period.to))
      } else if row.rainfall.status() is :at_least | :unknown {
        // It may be several intervals joined.
        for start in from..to by period.step {
          expect not simulated.histories_cover(saved, start, min(start + period.step, to))
        }
      }
    }
  }
}

table ClockError | seconds: Int {
  right          | 0
  second_slow    | -1
  second_fast    | 1
  hours_slow     | -36_000
  hours_fast     | 36_000
  decades_slow   | -1_700_000_000
}

// One frame of each run keeps the true time, since a clock that's always wrong can't be noticed.
// Nor is the clock a little out from then on, since that setting would be believed.
fn with_clock_errors(saved: [Frame], errors: [ClockError], pick: u8) -> List<Frame> {
  List.filled_by(saved.size, i => {
    frame = saved[i]
    run = saved.filter(other => other.run == frame.run)
    right = run[Int(pick) % run.size]
    if errors.is_empty() or frame == right { return frame }
    error = errors[i % errors.size].seconds
    if frame.uptime >= right.uptime and error.abs() <= 300 { return frame }
    Frame { ..frame, sent_at: frame.sent_at + error }
  })
}

test "whenever a clock is set right or goes wrong, the rows keep to the true time" (
  events: List<Event>,
  errors: List<ClockError>,
  pick: u8,
  step: Step,
) {
  (gauge, saved) = simulated.live_through(events)
  timelines = rebuild(with_clock_errors(saved, errors, pick))
  period = period_for(timelines, step.seconds, none, none) else return
  expect_truth(rows(timelines[0], period), gauge, saved)
}
