import ./interval { Status }
import ./simulated { Event, Gauge, midnight }

fn outline(frames: [Frame], from: Int, to: Int, step: Int) -> List<(Kind, Int, Int, Status, Int)> {
  window = Window { from: midnight + from, to: midnight + to, step }
  rows(timeline.rebuild(frames)[0], window).map(row => {
    rainfall = row.rainfall
    (row.kind, rainfall.from - midnight, rainfall.to - midnight, rainfall.status(), rainfall.tips)
  })
}

// Ten tips between frames at 100 and 400 seconds. The six that are listed are at 350 to 400.
fn burst() -> List<Frame> {
  var gauge = Gauge {}
  gauge.wait(100)
  before = gauge.send()
  gauge.wait(200)
  gauge.rain(10, 10)
  [before, gauge.send()]
}

test "a gap that crosses intervals gets a row of its own" {
  expect outline(burst(), 0, 650, 100) == [
    (:interval, 0, 100, :dry, 0),
    (:interval, 100, 300, :unknown, 0),
    (:gap, 100, 400, :measured, 4),
    (:interval, 300, 400, :at_least, 6),
    (:interval, 400, 650, :unknown, 0),
  ]
}

test "a gap inside one interval is counted there, and only there" {
  expect outline(burst(), 0, 400, 400) == [(:interval, 0, 400, :measured, 10)]
}

test "a gap isn't cut to fit the window" {
  expect outline(burst(), 200, 400, 400)
    == [(:gap, 100, 400, :measured, 4), (:interval, 200, 400, :at_least, 6)]
  expect outline(burst(), 0, 200, 400)
    == [(:interval, 0, 200, :unknown, 0), (:gap, 100, 400, :measured, 4)]
  expect outline(burst(), 0, 100, 400) == [(:interval, 0, 100, :dry, 0)]
  expect outline(burst(), 400, 500, 400) == [(:interval, 400, 500, :unknown, 0)]
}

test "decades of silence take one row" {
  expect outline(burst(), -midnight, 0, 1) == [(:interval, -midnight, 0, :unknown, 0)]
}

test "the window takes in every frame, unless its ends are given" {
  ends = each(
    (none, none, 0, 420),
    (some(30), none, 30, 450),
    (some(1000), none, 1000, 1060),
    (none, some(90), 0, 90),
    (none, some(0), -60, 0),
    (some(5), some(6), 5, 6),
  )

  (from, to, start, end) = ends
  expect window_for(burst(), 60, from.map(at => midnight + at), to.map(at => midnight + at))
    == Window { from: midnight + start, to: midnight + end, step: 60 }
  expect window_for([], 60, none, none) is none
}

table Step | seconds: Int {
  odd      | 1777
  hour     | 3600
  day      | 86_400
}

// Measures every interval, with no skipping, and then joins the unknown ones.
fn plain_intervals(heard: Timeline, window: Window) -> List<Rainfall> {
  var found = List<Rainfall>()
  for from in window.from..window.to by window.step {
    next = interval.measure(heard, from, min(from + window.step, window.to))
    if found.last() is some(last)
        and last.status() is :unknown
        and next.status() is :unknown
        and last.notes == next.notes {
      found[found.size - 1].to = next.to
    } else {
      found.push(next)
    }
  }

  found
}

test "the rows leave out no time, and have each tip once" (events: List<Event>, step: Step) {
  (_, saved) = simulated.live_through(events)
  window = window_for(saved, step.seconds, none, none) else return
  heard = timeline.rebuild(saved)[0]
  expect intervals(heard, window) == plain_intervals(heard, window)
  expect rows(heard, window).sum(row => row.rainfall.tips)
    == heard.stretches.sum(each => each.tips())
}
