import ./interval { Notes }
import ./report { End, Step, drawn_period, seconds_heard }
import ./simulated { Event, Gauge, burst, midnight }
import ./timeline { rebuild }

test "the short report lists a gap's time by its gap row alone" {
  timeline = rebuild(burst())[0]
  found = rows(timeline, Period { from: midnight, to: midnight + 400, step: 100 })
  expect found.map(row => (row.kind, row.rainfall.tips)) == [(:gap, 4), (:interval, 6)]
}

// The total goes up by just the six tips that are listed, so the wrap has no gap row. With ten
// tips before it, its first interval also has some of another gap's open part.
test "the short report keeps a possible wrap that no gap row marks" {
  var gauge = Gauge {}
  tips_before = each(0, 10)
  gauge.rain(tips_before, 1)
  gauge.wait(65_636 - tips_before)
  before = gauge.send()
  gauge.rain(4096 + 6, 1)

  timeline = rebuild([before, gauge.send()])[0]
  period = Period { from: midnight + 50, to: midnight + 69_000, step: 69_000 }
  notes = Notes { gap: tips_before > 0, possible_wrap: true }
  expect rows(timeline, period).filter(row => row.kind is :interval).map(row => row.rainfall)
    == [Rainfall { from: period.from, to: period.to, tips: 0, notes }]
}

// The parts of the period that none of these rows lists. They're in order of their starts.
fn unlisted(found: [Row], period: Period) -> List<(Int, Int)> {
  var parts = List<(Int, Int)>(), at = period.from
  for row in found {
    if at < row.rainfall.from { parts.push((at, row.rainfall.from)) }
    at = max(at, row.rainfall.to)
  }

  if at < period.to { parts.push((at, period.to)) }
  parts
}

test "the short report has all the rain, and just the other rows that keep it true" (
  events: List<Event>,
  step: Step,
  ends: (End?, End?),
) {
  (gauge, saved) = simulated.live_through(events)
  period = drawn_period(saved, step, ends) else return
  for timeline in rebuild(saved) {
    found = rows(timeline, period)
    expect found
      == report.rows(timeline, period).filter(row => row.rainfall.tips > 0 or found.has(row))
    for (from, to) in unlisted(found, period) {
      expect gauge.tips_between(from, to) == 0
      expect seconds_heard(saved, from, to) == to - from
    }

    for kept in found.filter(row => row.rainfall.tips == 0) {
      expect unlisted(found.filter(row => row != kept), period)
        .any(((from, to)) => interval.measure(timeline, from, to).status() is not :dry)
    }
  }
}
