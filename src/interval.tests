import ./frame { Frame }
import ./simulated { Event, Gauge, midnight }
import ./timeline { rebuild }

fn measured(frames: [Frame], from: Int, to: Int) -> (Status, Int, Notes) {
  rainfall = measure(rebuild(frames)[0], midnight + from, midnight + to)
  (rainfall.status(), rainfall.tips, rainfall.notes)
}

test "a tip on a boundary belongs to the interval that ends there" {
  var gauge = Gauge {}
  gauge.rain(1, 120)
  gauge.wait(60)
  expect measured([gauge.send()], 60, 120) == (:measured, 1, Notes {})
  expect measured([gauge.send()], 120, 180) == (:dry, 0, Notes {})
}

test "one second of silence keeps an interval from being dry" {
  var gauge = Gauge {}
  gauge.wait(100)
  before = gauge.send()
  gauge.wait(1)
  gauge.restart()
  gauge.wait(99)
  frames = [before, gauge.send()]
  expect measured(frames, 0, 100) == (:dry, 0, Notes { restart: true })
  expect measured(frames, 50, 150) == (:unknown, 0, Notes { silence: true, restart: true })
  expect measured(frames, 150, 201) == (:unknown, 0, Notes { silence: true })
  expect measured(frames, -1, 0) == (:unknown, 0, Notes { silence: true })
}

test "untimed tips count only in an interval that holds their whole gap" {
  var gauge = Gauge {}
  gauge.wait(100)
  before = gauge.send()
  gauge.rain(10, 10)
  frames = [before, gauge.send()]
  expect measured(frames, 100, 200) == (:measured, 10, Notes {})
  expect measured(frames, 101, 200) == (:at_least, 6, Notes { gap: true })
  expect measured(frames, 100, 199) == (:at_least, 5, Notes { gap: true })
  expect measured(frames, 100, 120) == (:unknown, 0, Notes { gap: true })
}

test "an unchanged total doesn't make a long silence dry" {
  var gauge = Gauge {}
  gauge.rain(4096, 20)
  gauge.wait(70_000)
  expect gauge.send().total == 0 and gauge.send().ages.is_empty()
  expect measured([gauge.send()], 3600, 7200) == (:unknown, 0, Notes { possible_wrap: true })
}

test "an interval never has more rain than fell, nor less unless it's marked" (
  events: List<Event>,
  picks: (u16, u16),
  nudges: (i8, i8),
) {
  (gauge, saved) = simulated.live_through(events)
  times = [midnight] + saved.map(frame => frame.sent_at)
  a = times[Int(picks.0) % times.size] + nudges.0
  b = times[Int(picks.1) % times.size] + nudges.1
  for timeline in rebuild(saved) {
    rainfall = measure(timeline, min(a, b), max(a, b) + 1)
    tipped = gauge.tips_between(rainfall.from, rainfall.to)
    expect rainfall.tips <= tipped
    if rainfall.status() is :dry | :measured { expect rainfall.tips == tipped }
  }
}
