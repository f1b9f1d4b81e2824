import ./frame { Frame }
import ./simulated { Event, burst, midnight }

fn checked(
  frames: [Frame],
  minutes: interval.Minutes,
  tenths: limit.Tenths,
  from: Int,
  to: Int,
) -> Alert {
  flood = Limit { gauge: 7, name: "", minutes, tenths }
  check(timeline.rebuild(frames), flood, midnight + from, midnight + to)
}

fn verdict_on_burst(tenths: limit.Tenths, to: Int) -> Verdict {
  checked(burst(), 1, tenths, 60, to).verdict
}

// A minute had at least 1.2 mm and at most 2.0, and the silence begins after 400 seconds.
test verdict_on_burst {
  12, 400 => :reached
  13, 400 => :possible
  20, 400 => :possible
  21, 400 => :below
  12, 401 => :reached
  20, 401 => :possible
  21, 401 => :unknown
}

test "a gauge that was never heard is silent throughout, whichever others were" {
  others = [Frame { ..burst()[1], gauge: each(6, 8) }]
  expect checked(others, 1, 1, 60, 400) == Alert {
    verdict: :unknown,
    least: none,
    most: none,
    peak_end: none,
    reached_at: none,
    silent_seconds: 400,
    notes: Notes { silence: true },
  }
}

test "the windows can start before 1970" {
  expect checked(burst(), 527_040, 1, -midnight, 400).silent_seconds == 527_040 * 60 + midnight
}

test "an alert is true to the rain that fell" (
  events: List<Event>,
  length: u8,
  tenths: limit.Tenths,
  from: u16,
  span: u8,
) {
  (gauge, saved) = simulated.live_through(events)
  minutes = Int(length) + 1
  to = from + 8 * Int(span)
  found = checked(saved, minutes, tenths, from, to)
  var wettest = 0
  for end in midnight + Int(from)..=midnight + to {
    wettest = max(wettest, gauge.tips_between(end - minutes * 60, end))
  }

  expect (found.least else 0) <= wettest
  if found.most is some(most) { expect wettest <= most }
  expect if wettest * 2 >= tenths {
    found.verdict is not :below
  } else {
    found.verdict is not :reached
  }

  expect found.notes.silence == (found.silent_seconds > 0)
}

test "an alert is exact if a frame's history covers its windows, whatever fell before" (
  events: List<Event>,
  length: u8,
  tenths: limit.Tenths,
) {
  (gauge, saved) = simulated.live_through(events)
  for frame in Set.of(saved) {
    start = simulated.history_start(frame)
    minutes = min(Int(length) + 1, (frame.sent_at - start) / 60)
    if minutes == 0 { continue }

    first = start + minutes * 60
    ends = [first] + gauge.tip_times.filter(at => first < at <= frame.sent_at)
    wettest = ends.map(end => gauge.tips_between(end - minutes * 60, end)).max() else 0
    found = checked(saved, minutes, tenths, first - midnight, frame.sent_at - midnight)
    expect (found.least, found.most) == (some(wettest), some(wettest))
    expect found.verdict == if wettest * 2 >= tenths { Verdict.reached } else { Verdict.below }
  }
}
