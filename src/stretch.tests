import ./simulated { Gauge, Weather, midnight }

test "a tip that both frames list is counted once" {
  var gauge = Gauge {}
  gauge.rain(2, 10)
  earlier = gauge.send()
  gauge.rain(1, 100)
  gauge.wait(5)
  expect gauge.send().ages == [5, 105, 115]
  expect between(earlier, gauge.send()) == Stretch {
    run: 1,
    from: midnight + 20,
    to: midnight + 125,
    open_to: midnight + 20,
    starts_run: false,
    tip_times: [midnight + 120],
    untimed_tips: 0,
    may_hide_wrap: false,
  }
}

test "a wrap loses no rain, and the tips that aren't listed belong to the whole gap" {
  var gauge = Gauge {}
  gauge.rain(4090, 1)
  earlier = gauge.send()
  gauge.rain(10, 60)
  expect gauge.send().total == 4

  gap = between(earlier, gauge.send())
  expect (gap.from, gap.to) == (earlier.sent_at, gauge.send().sent_at)
  expect (gap.tip_times.size, gap.untimed_tips, gap.may_hide_wrap) == (6, 4, false)
}

test "a stretch is marked just when a whole turn of the counter fits in it" {
  unlisted = each(4095, 4096)
  var stormy = Gauge {}, quiet = Gauge {}
  stormy.wait(unlisted)
  stormy.rain(6, 1)
  quiet.wait(65_536 + unlisted)
  expect since_start(stormy.send()).may_hide_wrap == (unlisted == 4096)
  expect since_start(quiet.send()).may_hide_wrap == (unlisted == 4096)
}

test "frames that can't both be true are refused" {
  var gauge = Gauge {}
  gauge.rain(3, 10)
  earlier = gauge.send()
  gauge.rain(1, 100)
  later = gauge.send()
  expect between(earlier, Frame { ..later, ages: [0, 101, 110, 120] }) fails :history_differs
  expect between(earlier, Frame { ..later, ages: [0] }) fails :history_differs
  expect between(earlier, Frame { ..later, total: each(0, 3, 5) }) fails :total_differs
}

test "untimed tips can fill the seconds that the history doesn't reach, and no more" {
  room = each(0, 1, 2, 100, 4094)
  var stormy = Gauge {}, quiet = Gauge {}
  stormy.rain(room + 6, 1)
  quiet.rain(room, 1)
  quiet.wait(65_536)
  full = each(stormy.send(), quiet.send())
  expect since_start(full).untimed_tips == room
  expect since_start(full).open_to == midnight + room
  expect since_start(Frame { ..full, total: (full.total + 1) % 4096 }) fails :total_differs
}

test "a history confirms a stretch only if it reaches back to its first second" {
  var gauge = Gauge {}
  gauge.wait(100)
  dry = since_start(gauge.send())
  gauge.wait(65_436)
  expect dry.is_confirmed_by(gauge.send())
  gauge.wait(1)
  expect not dry.is_confirmed_by(gauge.send())
}

test "a stretch tells the truth about any weather" (before: List<Weather>, during: List<Weather>) {
  var gauge = Gauge {}
  for weather in before { gauge.undergo(weather) }
  earlier = gauge.send()
  for weather in during { gauge.undergo(weather) }
  if during.is_empty() { return }

  found = between(earlier, gauge.send())
  tipped = gauge.tips_between(found.from, found.to)
  expect found.tip_times == gauge.tip_times.last_items(found.tip_times.size).reversed()
  expect gauge.tips_between(found.open_to, found.to) == found.tip_times.size
  expect found.tips() == tipped or (found.may_hide_wrap and found.tips() < tipped)
  expect found.untimed_tips > 0 or found.may_hide_wrap or found.tip_times.size == tipped
}
