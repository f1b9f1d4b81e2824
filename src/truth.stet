// The rules as the flood unit needs them: how a report compares with the rain that really fell.
// Nothing here runs. `rain` is the seconds in which a gauge's bucket tipped, heard or not.
part proofs/truth, proofs/alerts

import ./alert { Alert }
import ./dating
import ./frame { Frame, Time, are_one_run }
import ./interval
import ./limit { Limit }
import ./period { Period }
import ./report { Row }
import ./stretch { Stretch }
import ./tally
import ./timeline {
  Timeline, are_in_order, arrival_is_ignored, is_joined, is_undisputed, rebuild, rests_on,
}
import ./wet

// How many tips fell after `from`, up to and including `to`.
pub spec fn fell(rain: [Int], from: Int, to: Int) -> Int {
  decreases to - from
  claim 0 <= result <= max(to - from, 0)

  if to <= from {
    0
  } else {
    fell(rain, from, to - 1) + if rain.has(to) { 1 } else { 0 }
  }
}

// Whether a frame's total and ages are as legacy/gauge_frame.h describes, for a run that really
// began at `start`. The frame's own clock may be wrong.
pub spec fn counts_truly(frame: Frame, start: Int, rain: [Int]) -> Bool {
  now = start + frame.uptime
  frame.total == fell(rain, start, now) % 4096
    and (every age in frame.ages { age < frame.uptime and rain.has(now - age) })
    and every second in start + 1..=now {
      not rain.has(second)
        or (any age in frame.ages { age == now - second })
        or now - second > 65_535
        or (frame.ages.size == 6 and now - second > frame.ages[5])
    }
}

// When a saved frame's run was taken to begin, if any of it could be used.
spec fn chosen_start(timeline: Timeline, saved: Frame) -> Int? {
  dated = timeline.dated.frames
  first = try dated.first_where(each => are_one_run(each, saved) and is_undisputed(each, dated))
  first.started_at()
}

// All that's assumed of a gauge: each run's saved frames count truly, up to its last set clock, and
// its chosen date is right.
pub spec fn is_honest(timeline: Timeline, frames: [Frame], rain: [Int]) -> Bool {
  every saved in frames {
    if dating.is_up_to_last_set_clock(saved, frames)
        and chosen_start(timeline, saved) is some(start) {
      counts_truly(saved, start, rain)
    }
  }
}

// Whether a stretch lists only real tips and has no more than fell, nor fewer unless it's marked.
// After its open part, it lists them all.
spec fn is_true_to(each: Stretch, rain: [Int]) -> Bool {
  tips = each.tip_times.size + each.untimed_tips
  (every at in each.tip_times { rain.has(at) })
    and (every second in each.open_to + 1..=each.to {
      not rain.has(second) or each.tip_times.has(second)
    })
    and tips <= fell(rain, each.from, each.to)
    and (each.may_hide_wrap or tips == fell(rain, each.from, each.to))
}

// A restart creates no rain and a wrap loses none, whichever frames were saved.
pub proof fn stretches_are_true(frames: [Frame], timeline: Timeline, rain: [Int]) {
  require rebuild(frames).has(timeline), is_honest(timeline, frames, rain)
  claim every each in timeline.stretches { is_true_to(each, rain) }

  prove every each in timeline.stretches { is_true_to(each, rain) } by {
    stretch_is_true(each, timeline, frames, rain)
  }
}

spec fn is_exact(row: Row) -> Bool {
  row.kind is :interval and row.rainfall.status() is :dry | :measured
}

// No row has more rain than fell in its time, and a dry or measured interval has all of it.
pub proof fn rows_are_true(frames: [Frame], timeline: Timeline, period: Period, rain: [Int]) {
  require rebuild(frames).has(timeline), is_honest(timeline, frames, rain)
  claim every row in report.rows(timeline, period) {
    tipped = fell(rain, row.rainfall.from, row.rainfall.to)
    row.rainfall.tips <= tipped and if is_exact(row) { row.rainfall.tips == tipped }
  }

  stretches_are_true(frames, timeline, rain)
  prove every row in report.rows(timeline, period) { is_true_row(row, rain) } by {
    row_is_true(row, timeline, rain)
  }
}

// No tip is counted twice: all of the rows together have no more than fell in the time they span.
pub proof fn total_is_true(
  frames: [Frame],
  timeline: Timeline,
  period: Period,
  rain: [Int],
  from: Int,
  to: Int,
) {
  spec rows = report.rows(timeline, period)

  require rebuild(frames).has(timeline), is_honest(timeline, frames, rain)
  require from <= period.from, period.to <= to
  require every row in rows { from <= row.rainfall.from and row.rainfall.to <= to }

  claim rows.sum(row => row.rainfall.tips) <= fell(rain, from, to)

  stretches_are_true(frames, timeline, rain)
  prove every each in timeline.stretches {
    report.tips_to_report(each, period) <= interval.certain_tips(each, from, to)
  }

  certain_tips_fell(timeline.stretches, rain, from, to, to)
}

// Whether a second is between the start of a run and its frame `later`, give or take 300 seconds,
// by every set clock in that run. Only a set clock shows that the gauge was still alive by then.
spec fn is_heard_by(later: Frame, frames: [Frame], second: Int) -> Bool {
  dating.was_set(later) and every saved in frames {
    not (are_one_run(saved, later) and dating.was_set(saved))
      or saved.started_at() - 300 < second <= saved.started_at() + later.uptime + 300
  }
}

// Silence is never dry weather. Each second of a dry or measured interval is between the start of a
// run and one of its frames as they're dated, and near to that by the clocks as they were sent.
// This needs no honest gauge.
pub proof fn exact_rows_were_heard(
  frames: [Frame],
  timeline: Timeline,
  period: Period,
  second: Int,
) {
  require rebuild(frames).has(timeline)
  require any row in report.rows(timeline, period) {
    is_exact(row) and row.rainfall.from < second <= row.rainfall.to
  }

  claim any later in timeline.dated.frames {
    later.gauge == timeline.gauge
      and is_undisputed(later, timeline.dated.frames)
      and later.sent_at - later.uptime < second <= later.sent_at
  }

  claim any later in frames {
    later.gauge == timeline.gauge and is_heard_by(later, frames, second)
  }

  covered_second_was_heard(timeline, frames, second)
}

// Whether a second is in one of a gauge's dated runs, and none of that run's saved frames, up to
// its last set clock, lists a tip that far into it.
spec fn has_run_without_tip(timeline: Timeline, frames: [Frame], second: Int) -> Bool {
  any later in timeline.dated.frames {
    later.gauge == timeline.gauge
      and later.sent_at - later.uptime < second <= later.sent_at
      and every saved in frames {
        not (are_one_run(saved, later) and dating.is_up_to_last_set_clock(saved, frames))
          or every age in saved.ages { later.started_at() + saved.uptime - age != second }
      }
  }
}

// No interval is dry if a saved frame of its run lists a tip in it. This needs no honest gauge.
pub proof fn listed_tips_are_not_dry(
  frames: [Frame],
  timeline: Timeline,
  period: Period,
  second: Int,
) {
  require rebuild(frames).has(timeline)
  require any row in report.rows(timeline, period) {
    row.rainfall.status() is :dry and row.rainfall.from < second <= row.rainfall.to
  }

  claim has_run_without_tip(timeline, frames, second)

  prove every row in report.rows(timeline, period) {
    if row.rainfall.status() is :dry and row.rainfall.from < second <= row.rainfall.to {
      any each in timeline.stretches { is_dry_at(each, second) }
    }
  } by {
    dry_row_has_dry_stretches(row, timeline, second)
  }

  prove every each in timeline.stretches {
    if is_dry_at(each, second) { has_run_without_tip(timeline, frames, second) }
  } by {
    dry_stretch_is_unlisted(each, timeline, frames, second)
  }
}

// The bulletin can read unlisted time as dry. A second that the short report leaves out was heard,
// whatever the frames say, and if they're honest, no tip fell in it.
pub proof fn unlisted_time_was_dry(
  frames: [Frame],
  timeline: Timeline,
  period: Period,
  rain: [Int],
  second: Int,
) {
  require rebuild(frames).has(timeline), period.from < second <= period.to
  require every row in wet.rows(timeline, period) {
    not (row.rainfall.from < second <= row.rainfall.to)
  }

  claim any later in frames {
    later.gauge == timeline.gauge and is_heard_by(later, frames, second)
  }

  claim if is_honest(timeline, frames, rain) { not rain.has(second) }

  covered_second_was_heard(timeline, frames, second)
  if is_honest(timeline, frames, rain) {
    stretches_are_true(frames, timeline, rain)
    prove every each in timeline.stretches {
      if wet.rules_out_tip(each, second) { not rain.has(second) }
    } by {
      share_is_true(each, rain, second - 1, second)
    }
  }
}

// Whether the wettest window had at least the least, and no more than any most that's shown, so
// that `reached` isn't a false alarm and `below` misses no flood. A tip is two tenths of a
// millimeter.
spec fn is_true_alert(found: Alert, flood: Limit, from: Int, to: Int, rain: [Int]) -> Bool {
  seconds = flood.minutes * 60
  is_flood = any end in from..=to { 2 * fell(rain, end - seconds, end) >= flood.tenths }
  (if found.least is some(least) {
    any end in from..=to { fell(rain, end - seconds, end) >= least }
  })
    and (if found.most is some(most) {
      every end in from..=to { fell(rain, end - seconds, end) <= most }
    })
    and (if found.verdict is :reached { is_flood })
    and (if found.verdict is :below { not is_flood })
    and if found.reached_at is some(end) { 2 * fell(rain, end - seconds, end) >= flood.tenths }
}

pub proof fn alerts_are_true(
  frames: [Frame],
  flood: Limit,
  from: Time,
  to: Time,
  found: Alert,
  rain: [Int],
) {
  spec timelines = rebuild(frames)

  require from <= to, found == alert.check(timelines, flood, from, to)
  require every timeline in timelines {
    timeline.gauge != flood.gauge or is_honest(timeline, frames, rain)
  }

  claim is_true_alert(found, flood, from, to, rain)

  if timelines.first_where(timeline => timeline.gauge == flood.gauge) is some(timeline) {
    stretches_are_true(frames, timeline, rain)
    alert_is_true(found, timeline.stretches, flood, from, to, rain)
  }
}

// Silence is never `below`. Each second of each window is between the start of one of the gauge's
// runs and one of its saved frames. This needs no honest gauge.
pub proof fn below_was_heard(frames: [Frame], flood: Limit, from: Time, to: Time, second: Int) {
  spec timelines = rebuild(frames)

  require from <= to, from - flood.minutes * 60 < second <= to
  require alert.check(timelines, flood, from, to).verdict is :below

  claim any later in frames {
    later.gauge == flood.gauge and is_heard_by(later, frames, second)
  }

  if timelines.first_where(timeline => timeline.gauge == flood.gauge) is some(timeline) {
    covered_second_was_heard(timeline, frames, second)
  }
}

// Repeating or reordering frames changes no alert.
pub proof fn alerts_ignore_arrival(a: [Frame], b: [Frame], flood: Limit, from: Time, to: Time) {
  require from <= to, every frame in a { b.has(frame) }, every frame in b { a.has(frame) }
  claim alert.check(rebuild(a), flood, from, to) == alert.check(rebuild(b), flood, from, to)

  arrival_is_ignored(a, b)
}
