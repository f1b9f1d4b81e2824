// Why the rows of a report have each tip once.
part of report

spec fn one_if(condition: Bool) -> Int {
  if condition { 1 } else { 0 }
}

// The latest start of an interval, by `at`.
spec fn boundary_before(window: Window, at: Int) -> Int {
  at - (at - window.from).floor_mod(window.step)
}

spec fn is_boundary(window: Window, at: Int) -> Bool {
  at == window.to or boundary_before(window, at) == at
}

// Whether one of the window's intervals holds all of a stretch.
spec fn is_held(each: Stretch, window: Window) -> Bool {
  window.from <= each.from
    and each.to <= min(boundary_before(window, each.from) + window.step, window.to)
}

// The tips of a stretch that are in the intervals up to the boundary `at`.
spec fn tips_counted_by(each: Stretch, window: Window, at: Int) -> Int {
  each.tip_times.count(tip => window.from < tip <= at)
    + if is_held(each, window) and each.to <= at { each.untimed_tips } else { 0 }
}

spec fn tips_in_gap_row(each: Stretch, window: Window) -> Int {
  is_touching = meets_open_part(each, window.from, window.to)
  if is_touching and not is_held(each, window) { each.untimed_tips } else { 0 }
}

// Whether a stretch doesn't begin, end or list a tip in this time.
spec fn is_quiet(each: Stretch, from: Int, to: Int) -> Bool {
  not (from <= each.from < to) and not (from < each.to < to) and lists_no_tip(each, from, to)
}

// Whether these intervals have each second and each tip that belongs before `at`, and only once.
spec fn account_for(found: [Rainfall], timeline: Timeline, window: Window, at: Int) -> Bool {
  found.sum(each => each.tips) == timeline.stretches.sum(each => tips_counted_by(each, window, at))
    and (every each in found { is_sound_interval(each, timeline) })
    and (every second: Int {
      found.count(each => holds_second(each, second)) == one_if(window.from < second <= at)
    })
    and every each in timeline.stretches {
      each.untimed_tips == 0
        or found.count(rainfall => holds_gap(rainfall, each))
          == one_if(is_held(each, window) and each.to <= at)
    }
}

// Whether `found` has the intervals, and the gap rows of the first `done` stretches.
spec fn adds_gap_rows(
  found: [Row],
  measured: [Rainfall],
  timeline: Timeline,
  window: Window,
  done: Int,
) -> Bool {
  0 <= done <= timeline.stretches.size
    and found.sum(row => row.rainfall.tips)
      == measured.sum(each => each.tips)
        + timeline.stretches[..done].sum(each => tips_in_gap_row(each, window))
    and (every row in found { is_sound(row, timeline) })
    and (every second: Int {
      found.count(row => row.kind is :interval and holds_second(row.rainfall, second))
        == measured.count(each => holds_second(each, second))
    })
    and every i, each in timeline.stretches {
      found.count(row => holds_gap(row.rainfall, each))
        == measured.count(rainfall => holds_gap(rainfall, each))
          + one_if(i < done and tips_in_gap_row(each, window) > 0)
    }
}

// An interval adds just the tips that `measure` gives it, and ends at a boundary.
proof fn one_interval_counts(timeline: Timeline, window: Window, at: Int) {
  require window.from <= at < window.to, boundary_before(window, at) == at

  spec end = min(at + window.step, window.to)
  spec tips = timeline.stretches.sum(each => interval.certain_tips(each, at, end))
  claim is_boundary(window, end)
  claim timeline.stretches.sum(each => tips_counted_by(each, window, end))
    == timeline.stretches.sum(each => tips_counted_by(each, window, at)) + tips
  claim every each in timeline.stretches {
    interval.certain_tips(each, at, end) <= tips
      and (at <= each.from and each.to <= end) == (is_held(each, window) and at < each.to <= end)
  }
}

// The intervals that an unknown one is stretched over would have had no tips.
proof fn quiet_time_counts_nothing(
  timeline: Timeline,
  window: Window,
  at: Int,
  from: Int,
  to: Int,
) {
  require at <= from <= to, boundary_before(window, at) == at
  require every each in timeline.stretches { is_quiet(each, at, to) }
  claim timeline.stretches.sum(each => tips_counted_by(each, window, to))
    == timeline.stretches.sum(each => tips_counted_by(each, window, from))
  claim every each in timeline.stretches { not (is_held(each, window) and from < each.to <= to) }
}

proof fn gap_rows_have_the_rest(timeline: Timeline, window: Window) {
  claim timeline.stretches.sum(each => tips_to_report(each, window))
    == timeline.stretches.sum(each => tips_counted_by(each, window, window.to))
      + timeline.stretches.sum(each => tips_in_gap_row(each, window))
}

spec fn is_listed_or_dry(full: [Row], timeline: Timeline, second: Int) -> Bool {
  (any row in full {
    holds_second(row.rainfall, second) and must_be_listed(row.rainfall, timeline)
  }) or any each in timeline.stretches { rules_out_tip(each, second) }
}

// If a second's interval is left out, then its stretch is dry there, or else has a gap row.
proof fn second_is_listed_or_dry(full: [Row], timeline: Timeline, window: Window, second: Int) {
  require window.from < second <= window.to, every row in full { is_sound(row, timeline) }
  require full.count(row => row.kind is :interval and holds_second(row.rainfall, second)) == 1
  require every each in timeline.stretches {
    if each.untimed_tips > 0 and meets_open_part(each, window.from, window.to) {
      full.count(row => holds_gap(row.rainfall, each)) == 1
    }
  }

  claim is_listed_or_dry(full, timeline, second)
}
