// Why the rows of a report have each tip once.
part of report

spec fn one_if(condition: Bool) -> Int {
  if condition { 1 } else { 0 }
}

// Whether one of the period's intervals holds all of a stretch.
spec fn is_held(each: Stretch, period: Period) -> Bool {
  period.from <= each.from
    and each.to <= min(boundary_before(period, each.from) + period.step, period.to)
}

// The tips of a stretch that are in the intervals up to the boundary `at`.
spec fn tips_counted_by(each: Stretch, period: Period, at: Int) -> Int {
  each.tip_times.count(tip => period.from < tip <= at)
    + if is_held(each, period) and each.to <= at { each.untimed_tips } else { 0 }
}

spec fn tips_in_gap_row(each: Stretch, period: Period) -> Int {
  is_touching = meets_open_part(each, period.from, period.to)
  if is_touching and not is_held(each, period) { each.untimed_tips } else { 0 }
}

// Whether a stretch doesn't begin, end or list a tip in this time.
spec fn is_quiet(each: Stretch, from: Int, to: Int) -> Bool {
  not (from <= each.from < to) and not (from < each.to < to) and lists_no_tip(each, from, to)
}

// Whether these intervals have each second and each tip that belongs before `at`, and only once.
spec fn account_for(found: [Rainfall], timeline: Timeline, period: Period, at: Int) -> Bool {
  found.sum(each => each.tips) == timeline.stretches.sum(each => tips_counted_by(each, period, at))
    and (every each in found { is_sound_interval(each, timeline) })
    and (every second: Int {
      found.count(each => holds_second(each, second)) == one_if(period.from < second <= at)
    })
    and every each in timeline.stretches {
      each.untimed_tips == 0
        or found.count(rainfall => holds_gap(rainfall, each))
          == one_if(is_held(each, period) and each.to <= at)
    }
}

// Whether `next` does the same for the time from `at` to a later boundary.
spec fn accounts_from(next: Rainfall, timeline: Timeline, period: Period, at: Int) -> Bool {
  next.from == at
    and at < next.to <= period.to
    and is_boundary(period, next.to)
    and is_sound_interval(next, timeline)
    and timeline.stretches.sum(each => tips_counted_by(each, period, next.to))
      == timeline.stretches.sum(each => tips_counted_by(each, period, at)) + next.tips
    and every each in timeline.stretches {
      each.untimed_tips == 0
        or holds_gap(next, each) == (is_held(each, period) and at < each.to <= next.to)
    }
}

// Whether `found` has the intervals, and the gap rows of the first `done` stretches.
spec fn adds_gap_rows(
  found: [Row],
  measured: [Rainfall],
  timeline: Timeline,
  period: Period,
  done: Int,
) -> Bool {
  0 <= done <= timeline.stretches.size
    and found.sum(row => row.rainfall.tips)
      == measured.sum(each => each.tips)
        + timeline.stretches[..done].sum(each => tips_in_gap_row(each, period))
    and (every row in found { is_sound(row, timeline) })
    and (every second: Int {
      found.count(row => row.kind is :interval and holds_second(row.rainfall, second))
        == measured.count(each => holds_second(each, second))
    })
    and every i, each in timeline.stretches {
      found.count(row => holds_gap(row.rainfall, each))
        == measured.count(rainfall => holds_gap(rainfall, each))
          + one_if(i < done and tips_in_gap_row(each, period) > 0)
    }
}

// An interval adds just the tips that `measure` gives it, and ends at a boundary.
proof fn one_interval_counts(timeline: Timeline, period: Period, at: Int) {
  require period.from <= at < period.to, boundary_before(period, at) == at

  spec end = min(at + period.step, period.to)
  spec tips = timeline.stretches.sum(each => interval.certain_tips(each, at, end))
  claim is_boundary(period, end)
  claim timeline.stretches.sum(each => tips_counted_by(each, period, end))
    == timeline.stretches.sum(each => tips_counted_by(each, period, at)) + tips
  claim every each in timeline.stretches {
    interval.certain_tips(each, at, end) <= tips
      and (at <= each.from and each.to <= end) == (is_held(each, period) and at < each.to <= end)
  }
}

// The intervals that an unknown one is stretched over would have had no tips.
proof fn quiet_time_counts_nothing(
  timeline: Timeline,
  period: Period,
  at: Int,
  from: Int,
  to: Int,
) {
  require at <= from <= to, boundary_before(period, at) == at
  require every each in timeline.stretches { is_quiet(each, at, to) }
  claim timeline.stretches.sum(each => tips_counted_by(each, period, to))
    == timeline.stretches.sum(each => tips_counted_by(each, period, from))
  claim every each in timeline.stretches { not (is_held(each, period) and from < each.to <= to) }
}

proof fn gap_rows_have_the_rest(timeline: Timeline, period: Period) {
  claim timeline.stretches.sum(each => tips_to_report(each, period))
    == timeline.stretches.sum(each => tips_counted_by(each, period, period.to))
      + timeline.stretches.sum(each => tips_in_gap_row(each, period))
}
