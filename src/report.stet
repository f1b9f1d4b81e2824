// Lays a gauge's timeline out as rows: one for each interval, and one for each gap that crosses
// them.

part proofs/report

import ./interval { Notes, Rainfall, Status }
import ./period { Period, boundary_before, is_boundary }
import ./stretch { Stretch, meets_open_part }
import ./timeline { Timeline }

pub type Kind = interval | gap
pub data Row { kind: Kind, rainfall: Rainfall }

// A stretch's listed tips in the period, and all of its untimed ones if any can be there.
pub spec fn tips_to_report(each: Stretch, period: Period) -> Int {
  each.tip_times.count(at => period.from < at <= period.to)
    + if meets_open_part(each, period.from, period.to) { each.untimed_tips } else { 0 }
}

spec fn lists_no_tip(each: Stretch, from: Int, to: Int) -> Bool {
  every tip in each.tip_times { not (from < tip <= to) }
}

// Whether an interval has no amount and no listed tip, or just the tips that certainly fell in it.
// It notes silence or a possible wrap just if it has any, and a gap only if it has some of the open
// part. It's only called dry or measured if all of it was heard.
pub spec fn is_sound_interval(rainfall: Rainfall, timeline: Timeline) -> Bool {
  Rainfall { from, to, tips, .. } = rainfall
  from < to
    and rainfall.notes.silence == interval.has_silence(timeline.stretches, from, to)
    and (not rainfall.notes.gap or interval.may_have_untimed_tips(timeline.stretches, from, to))
    and rainfall.notes.possible_wrap == interval.may_have_wrapped(timeline.stretches, from, to)
    and if rainfall.status() is :unknown {
      tips == 0 and every each in timeline.stretches { lists_no_tip(each, from, to) }
    } else {
      tips == timeline.stretches.sum(each => interval.certain_tips(each, from, to))
        and if rainfall.status() is :dry | :measured {
          every second in from + 1..=to {
            any each in timeline.stretches { interval.is_certain_at(each, second, from, to) }
          }
        }
    }
}

// Whether a row has a stretch's untimed tips, all of its time, and its mark for a possible wrap.
pub spec fn is_gap_of(rainfall: Rainfall, each: Stretch) -> Bool {
  rainfall.from == each.from
    and rainfall.to == each.to
    and rainfall.tips == each.untimed_tips
    and rainfall.tips > 0
    and rainfall.status() == if each.may_hide_wrap { Status.at_least } else { Status.measured }
}

pub spec fn is_sound(row: Row, timeline: Timeline) -> Bool {
  match row.kind {
    :interval => is_sound_interval(row.rainfall, timeline)
    :gap => any each in timeline.stretches { is_gap_of(row.rainfall, each) }
  }
}

pub spec fn holds_second(rainfall: Rainfall, second: Int) -> Bool {
  rainfall.from < second <= rainfall.to
}

// Whether a row counts a stretch's untimed tips.
pub spec fn holds_gap(rainfall: Rainfall, each: Stretch) -> Bool {
  rainfall.tips > 0 and rainfall.from <= each.from and each.to <= rainfall.to
}

// In order of their starts.
pub fn rows(timeline: Timeline, period: Period) -> List<Row> {
  // No tip is counted twice, and none is lost.
  claim result.sum(row => row.rainfall.tips)
    == timeline.stretches.sum(each => tips_to_report(each, period))

  claim every row in result { is_sound(row, timeline) }

  // The interval rows have each second of the period once, and no others.
  claim every second: Int {
    result.count(row => row.kind is :interval and holds_second(row.rainfall, second))
      == if period.from < second <= period.to { 1 } else { 0 }
  }

  // Untimed tips that may be in the period are in just one row, which holds their whole gap.
  // Any others are in no row.
  claim every each in timeline.stretches {
    if each.untimed_tips > 0 {
      result.count(row => holds_gap(row.rainfall, each))
        == if meets_open_part(each, period.from, period.to) { 1 } else { 0 }
    }
  }

  measured = intervals(timeline, period)
  var found = measured.map(rainfall => Row { kind: :interval, rainfall })
  for i, each in timeline.stretches {
    invariant adds_gap_rows(found, measured, timeline, period, i)

    if needs_gap_row(each, period) { found.push(gap_row(each)) }
  }

  proof gap_rows_have_the_rest(timeline, period)
  found.sort_by(row => row.rainfall.from)
  found
}

// Whether a stretch has untimed tips that may be in the period, but that no interval can count.
fn needs_gap_row(each: Stretch, period: Period) -> Bool {
  claim result == (tips_in_gap_row(each, period) > 0)

  if each.untimed_tips == 0 or not each.is_open_during(period.from, period.to) { return false }
  start = max(period.round_down(each.from), period.from)
  not each.is_within(start, period.end_of_interval(start))
}

fn gap_row(each: Stretch) -> Row {
  // The row spans the whole gap, even where that's outside the period.
  claim result.rainfall.from == each.from and result.rainfall.to == each.to
  claim result.rainfall.tips == each.untimed_tips

  notes = Notes { possible_wrap: each.may_hide_wrap }
  Row {
    kind: :gap,
    rainfall: Rainfall { from: each.from, to: each.to, tips: each.untimed_tips, notes },
  }
}

// What the interval rows say, in order.
fn intervals(timeline: Timeline, period: Period) -> List<Rainfall> {
  // Every interval that has an amount is just as `measure` gave it.
  claim every each in result {
    each.status() is :unknown
      or (each.from < each.to and each == interval.measure(timeline, each.from, each.to))
  }

  claim account_for(result, timeline, period, period.to)

  var found = List<Rainfall>(), at = period.from
  while at < period.to {
    invariant period.from <= at <= period.to and is_boundary(period, at)
    invariant if found.last() is some(last) { last.to == at }
    invariant account_for(found, timeline, period, at)

    next = measure_from(timeline, period, at)
    at = next.to
    push_or_join(edit found, next)
  }

  found
}

// Neighboring intervals that are unknown for the same reasons are joined, so that a frame from a
// clock that's years out doesn't give years of rows.
fn push_or_join(edit found: List<Rainfall>, next: Rainfall) {
  if edit found.last() is some(last)
      and last.status() is :unknown
      and next.status() is :unknown
      and last.notes == next.notes {
    last.to = next.to
  } else {
    found.push(next)
  }
}

// Measures the interval that starts at `at`. An unknown one takes in those after it that are sure
// to be the same, so that years of them don't have to be measured one by one.
fn measure_from(timeline: Timeline, period: Period, at: Int) -> Rainfall {
  proved require period.from <= at < period.to, is_boundary(period, at)
  claim accounts_from(result, timeline, period, at)
  claim result.status() is :unknown or result == interval.measure(timeline, at, result.to)

  measured = interval.measure(timeline, at, period.end_of_interval(at))
  proof one_interval_counts(timeline, period, at)
  if measured.status() is not :unknown { return measured }

  // Up to the next change, the time is all silence, or all on one side of the end of one stretch's
  // open part. It has no listed tip, no restart and no whole gap, and `measure` looks at nothing
  // else. So each whole interval in it has the same notes as this one, and no tips.
  quiet_to = period.round_down(min(next_change(timeline, at) else period.to, period.to))
  if quiet_to <= measured.to { return measured }

  proof quiet_time_counts_nothing(timeline, period, at, measured.to, quiet_to)
  Rainfall { ..measured, to: quiet_to }
}

// How far past `at` the timeline goes with no tip and no start or end of a stretch or its open
// part. It's none if there's only silence after `at`.
fn next_change(timeline: Timeline, at: Int) -> Int? {
  claim every each in timeline.stretches {
    if result is some(change) { is_quiet(each, at, change) } else { each.to <= at }
  }

  each = try timeline.stretches.get(timeline.stretches.partition_point(each => each.to <= at))
  if each.from >= at { return each.from }
  if each.open_to > at { return each.open_to }
  next_tip = each.tip_times.filter(tip => tip > at).min() else return each.to
  next_tip - 1
}
