// Lays a gauge's timeline out as rows: one for each interval, and one for each gap that crosses
// them.

part proofs/report

import ./frame { Frame }
import ./interval { Notes, Rainfall }
import ./stretch { Stretch }
import ./timeline { Timeline }

// The time that a report covers, cut into intervals of `step` seconds. The last may be shorter.
pub data Window { from: Int, to: Int, step: Int } where from < to and step > 0

pub type Kind = interval | gap
pub data Row { kind: Kind, rainfall: Rainfall }

// An end that isn't given is the nearest that takes in every frame's run, or at least one interval.
// It's shared by all the gauges, so one that goes quiet is seen to.
pub fn window_for(frames: [Frame], step: Int, from: Int?, to: Int?) -> Window? {
  require step > 0, if from is some(a) and to is some(b) { a < b }

  start = from else {
    earliest = try frames.map(heard => heard.started_at()).min()
    latest_start = if to is some(end) { min(earliest, end - 1) } else { earliest }
    latest_start.floor_div(step) * step
  }

  end = to else {
    latest = try frames.map(heard => Int(heard.sent_at)).max()
    start + max((latest - start).ceil_div(step), 1) * step
  }

  Window { from: start, to: end, step }
}

// The start of the interval that holds the second after `at`.
fn Window.round_down(self, at: Int) -> Int {
  claim result == boundary_before(self, at)

  at - (at - @from).floor_mod(@step)
}

fn Window.end_of_interval(self, start: Int) -> Int { min(start + @step, @to) }

// A stretch's listed tips in the window, and all of its untimed ones if any of it is in the window.
pub spec fn tips_to_report(each: Stretch, window: Window) -> Int {
  each.tip_times.count(at => window.from < at <= window.to)
    + if each.from < window.to and window.from < each.to { each.untimed_tips } else { 0 }
}

// In order of their starts.
pub fn rows(heard: Timeline, window: Window) -> List<Row> {
  // No tip is counted twice, and none is lost.
  claim result.sum(row => row.rainfall.tips)
    == heard.stretches.sum(each => tips_to_report(each, window))

  measured = intervals(heard, window)
  var found = measured.map(rainfall => Row { kind: :interval, rainfall })
  for i, each in heard.stretches {
    invariant found.sum(row => row.rainfall.tips)
      == measured.sum(r => r.tips) + heard.stretches[..i].sum(s => tips_in_gap_row(s, window))

    if needs_gap_row(each, window) { found.push(gap_row(each)) }
  }

  prove every each in heard.stretches {
    tips_to_report(each, window)
      == tips_counted_by(each, window, window.to) + tips_in_gap_row(each, window)
  }

  found.sort_by(row => row.rainfall.from)
  found
}

// Whether a stretch has untimed tips that may be in the window, but that no interval can count.
fn needs_gap_row(each: Stretch, window: Window) -> Bool {
  claim result == (tips_in_gap_row(each, window) > 0)

  if each.untimed_tips == 0 or each.to <= window.from or each.from >= window.to { return false }
  start = max(window.round_down(each.from), window.from)
  not each.is_within(start, window.end_of_interval(start))
}

fn gap_row(each: Stretch) -> Row {
  // The row spans the whole gap, even where that's outside the window.
  claim result.rainfall.from == each.from and result.rainfall.to == each.to
  claim result.rainfall.tips == each.untimed_tips

  notes = Notes { possible_wrap: each.may_hide_wrap }
  Row {
    kind: :gap,
    rainfall: Rainfall { from: each.from, to: each.to, tips: each.untimed_tips, notes },
  }
}

// Neighboring intervals that are unknown for the same reasons are joined, so that a frame from a
// clock that's years out doesn't give years of rows.
fn intervals(heard: Timeline, window: Window) -> List<Rainfall> {
  // Every interval that has an amount is just as `measure` gave it.
  claim every each in result {
    each.status() is :unknown
      or (each.from < each.to and each == interval.measure(heard, each.from, each.to))
  }

  claim result.sum(each => each.tips)
    == heard.stretches.sum(each => tips_counted_by(each, window, window.to))

  var found = List<Rainfall>(), at = window.from
  while at < window.to {
    invariant window.from <= at <= window.to and is_boundary(window, at)
    invariant found.sum(each => each.tips)
      == heard.stretches.sum(each => tips_counted_by(each, window, at))
    invariant every each in found { each.tips >= 0 }

    var next = interval.measure(heard, at, window.end_of_interval(at))
    spec end = next.to
    prove every each in heard.stretches {
      tips_counted_by(each, window, end)
        == tips_counted_by(each, window, at) + interval.certain_tips(each, at, end)
    } by {
      one_interval_counts(each, window, at)
    }

    proof next_is_boundary(window, at)
    prove found.sum(each => each.tips) + next.tips
      == heard.stretches.sum(each => tips_counted_by(each, window, end))
    if next.status() is :unknown {
      quiet_to = min(next_change(heard, at) else window.to, window.to)
      next.to = max(next.to, window.round_down(quiet_to))
      proof rounding_gives_boundary(window, quiet_to)
      prove every each in heard.stretches {
        tips_counted_by(each, window, next.to) == tips_counted_by(each, window, end)
      } by {
        if next.to > end { quiet_time_counts_nothing(each, window, at, end, next.to) }
      }

      if found.last() is some(last) and last.status() is :unknown and last.notes == next.notes {
        next.from = last.from
        _ = found.pop()
      }
    }

    at = next.to
    found.push(next)
  }

  found
}

// How far past `at` the timeline goes with no tip and no start or end of a stretch.
fn next_change(heard: Timeline, at: Int) -> Int? {
  claim every each in heard.stretches {
    if result is some(change) { is_quiet(each, at, change) } else { each.to <= at }
  }

  each = try heard.stretches.get(heard.stretches.partition_point(each => each.to <= at))
  if each.from >= at { return each.from }
  next_tip = each.tip_times.filter(tip => tip > at).min() else return each.to
  next_tip - 1
}
