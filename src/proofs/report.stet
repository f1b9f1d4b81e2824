// Why the rows of a report have each tip once.
part of report

// The latest start of an interval, by `at`.
spec fn boundary_before(window: Window, at: Int) -> Int {
  at - (at - window.from).floor_mod(window.step)
}

spec fn is_boundary(window: Window, at: Int) -> Bool {
  at == window.to or boundary_before(window, at) == at
}

// Whether one of the window's intervals holds all of a stretch.
spec fn is_held(each: Stretch, window: Window) -> Bool {
  window.from <= each.from
    and each.to <= min(boundary_before(window, each.from) + window.step, window.to)
}

// The tips of a stretch that are in the intervals up to the boundary `at`.
spec fn tips_counted_by(each: Stretch, window: Window, at: Int) -> Int {
  each.tip_times.count(tip => window.from < tip <= at)
    + if is_held(each, window) and each.to <= at { each.untimed_tips } else { 0 }
}

spec fn tips_in_gap_row(each: Stretch, window: Window) -> Int {
  is_touching = each.from < window.to and window.from < each.to
  if is_touching and not is_held(each, window) { each.untimed_tips } else { 0 }
}

// Whether a stretch neither begins nor lists a tip in this time.
spec fn is_quiet(each: Stretch, from: Int, to: Int) -> Bool {
  not (from <= each.from < to) and every tip in each.tip_times { not (from < tip <= to) }
}

proof fn next_is_boundary(window: Window, at: Int) {
  require boundary_before(window, at) == at
  claim boundary_before(window, at + window.step) == at + window.step
}

proof fn rounding_gives_boundary(window: Window, at: Int) {
  claim boundary_before(window, boundary_before(window, at)) == boundary_before(window, at)
  claim boundary_before(window, at) <= at
}

proof fn rounding_near_boundary(window: Window, boundary: Int, at: Int) {
  require boundary_before(window, boundary) == boundary
  claim if at < boundary { boundary_before(window, at) + window.step <= boundary }
  claim if boundary <= at < boundary + window.step { boundary_before(window, at) == boundary }
}

proof fn one_interval_counts(each: Stretch, window: Window, at: Int) {
  require window.from <= at < window.to, boundary_before(window, at) == at

  spec end = min(at + window.step, window.to)
  claim tips_counted_by(each, window, end)
    == tips_counted_by(each, window, at) + interval.certain_tips(each, at, end)

  rounding_near_boundary(window, at, each.from)
}

proof fn quiet_time_counts_nothing(each: Stretch, window: Window, at: Int, from: Int, to: Int) {
  require at <= from <= to, boundary_before(window, at) == at, is_quiet(each, at, to)
  claim tips_counted_by(each, window, to) == tips_counted_by(each, window, from)

  rounding_near_boundary(window, at, each.from)
}
