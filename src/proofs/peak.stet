// Why only the turning points have to be tried. Everywhere else, each stretch's share of a window
// is convex in the window's end. So their sum is too, and it can't have a peak there.
part of peak

spec fn has_end_turns(ends: [Int], each: Stretch, seconds: Int) -> Bool {
  (every at in each.tip_times { ends.has(at) })
    and (each.untimed_tips == 0
      or (ends.has(each.to) and ends.has(each.from + min(each.untimed_tips, seconds))))
}

spec fn has_start_turns(ends: [Int], each: Stretch, seconds: Int) -> Bool {
  (every at in each.tip_times { ends.has(at - 1 + seconds) })
    and (each.untimed_tips == 0
      or (ends.has(each.from + seconds)
        and ends.has(each.open_to - min(each.untimed_tips, seconds) + seconds)))
}

spec fn turns_at(each: Stretch, seconds: Int, end: Int) -> Bool {
  fitting = min(each.untimed_tips, seconds)
  start = end - seconds
  (any at in each.tip_times { end == at or start == at - 1 })
    or (each.untimed_tips > 0
      and (end == each.to
        or end == each.from + fitting
        or start == each.from
        or start == each.open_to - fitting))
}

spec fn are_turning_points(ends: [Int], stretches: [Stretch], windows: Windows) -> Bool {
  ends.has(windows.first_end)
    and ends.has(windows.last_end)
    and (every end in ends { windows.first_end <= end <= windows.last_end })
    and every end in windows.first_end..=windows.last_end {
      ends.has(end) or every each in stretches { not turns_at(each, windows.seconds, end) }
    }
}

// Whether `found` takes in the windows with these ends, and has nothing that no window has.
spec fn is_peak_of(
  found: Peak,
  ends: [Int],
  stretches: [Stretch],
  windows: Windows,
  limit_tips: Int,
) -> Bool {
  seconds = windows.seconds
  first = windows.first_end
  last = windows.last_end
  (found.end == first or ends.has(found.end))
    and least_at(stretches, seconds, found.end) >= found.least
    and (found.most == 0 or any end in ends { most_at(stretches, seconds, end) == found.most })
    and (if found.reached_at is some(at) {
      first <= at <= last and least_at(stretches, seconds, at) >= limit_tips
    })
    and every end in ends {
      least = least_at(stretches, seconds, end)
      (least < found.least or (least == found.least and found.end <= end))
        and most_at(stretches, seconds, end) <= found.most
        and (least < limit_tips or (found.reached_at is some(at) and at <= end))
    }
}

proof fn share_is_convex(each: Stretch, seconds: Int, end: Int) {
  spec start = end - seconds

  require seconds > 0, not turns_at(each, seconds, end)

  claim 2 * tally.least_of(each, start, end)
    <= tally.least_of(each, start - 1, end - 1) + tally.least_of(each, start + 1, end + 1)
  claim 2 * tally.most_of(each, start, end)
    <= tally.most_of(each, start - 1, end - 1) + tally.most_of(each, start + 1, end + 1)
}

proof fn amounts_are_convex(stretches: [Stretch], seconds: Int, end: Int) {
  require seconds > 0, every each in stretches { not turns_at(each, seconds, end) }
  decreases stretches.size

  claim 2 * least_at(stretches, seconds, end)
    <= least_at(stretches, seconds, end - 1) + least_at(stretches, seconds, end + 1)
  claim 2 * most_at(stretches, seconds, end)
    <= most_at(stretches, seconds, end - 1) + most_at(stretches, seconds, end + 1)

  if stretches.last() is some(last) {
    amounts_are_convex(stretches[..stretches.size - 1], seconds, end)
    share_is_convex(last, seconds, end)
  }
}

// An amount that's convex wherever it has reached a bound can only go on rising from there.
proof fn keeps_rising(amount: fn(Int) -> Int, bound: Int, first: Int, last: Int) {
  require first >= last or amount(first) < bound
  require every end in first + 1..last {
    amount(end) < bound or 2 * amount(end) <= amount(end - 1) + amount(end + 1)
  }

  decreases last - first

  claim every end in first..last { amount(end) < bound or amount(end) < amount(last) }

  if first + 1 < last { keeps_rising(amount, bound, first, last - 1) }
}

proof fn least_stays_under(
  bound: Int,
  until: Int,
  ends: [Int],
  stretches: [Stretch],
  windows: Windows,
) {
  spec seconds = windows.seconds

  require are_turning_points(ends, stretches, windows), until <= windows.last_end
  require every end in ends { end >= until or least_at(stretches, seconds, end) < bound }
  require least_at(stretches, seconds, until) <= bound

  claim every end in windows.first_end..until { least_at(stretches, seconds, end) < bound }

  prove every end in windows.first_end + 1..until {
    if not ends.has(end) {
      2 * least_at(stretches, seconds, end)
        <= least_at(stretches, seconds, end - 1) + least_at(stretches, seconds, end + 1)
    }
  } by {
    amounts_are_convex(stretches, seconds, end)
  }

  keeps_rising(end => least_at(stretches, seconds, end), bound, windows.first_end, until)
}

proof fn most_stays_under(bound: Int, ends: [Int], stretches: [Stretch], windows: Windows) {
  spec seconds = windows.seconds

  require are_turning_points(ends, stretches, windows)
  require every end in ends { most_at(stretches, seconds, end) < bound }

  claim every end in windows.first_end..=windows.last_end {
    most_at(stretches, seconds, end) < bound
  }

  // The most is convex at every end that wasn't tried, so it has no peak there.
  prove every end in windows.first_end + 1..windows.last_end {
    if not ends.has(end) {
      2 * most_at(stretches, seconds, end)
        <= most_at(stretches, seconds, end - 1) + most_at(stretches, seconds, end + 1)
    }
  } by {
    // It's a sum of the stretches' shares, each of which is convex.
    amounts_are_convex(stretches, seconds, end)
  }

  keeps_rising(end => most_at(stretches, seconds, end), bound, windows.first_end, windows.last_end)
}

proof fn others_have_no_more(
  found: Peak,
  ends: [Int],
  stretches: [Stretch],
  windows: Windows,
  limit_tips: Int,
) {
  spec first = windows.first_end
  spec last = windows.last_end
  spec seconds = windows.seconds

  require are_turning_points(ends, stretches, windows)
  require is_peak_of(found, ends, stretches, windows, limit_tips)

  claim every end in first..=last { least_at(stretches, seconds, end) <= found.least }
  claim every end in first..=last { most_at(stretches, seconds, end) <= found.most }
  claim every end in first..found.end { least_at(stretches, seconds, end) < found.least }
  claim (found.reached_at is not none) == (found.least >= limit_tips)

  least_stays_under(found.least + 1, last, ends, stretches, windows)
  least_stays_under(found.least, found.end, ends, stretches, windows)
  most_stays_under(found.most + 1, ends, stretches, windows)
}
