// Why the rain that fell in a window is between its least and its most.
part of truth

// What a stretch gives a window, beside what fell in the time that they share.
proof fn share_bounds_rain(each: Stretch, rain: [Int], from: Int, to: Int) {
  spec low = max(from, each.from)
  spec high = min(to, each.to)

  require is_true_to(each, rain), low < high

  claim tally.least_of(each, from, to) <= fell(rain, low, high)
  claim (each.may_hide_wrap and stretch.meets_open_part(each, from, to))
    or fell(rain, low, high) <= tally.most_of(each, from, to)

  unlisted_tips_are_bounded(each, rain, low, high)
}

// By induction from the last stretch back. What's left of the window ends at `until`.
proof fn amounts_bound_rain(stretches: [Stretch], rain: [Int], from: Int, to: Int, until: Int) {
  require are_in_order(stretches), until <= to
  require every each in stretches { is_true_to(each, rain) and min(each.to, to) <= until }
  decreases stretches.size

  claim tally.least(stretches, from, to) <= fell(rain, from, until)
  claim interval.has_silence(stretches, from, until)
    or interval.may_have_wrapped(stretches, from, to)
    or fell(rain, from, until) <= tally.most(stretches, from, to)

  if stretches.last() is some(last) {
    before = stretches[..stretches.size - 1]
    low = max(from, last.from)
    high = min(to, last.to)
    if low < high {
      amounts_bound_rain(before, rain, from, to, low)
      share_bounds_rain(last, rain, from, to)
      fell_adds_up(rain, from, low, high)
      prove high == until or interval.is_silent(stretches, until)
    } else {
      amounts_bound_rain(before, rain, from, to, until)
    }
  }
}

proof fn alert_is_true(
  found: Alert,
  stretches: [Stretch],
  flood: Limit,
  from: Int,
  to: Int,
  rain: [Int],
) {
  spec seconds = flood.minutes * 60

  require are_in_order(stretches), every each in stretches { is_true_to(each, rain) }
  require from <= to, alert.is_alert_for(found, stretches, flood, from, to)

  claim is_true_alert(found, flood, from, to, rain)

  prove every end in from..=to {
    tally.least(stretches, end - seconds, end) <= fell(rain, end - seconds, end)
      and (found.most is none
        or fell(rain, end - seconds, end) <= tally.most(stretches, end - seconds, end))
  } by {
    amounts_bound_rain(stretches, rain, end - seconds, end, end)
  }
}
