// Why the time that the short report leaves out was dry.
part of wet

spec fn is_listed_or_dry(full: [Row], timeline: Timeline, second: Int) -> Bool {
  (any row in full {
    holds_second(row.rainfall, second) and must_be_listed(row.rainfall, timeline)
  }) or any each in timeline.stretches { rules_out_tip(each, second) }
}

// If a second's interval is left out, then its stretch is dry there, or else has a gap row.
proof fn second_is_listed_or_dry(full: [Row], timeline: Timeline, period: Period, second: Int) {
  require period.from < second <= period.to, every row in full { is_sound(row, timeline) }
  require full.count(row => row.kind is :interval and holds_second(row.rainfall, second)) == 1
  require every each in timeline.stretches {
    if each.untimed_tips > 0 and meets_open_part(each, period.from, period.to) {
      full.count(row => holds_gap(row.rainfall, each)) == 1
    }
  }

  claim is_listed_or_dry(full, timeline, second)
}
