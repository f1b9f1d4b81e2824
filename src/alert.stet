// Says whether a gauge reached its flood limit, and how sure that is.
must only panic explicitly

import ./frame { Time, tenths_of_mm_per_tip }
import ./interval { Notes }
import ./limit { Limit }
import ./peak { Windows }
import ./stretch { Stretch }
import ./timeline { Timeline, are_by_gauge, unheard }

pub type Verdict = reached | possible | unknown | below

// What's said of one limit. The amounts are in tips, and whatever is none is left blank.
pub data Alert {
  verdict: Verdict,
  least: Int?,
  most: Int?,
  peak_end: Int?,
  reached_at: Int?,
  silent_seconds: Int,
  notes: Notes,  // Only `silence` and `possible_wrap`.
}

table verdict_of(least_reaches: Bool, most_reaches: Bool, has_note: Bool) -> Verdict {
  true  | _     | _     => :reached
  false | true  | _     => :possible
  false | false | true  => :unknown
  false | false | false => :below
}

// Whether an alert follows the rules, taken over every one of the limit's windows.
pub spec fn is_alert_for(
  found: Alert,
  stretches: [Stretch],
  flood: Limit,
  from: Int,
  to: Int,
) -> Bool {
  seconds = flood.minutes * 60
  least = found.least else 0
  has_note = found.notes.silence or found.notes.possible_wrap
  verdict = if any end in from..=to { 2 * peak.least_at(stretches, seconds, end) >= flood.tenths } {
    Verdict.reached
  } else if any end in from..=to { 2 * peak.most_at(stretches, seconds, end) >= flood.tenths } {
    Verdict.possible
  } else if has_note {
    Verdict.unknown
  } else {
    Verdict.below
  }

  found.verdict == verdict
    and found.notes.silence == interval.has_silence(stretches, from - seconds, to)
    and found.notes.possible_wrap == interval.may_have_wrapped(stretches, from - seconds, to)
    and not (found.notes.restart or found.notes.gap)
    and found.silent_seconds == interval.count_silent(stretches, from - seconds, to)
    and (found.least is none) == (has_note and least == 0)
    and (every end in from..=to { peak.least_at(stretches, seconds, end) <= least })
    and (if found.most is some(most) {
      not has_note
        and (every end in from..=to { peak.most_at(stretches, seconds, end) <= most })
        and any end in from..=to { peak.most_at(stretches, seconds, end) == most }
    } else {
      has_note
    })
    and (if found.peak_end is some(end) {
      least > 0 and is_first_with(2 * least, end, stretches, seconds, from, to)
    } else {
      least == 0
    })
    and if found.reached_at is some(end) {
      is_first_with(flood.tenths, end, stretches, seconds, from, to)
    } else {
      verdict is not :reached
    }
}

// Whether the earliest window whose least is this many tenths of a millimeter ends at `end`.
pub spec fn is_first_with(
  tenths: Int,
  end: Int,
  stretches: [Stretch],
  seconds: Int,
  from: Int,
  to: Int,
) -> Bool {
  from <= end <= to
    and 2 * peak.least_at(stretches, seconds, end) >= tenths
    and every earlier in from..end { 2 * peak.least_at(stretches, seconds, earlier) < tenths }
}

// For the windows that end from `from` to `to`.
pub fn check(timelines: [Timeline], flood: Limit, from: Time, to: Time) -> Alert {
  require from <= to
  proved require are_by_gauge(timelines)

  claim every timeline in timelines {
    if timeline.gauge == flood.gauge { is_alert_for(result, timeline.stretches, flood, from, to) }
  }

  claim if every timeline in timelines { timeline.gauge != flood.gauge } {
    is_alert_for(result, [], flood, from, to)
  }

  at = timelines.partition_point(timeline => timeline.gauge < flood.gauge)
  if timelines.get(at) is some(timeline) and timeline.gauge == flood.gauge {
    judge(timeline, flood, from, to)
  } else {
    judge(unheard(flood.gauge), flood, from, to)
  }
}

fn judge(timeline: Timeline, flood: Limit, from: Time, to: Time) -> Alert {
  require from <= to

  claim is_alert_for(result, timeline.stretches, flood, from, to)

  windows = Windows { first_end: from, last_end: to, seconds: flood.minutes * 60 }
  limit_tips = flood.tenths.ceil_div(tenths_of_mm_per_tip)
  found = peak.find(timeline, windows, limit_tips)

  start = windows.start()
  Notes { silence, possible_wrap, .. } = interval.measure(timeline, start, to).notes
  has_note = silence or possible_wrap
  Alert {
    verdict: verdict_of(found.least >= limit_tips, found.most >= limit_tips, has_note),
    least: if has_note and found.least == 0 { none } else { found.least },
    most: if has_note { none } else { found.most },
    peak_end: if found.least == 0 { none } else { found.end },
    reached_at: found.reached_at,
    silent_seconds: interval.silent_seconds(timeline, start, to),
    notes: Notes { silence, possible_wrap },
  }
}
