// Says whether a gauge reached its flood limit, and how sure that is.
must only panic explicitly

import ./frame { Time, tenths_of_mm_per_tip }
import ./interval { Notes }
import ./limit { Limit }
import ./peak { Windows }
import ./timeline { Timeline }

pub type Verdict = reached | possible | unknown | below

// What's said of one limit. The amounts are in tips, and whatever is none is left blank.
pub data Alert {
  verdict: Verdict,
  least: Int?,
  most: Int?,
  peak_end: Int?,
  reached_at: Int?,
  silent_seconds: Int,
  notes: Notes,  // Only `silence` and `possible_wrap`.
}

table verdict_of(least_reaches: Bool, most_reaches: Bool, has_note: Bool) -> Verdict {
  true  | _     | _     => :reached
  false | true  | _     => :possible
  false | false | true  => :unknown
  false | false | false => :below
}

// For the windows that end from `from` to `to`. `timelines` are in order of their gauges.
pub fn check(timelines: [Timeline], flood: Limit, from: Time, to: Time) -> Alert {
  require from <= to

  at = timelines.partition_point(heard => heard.gauge < flood.gauge)
  if timelines.get(at) is some(heard) and heard.gauge == flood.gauge {
    judge(heard, flood, from, to)
  } else {
    judge(timeline.unheard(flood.gauge), flood, from, to)
  }
}

fn judge(heard: Timeline, flood: Limit, from: Time, to: Time) -> Alert {
  require from <= to

  windows = Windows { first_end: from, last_end: to, seconds: flood.minutes * 60 }
  limit_tips = flood.tenths.ceil_div(tenths_of_mm_per_tip)
  found = peak.find(heard, windows, limit_tips)

  start = windows.start()
  Notes { silence, possible_wrap, .. } = interval.measure(heard, start, to).notes
  has_note = silence or possible_wrap
  Alert {
    verdict: verdict_of(found.least >= limit_tips, found.most >= limit_tips, has_note),
    least: if has_note and found.least == 0 { none } else { found.least },
    most: if has_note { none } else { found.most },
    peak_end: if found.least == 0 { none } else { found.end },
    reached_at: found.reached_at,
    silent_seconds: to - start - heard.stretches.sum(each => each.seconds_within(start, to)),
    notes: Notes { silence, possible_wrap },
  }
}
