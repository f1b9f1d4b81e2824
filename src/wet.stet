// The short report that `rain --wet` prints: the rows of the full one that can't be left out.

part proofs/wet

import ./interval { Rainfall }
import ./period { Period }
import ./report { Row, holds_gap, holds_second, is_sound }
import ./stretch { Stretch, meets_open_part }
import ./timeline { Timeline }

spec fn may_wrap_outside_gaps(stretches: [Stretch], from: Int, to: Int) -> Bool {
  any each in stretches {
    each.may_hide_wrap and each.untimed_tips == 0 and meets_open_part(each, from, to)
  }
}

spec fn must_be_listed(rainfall: Rainfall, timeline: Timeline) -> Bool {
  rainfall.tips > 0
    or interval.has_silence(timeline.stretches, rainfall.from, rainfall.to)
    or may_wrap_outside_gaps(timeline.stretches, rainfall.from, rainfall.to)
}

// Whether a stretch covers this second, and leaves no way for a tip to have fallen in it.
pub spec fn rules_out_tip(each: Stretch, second: Int) -> Bool {
  each.from < second <= each.to
    and (second > each.open_to or (not each.may_hide_wrap and each.untimed_tips == 0))
    and not each.tip_times.has(second)
}

// Time that isn't listed is read as dry, so a row with no tips stays if it's the only sign that
// rain may have gone unseen.
pub fn rows(timeline: Timeline, period: Period) -> List<Row> {
  // No rain is lost, and the rows are unchanged and in their order.
  claim result
    == report.rows(timeline, period).filter(row => must_be_listed(row.rainfall, timeline))

  // Each second is either listed, or was heard and certainly dry.
  claim every second in period.from + 1..=period.to {
    (any row in result { holds_second(row.rainfall, second) })
      or any each in timeline.stretches { rules_out_tip(each, second) }
  }

  full = report.rows(timeline, period)
  prove every second in period.from + 1..=period.to {
    is_listed_or_dry(full, timeline, second)
  } by {
    second_is_listed_or_dry(full, timeline, period, second)
  }

  full.filter(row => is_listed(row, timeline))
}

fn is_listed(row: Row, timeline: Timeline) -> Bool {
  claim if is_sound(row, timeline) { result == must_be_listed(row.rainfall, timeline) }

  match row.rainfall.status() {
    :dry => false
    :measured | :at_least => true
    :unknown => row.rainfall.notes.silence or has_wrap_outside_gaps(timeline, row.rainfall)
  }
}

// Whether some of this time may hide a wrap, and has no untimed tips whose gap row would say so.
fn has_wrap_outside_gaps(timeline: Timeline, rainfall: Rainfall) -> Bool {
  require rainfall.from < rainfall.to
  claim result == may_wrap_outside_gaps(timeline.stretches, rainfall.from, rainfall.to)

  timeline.touching(rainfall.from, rainfall.to).any(
    each => each.may_hide_wrap
      and each.untimed_tips == 0
      and each.is_open_during(rainfall.from, rainfall.to)
  )
}
