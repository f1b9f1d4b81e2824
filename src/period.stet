// The time that a report covers: how it's chosen, and how it's cut into intervals.

import ./frame { Frame }
import ./timeline { Timeline }

// Its intervals last `step` seconds, though the last may be shorter.
pub data Period { from: Int, to: Int, step: Int } where from < to and step > 0

// The latest start of an interval, by `at`.
pub spec fn boundary_before(period: Period, at: Int) -> Int {
  at - (at - period.from).floor_mod(period.step)
}

pub spec fn is_boundary(period: Period, at: Int) -> Bool {
  at == period.to or boundary_before(period, at) == at
}

// The start of the interval that holds the second after `at`.
pub fn Period.round_down(self, at: Int) -> Int {
  claim result == boundary_before(self, at), boundary_before(self, result) == result

  at - (at - @from).floor_mod(@step)
}

pub fn Period.end_of_interval(self, start: Int) -> Int { min(start + @step, @to) }

// An end that isn't given is the nearest that takes in every dated frame's run, or at least one
// interval. It's shared by all the gauges, so one that goes quiet is seen to. Unset clocks only
// count if no frame has a date.
pub fn period_for(timelines: [Timeline], step: Int, from: Int?, to: Int?) -> Period? {
  require step > 0, if from is some(a) and to is some(b) { a < b }

  spec has_no_frames = every timeline in timelines {
    timeline.dated.frames.is_empty() and timeline.dated.unset.is_empty()
  }

  claim (result is none) == (has_no_frames and (from is none or to is none))
  claim if result is some(period) {
    period.step == step
      and (if from is some(a) {
        period.from == a
      } else {
        every_placing_frame(timelines, frame => period.from <= frame.started_at())
      })
      and if to is some(b) {
        period.to == b
      } else {
        every_placing_frame(timelines, frame => frame.sent_at <= period.to)
      }
  }

  has_dates = timelines.any(timeline => not timeline.dated.frames.is_empty())
  gauges = timelines.map(timeline => if has_dates {
    timeline.dated.frames[..]
  } else {
    timeline.dated.unset[..]
  })

  start = from else {
    earliest = try gauges.flat_map(frames => frames.map(frame => frame.started_at())).min()
    latest_start = if to is some(end) { min(earliest, end - 1) } else { earliest }
    latest_start.floor_div(step) * step
  }

  end = to else {
    latest = try gauges.flat_map(frames => frames.map(frame => frame.sent_at)).max()
    start + max((latest - start).ceil_div(step), 1) * step
  }

  Period { from: start, to: end, step }
}

// Whether this holds of every dated frame, or if there are none, of every unset one.
spec fn every_placing_frame(timelines: [Timeline], holds: fn(Frame) -> Bool) -> Bool {
  has_dates = any timeline in timelines { not timeline.dated.frames.is_empty() }
  every timeline in timelines {
    (every each in timeline.dated.frames { holds(each) })
      and (has_dates or every each in timeline.dated.unset { holds(each) })
  }
}
