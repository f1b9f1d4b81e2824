// How much rain fell in one interval, and how sure that is.
must only panic explicitly

part proofs/interval

import ./frame { Time }
import ./stretch { Stretch, meets_open_part }
import ./timeline { Timeline, are_in_order }

pub type Minutes = Int where 1 <= it <= 527_040  // Up to a leap year.

pub data Notes {
  silence: Bool = false,        // No usable frame covers some of the time.
  restart: Bool = false,        // A run began.
  gap: Bool = false,            // Some tips may have fallen in this time, or else outside it.
  possible_wrap: Bool = false,  // Whole turns of the counter may be missing.
}

// The rain after `from`, up to and including `to`.
pub data Rainfall { from: Int, to: Int, tips: Int, notes: Notes }

pub type Status = dry | measured | at_least | unknown

table status_of(is_certain: Bool, has_tips: Bool) -> Status {
  true  | false => :dry
  true  | true  => :measured
  false | true  => :at_least
  false | false => :unknown
}

pub fn Rainfall.status(self) -> Status {
  claim (result is :dry | :measured) == not (@notes.silence or @notes.gap or @notes.possible_wrap)
  claim (result is :measured | :at_least) == (@tips > 0)

  status_of(not (@notes.silence or @notes.gap or @notes.possible_wrap), @tips > 0)
}

// The tips of a stretch that certainly fell in an interval. Those with no time are all or nothing.
pub spec fn certain_tips(each: Stretch, from: Int, to: Int) -> Int {
  each.tip_times.count(at => from < at <= to)
    + if from <= each.from and each.to <= to { each.untimed_tips } else { 0 }
}

// Whether a stretch covers this second, and has no tip that may or may not be in the interval.
pub spec fn is_certain_at(each: Stretch, second: Int, from: Int, to: Int) -> Bool {
  each.from < second <= each.to
    and (not meets_open_part(each, from, to)
      or (not each.may_hide_wrap
        and (each.untimed_tips == 0 or (from <= each.from and each.to <= to))))
}

pub spec fn is_silent(stretches: [Stretch], second: Int) -> Bool {
  not any each in stretches { each.from < second <= each.to }
}

pub spec fn has_silence(stretches: [Stretch], from: Int, to: Int) -> Bool {
  any second in from + 1..=to { is_silent(stretches, second) }
}

pub spec fn count_silent(stretches: [Stretch], from: Int, to: Int) -> Int {
  range_list(from + 1, to + 1).count(second => is_silent(stretches, second))
}

pub spec fn may_have_wrapped(stretches: [Stretch], from: Int, to: Int) -> Bool {
  any each in stretches { each.may_hide_wrap and meets_open_part(each, from, to) }
}

pub spec fn may_have_untimed_tips(stretches: [Stretch], from: Int, to: Int) -> Bool {
  any each in stretches { each.untimed_tips > 0 and meets_open_part(each, from, to) }
}

pub fn measure(timeline: Timeline, from: Int, to: Int) -> Rainfall {
  require from < to

  claim result.from == from and result.to == to

  // Tips known only from the total are never split up, or put in an interval that they may be
  // outside.
  claim result.tips == timeline.stretches.sum(each => certain_tips(each, from, to))

  // Silence is never dry weather, and an amount that could be too low is marked.
  claim if result.status() is :dry | :measured {
    every second in from + 1..=to {
      any each in timeline.stretches { is_certain_at(each, second, from, to) }
    }
  }

  claim result.notes.silence == has_silence(timeline.stretches, from, to)
  claim result.notes.possible_wrap == may_have_wrapped(timeline.stretches, from, to)
  claim if result.notes.gap { may_have_untimed_tips(timeline.stretches, from, to) }
  claim result.tips >= 0, if result.status() is :dry { result.tips == 0 }

  touching = timeline.touching(from, to)
  notes = Notes {
    silence: not cover(touching, from, to),
    restart: touching.any(each => each.starts_run and each.from >= from),
    gap: touching.any(
      each => each.untimed_tips > 0
        and each.is_open_during(from, to)
        and not each.is_within(from, to)
    ),
    possible_wrap: touching.any(each => each.may_hide_wrap and each.is_open_during(from, to)),
  }

  Rainfall { from, to, tips: touching.sum(each => tips_within(each, from, to)), notes }
}

pub fn silent_seconds(timeline: Timeline, from: Int, to: Time) -> Int {
  require -(1 << 32) < from < to

  claim result == count_silent(timeline.stretches, from, to)

  proof the_rest_is_silent(timeline.stretches, from, to)
  var silent = to - from
  for i, each in timeline.stretches {
    invariant silent == to - from - seconds_heard(timeline.stretches[..i], from, to)

    silent -= each.seconds_within(from, to)
  }

  silent
}

fn tips_within(each: Stretch, from: Int, to: Int) -> Int {
  claim result == certain_tips(each, from, to)

  if each.is_within(from, to) { each.tips() } else { each.tip_times.count(at => from < at <= to) }
}

// Whether these stretches, which are in order, leave out no second of the interval.
fn cover(stretches: [Stretch], from: Int, to: Int) -> Bool {
  proved require are_in_order(stretches)
  proved require every each in stretches { from < each.to and each.from < to }
  claim result == not has_silence(stretches, from, to)

  var covered_to = from
  for next in stretches {
    if next.from > covered_to { return false }
    covered_to = next.to
  }

  covered_to >= to
}
