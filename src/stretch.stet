// What two neighboring frames of one dated run say about the time between them.
must only panic explicitly

import ./contradiction { Conflict, Contradiction }
import ./frame { Ages, Frame, Time, Total, counter_turn, max_age, max_ages }

// The seconds after `from`, up to and including `to`, as the frames were dated. README.md defines
// the open part, which is the only place for untimed tips and unseen wraps.
pub type Stretch {
  pub readonly run: u16,
  pub readonly from: Time,
  pub readonly to: Time,
  pub readonly open_to: Time,  // The open part ends here, which is `from` if it's empty.
  pub readonly starts_run: Bool,
  pub readonly tip_times: TipTimes,  // The tips that the later frame lists, newest first.
  pub readonly untimed_tips: Total,  // Those known only from the total.
  pub readonly may_hide_wrap: Bool,  // The counter had time to go all the way around unseen.
}
  claim @from <= @open_to < @to

  // A tip that the earlier frame could have listed isn't counted again, and none is in the open
  // part.
  claim every at in @tip_times { @open_to < at <= @to }

  // Nor is one listed twice.
  claim every j in 0..@tip_times.size {
    every i in 0..j { @tip_times[i] > @tip_times[j] }
  }

  // The untimed tips fit in the open part, at one a second, and so does any unseen wrap.
  claim @untimed_tips + (if @may_hide_wrap { 4096 } else { 0 }) <= @open_to - @from

pub type TipTimes = List<Int> where it.size <= max_ages

// Blames the frame that ends this stretch.
pub fn Stretch.contradiction(self, conflict: Conflict) -> Contradiction {
  Contradiction { run: @run, sent_at: @to, conflict }
}

pub fn Stretch.is_within(self, from: Int, to: Int) -> Bool { from <= @from and @to <= to }

pub spec fn open_seconds_inside(each: Stretch, from: Int, to: Int) -> Int {
  max(min(each.open_to, to) - max(each.from, from), 0)
}

// Whether this time includes some of a stretch's open part.
pub spec fn meets_open_part(each: Stretch, from: Int, to: Int) -> Bool {
  open_seconds_inside(each, from, to) > 0
}

pub fn Stretch.open_seconds_within(self, from: Int, to: Int) -> Int {
  claim result == open_seconds_inside(self, from, to)

  @seconds_within(from, min(to, @open_to))
}

pub fn Stretch.is_open_during(self, from: Int, to: Int) -> Bool {
  claim result == meets_open_part(self, from, to)

  @open_seconds_within(from, to) > 0
}

pub spec fn seconds_inside(each: Stretch, from: Int, to: Int) -> Int {
  max(min(each.to, to) - max(each.from, from), 0)
}

pub fn Stretch.seconds_within(self, from: Int, to: Int) -> Int {
  claim result == seconds_inside(self, from, to)

  start = max(@from, from)
  end = min(@to, to)
  if start < end { end - start } else { 0 }
}

pub fn Stretch.tips(self) -> Int { @tip_times.size + @untimed_tips }

// Whether a frame's history covers all of this stretch, and lists the same tips in it.
pub fn Stretch.is_confirmed_by(self, frame: Frame) -> Bool {
  frame.sent_at - oldest_known_age(frame) <= @from + 1
    and @to <= frame.sent_at
    and frame.tip_times().filter(at => @from < at <= @to) == @tip_times
}

// Whether a stretch has just what `later` says of the time since the counter was at `total`.
pub spec fn leads_to(each: Stretch, total: Int, later: Frame) -> Bool {
  seconds = each.to - each.from
  room = room_for_untimed(later, seconds)
  each.run == later.run
    and each.to == later.sent_at
    and each.open_to == each.from + room
    and each.starts_run == (seconds == later.uptime)
    and (every at in each.tip_times {
      any age in later.ages { at == each.to - age }
    })
    and (every age in later.ages { age >= seconds or each.tip_times.has(each.to - age) })
    and (total + each.tip_times.size + each.untimed_tips) % 4096 == later.total
    and each.untimed_tips <= room
    and each.may_hide_wrap == (each.untimed_tips + 4096 <= room)
}

// A tip that isn't listed needs a second to itself, before the sixth listed tip or 16 bits ago.
pub spec fn room_for_untimed(frame: Frame, seconds: Int) -> Int {
  max(seconds - if frame.ages.size == 6 { frame.ages[5] + 1 } else { 65_536 }, 0)
}

const no_ages: Ages = []

// The stretch from the start of a run to its first frame. It's counted from zero, and never from
// the run before, so a restart can't be taken for a wrap.
pub fn since_start(first: Frame) -> Stretch {
  require first.uptime > 0
  proved require first.started_at() >= 0

  // A restart never creates rain: there are only the tips that the gauge has counted since.
  claim if succeeds {
    result.from == first.sent_at - first.uptime and leads_to(result, 0, first)
  }

  claim if succeeds {
    every tipped: Size {
      if tipped % 4096 == first.total and tipped >= first.ages.size { result.tips() <= tipped }
    }
  }

  started_at = Time(first.started_at())
  between(Frame { ..first, sent_at: started_at, uptime: 0, total: 0, ages: no_ages }, first)
}

// Fails if the two frames disagree about the tips.
pub fn between(earlier: Frame, later: Frame) -> Stretch {
  require earlier.uptime < later.uptime
  proved require earlier.started_at() == later.started_at()

  // Among other things, the tips are what the counter went up by, across a wrap too.
  claim if succeeds {
    result.from == earlier.sent_at and leads_to(result, earlier.total, later)
  }

  // However many tips there really were, no more are counted. If the stretch isn't marked, no
  // fewer are either, so long as the bucket tipped at most once in each second that isn't listed.
  claim if succeeds {
    every tipped: Size {
      if (earlier.total + tipped) % 4096 == later.total and tipped >= result.tip_times.size {
        result.tips() <= tipped
          and (result.tips() == tipped
            or result.may_hide_wrap
            or tipped > result.tip_times.size + unlisted_seconds(later, result.to - result.from))
      }
    }
  }

  seconds = later.uptime - earlier.uptime
  new_ages = later.ages.filter(age => age < seconds)
  prove every j in 0..later.ages.size {
    every i in 0..j { later.ages[i] < later.ages[j] }
  }

  if later.ages[new_ages.size..] != still_listed(earlier, seconds, max_ages - new_ages.size) {
    fail Conflict.history_differs
  }

  untimed_tips = (later.total - earlier.total - new_ages.size).floor_mod(counter_turn)
  room = unlisted_seconds(later, seconds)
  if untimed_tips > room { fail Conflict.total_differs }

  Stretch {
    run: later.run,
    from: earlier.sent_at,
    to: later.sent_at,
    open_to: earlier.sent_at + room,
    starts_run: earlier.uptime == 0,
    tip_times: new_ages.map(age => later.sent_at - age),
    untimed_tips,
    may_hide_wrap: untimed_tips + counter_turn <= room,
  }
}

// The ages that a frame sent `seconds` after `earlier` would repeat, if it had `places` left.
fn still_listed(earlier: Frame, seconds: u32, places: Size) -> List<u16> {
  earlier.ages.first_items(places).filter_map(age => u16.of(Int(age) + seconds))
}

// How many of the last `seconds` are further back than the frame's history reaches.
fn unlisted_seconds(frame: Frame, seconds: Time) -> Int {
  // A second is unlisted if its age is too large to send, or if six newer tips fill the frame.
  claim every age in 0..seconds {
    (age >= seconds - result) == (age > 65_535 or (frame.ages.size == 6 and age > frame.ages[5]))
  }

  max(seconds - 1 - oldest_known_age(frame), 0)
}

// A frame lists every tip up to this age.
fn oldest_known_age(frame: Frame) -> Int {
  if frame.ages.size == max_ages { Int(frame.ages[max_ages - 1]) } else { max_age }
}
