// Finds the wettest of a limit's windows, and the first to reach it, without trying every second.
must only panic explicitly

part proofs/peak

import ./frame { Time }
import ./stretch { Stretch }
import ./tally { Amounts, Tally }
import ./timeline { Timeline }

// A window of this many seconds ends at each second from `first_end` to `last_end`.
pub data Windows { first_end: Time, last_end: Time, seconds: Length } where first_end <= last_end

pub type Length = Int where 0 < it < 1 << 32

// When the first window starts.
pub fn Windows.start(self) -> Int { @first_end - @seconds }

pub data Peak {
  least: Int,        // The greatest least of any window, in tips.
  most: Int,         // The greatest most, which may be another window's.
  end: Int,          // The end of the earliest window with that least.
  reached_at: Int?,  // The end of the earliest window whose least is the limit or more.
}

// The amounts of the window that ends at `end`.
pub spec fn least_at(stretches: [Stretch], seconds: Int, end: Int) -> Int {
  tally.least(stretches, end - seconds, end)
}

pub spec fn most_at(stretches: [Stretch], seconds: Int, end: Int) -> Int {
  tally.most(stretches, end - seconds, end)
}

pub fn find(timeline: Timeline, windows: Windows, limit_tips: Int) -> Peak {
  spec stretches = timeline.stretches
  spec first = windows.first_end
  spec last = windows.last_end
  spec seconds = windows.seconds

  // No window has more than these, and some window has as much.
  claim every end in first..=last { least_at(stretches, seconds, end) <= result.least }
  claim every end in first..=last { most_at(stretches, seconds, end) <= result.most }
  claim first <= result.end <= last, least_at(stretches, seconds, result.end) == result.least
  claim any end in first..=last { most_at(stretches, seconds, end) == result.most }

  // Each time is the earliest.
  claim every end in first..result.end { least_at(stretches, seconds, end) < result.least }
  claim (result.reached_at is not none) == (result.least >= limit_tips)
  claim if result.reached_at is some(at) {
    first <= at <= last
      and least_at(stretches, seconds, at) >= limit_tips
      and every end in first..at { least_at(stretches, seconds, end) < limit_tips }
  }

  var tips = Tally(timeline)
  var found = Peak { least: 0, most: 0, end: windows.first_end, reached_at: none }
  ends = turning_points(timeline.stretches, windows)
  for i, end in ends {
    invariant is_peak_of(found, ends[..i], stretches, windows, limit_tips)

    found.add(end, tips.amounts(end - windows.seconds, end), limit_tips)
  }

  proof others_have_no_more(found, ends, stretches, windows, limit_tips)
  if found.reached_at is some(end) {
    earliest = back_up(edit tips, windows, end, limit_tips)
    proof if earliest > first {
      least_stays_under(limit_tips, earliest - 1, ends, stretches, windows)
    }

    found.reached_at = earliest
  }

  found
}

// Takes one more window into account. They can come in any order.
fn Peak.add(edit self, end: Int, amounts: Amounts, limit_tips: Int) {
  if amounts.least > @least or (amounts.least == @least and end < @end) {
    @least = amounts.least
    @end = end
  }

  @most = max(@most, amounts.most)
  if amounts.least >= limit_tips { @reached_at = min(@reached_at else end, end) }
}

// The ends at which either amount can stop rising or begin to fall as the window moves on. Anywhere
// else, a window that has more than the one before it has less than the next. Each of the two kinds
// is kept together, so that most of the windows are near the one before.
fn turning_points(stretches: [Stretch], windows: Windows) -> List<Int> {
  claim are_turning_points(result, stretches, windows)

  Windows { first_end, last_end, seconds } = windows
  var ends: List<Int> = [first_end, last_end]

  // The window's end takes in a timed tip, all of a gap, or a second for each of the gap's tips.
  for i, each in stretches {
    invariant ends.has(first_end) and ends.has(last_end)
    invariant every done in stretches[..i] { has_end_turns(ends, done, seconds) }

    ends.extend(each.tip_times)
    if each.untimed_tips > 0 {
      ends.extend([each.to, each.from + min(each.untimed_tips, seconds)])
    }
  }

  // Its start is about to let go of one of those.
  for i, each in stretches {
    invariant ends.has(first_end) and ends.has(last_end)
    invariant every done in stretches { has_end_turns(ends, done, seconds) }
    invariant every done in stretches[..i] { has_start_turns(ends, done, seconds) }

    for at in each.tip_times { ends.push(at - 1 + seconds) }
    if each.untimed_tips > 0 {
      ends.extend([each.from + seconds, each.open_to - min(each.untimed_tips, seconds) + seconds])
    }
  }

  ends.retain(end => first_end <= end <= last_end)
  ends
}

// A gap raises the least by a tip each second, so the limit can be reached on the way up to the
// turning point `top`. That takes fewer seconds than the gap has tips.
fn back_up(edit tips: Tally, windows: Windows, top: Int, limit_tips: Int) -> Int {
  require windows.first_end <= top <= windows.last_end
  proved require least_at(tips.stretches, windows.seconds, top) >= limit_tips

  claim tips.stretches == old tips.stretches, windows.first_end <= result <= top
  claim least_at(tips.stretches, windows.seconds, result) >= limit_tips
  claim result == windows.first_end
    or least_at(tips.stretches, windows.seconds, result - 1) < limit_tips

  var end = top
  while end > windows.first_end
      and tips.amounts(end - 1 - windows.seconds, end - 1).least >= limit_tips {
    end -= 1
  }

  end
}
