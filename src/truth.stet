// The rules as the flood unit needs them: how a report compares with the rain that really fell.
// Nothing here runs. `rain` is the seconds in which a gauge's bucket tipped, heard or not.
part proofs/truth

import ./frame { Frame }
import ./stretch { Stretch }
import ./timeline { Timeline }

// How many tips fell after `from`, up to and including `to`.
pub spec fn fell(rain: [Int], from: Int, to: Int) -> Int {
  decreases to - from
  claim 0 <= result <= max(to - from, 0)

  if to <= from {
    0
  } else {
    fell(rain, from, to - 1) + if rain.has(to) { 1 } else { 0 }
  }
}

// Whether a frame's total and ages are as legacy/gauge_frame.h describes, for a run that really
// began at `start`. The frame's own clock may be wrong.
pub spec fn counts_truly(heard: Frame, start: Int, rain: [Int]) -> Bool {
  now = start + heard.uptime
  heard.total == fell(rain, start, now) % 4096
    and (every age in heard.ages { age < heard.uptime and rain.has(now - age) })
    and every second in start + 1..=now {
      not rain.has(second)
        or (any age in heard.ages { age == now - second })
        or now - second > 65_535
        or (heard.ages.size == 6 and now - second > heard.ages[5])
    }
}

// All that's assumed of a gauge: its frames count truly, and one in each run has the right clock.
pub spec fn is_honest(gauge: u16, frames: [Frame], rain: [Int]) -> Bool {
  every heard in frames {
    heard.gauge != gauge or any dated in frames {
      dated.gauge == gauge
        and dated.run == heard.run
        and counts_truly(heard, dated.started_at(), rain)
    }
  }
}

// Whether a stretch lists only real tips and has no more than fell, nor fewer unless it's marked.
spec fn is_true_to(each: Stretch, rain: [Int]) -> Bool {
  tips = each.tip_times.size + each.untimed_tips
  (every at in each.tip_times { rain.has(at) })
    and tips <= fell(rain, each.from, each.to)
    and (each.may_hide_wrap or tips == fell(rain, each.from, each.to))
}

// A restart creates no rain and a wrap loses none, whichever frames were saved.
pub proof fn stretches_are_true(frames: [Frame], heard: Timeline, rain: [Int]) {
  require timeline.rebuild(frames).has(heard), is_honest(heard.gauge, frames, rain)
  claim every each in heard.stretches { is_true_to(each, rain) }

  prove every each in heard.stretches { is_true_to(each, rain) } by {
    stretch_is_true(each, heard.gauge, frames, rain)
  }
}
