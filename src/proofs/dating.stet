// Why dating keeps each frame's tips, and keeps near to each set clock.
part of dating

// Whether this is all of a saved run, and none of its set clocks comes after `last_set`.
spec fn is_set_run_of(run: SetRun, saved: [Frame]) -> Bool {
  run.frames.has(run.last_set)
    and was_set(run.last_set)
    and runs.is_run_of(run.frames, saved)
    and every frame in run.frames {
      frame.run == run.last_set.run and (not was_set(frame) or frame.uptime <= run.last_set.uptime)
    }
}

spec fn are_set_runs_of(found: [SetRun], saved: [Frame]) -> Bool {
  (every run in found { is_set_run_of(run, saved) }) and every frame in saved {
    not was_set(frame) or any run in found { run.last_set.run == frame.run }
  }
}

// Whether a run ends at its last set clock, and all of those are near enough to its beginning.
spec fn fits_clocks(run: RunDate, number: u16, saved: [Frame]) -> Bool {
  (any frame in saved {
    frame.run == number and was_set(frame) and frame.uptime == run.lasted
  })
    and every frame in saved {
      frame.run != number
        or not was_set(frame)
        or (frame.uptime <= run.lasted and -300 <= frame.started_at() - run.start <= 300)
    }
}

spec fn drifts(number: u16, saved: [Frame]) -> Bool {
  any a in saved {
    any b in saved {
      a.run == number
        and b.run == number
        and was_set(a)
        and was_set(b)
        and a.started_at() - b.started_at() > 300
    }
  }
}

// Whether `each` is what becomes of a saved frame, if its runs have these dates.
spec fn is_placing_of(each: Frame, frame: Frame, dates: Map<u16, RunDate>) -> Bool {
  if dates.get(frame.run) is some(run) and frame.uptime <= run.lasted {
    each == Frame { ..frame, sent_at: each.sent_at } and each.started_at() == run.start
  } else {
    each == frame and was_set(frame)
  }
}

spec fn are_placed(
  frames: [Frame],
  unset: [Frame],
  saved: [Frame],
  dates: Map<u16, RunDate>,
) -> Bool {
  (every each in frames {
    any frame in saved { is_placing_of(each, frame, dates) }
  })
    and every frame in saved {
      if (dates.get(frame.run) is some(run) and frame.uptime <= run.lasted) or was_set(frame) {
        any each in frames { is_placing_of(each, frame, dates) }
      } else {
        unset.has(frame)
      }
    }
}

proof fn dates_give_a_dating(dated: Dated, gauge: u16, saved: [Frame], dates: Map<u16, RunDate>) {
  require every frame in saved { frame.gauge == gauge }
  require every number, run in dates { fits_clocks(run, number, saved) }
  require every frame in saved {
    not was_set(frame) or dates.has(frame.run) or drifts(frame.run, saved)
  }

  require are_placed(dated.frames, dated.unset, saved, dates)
  claim is_dating_of(dated, gauge, saved)
}

// Other gauges' frames make no difference, and nor do repeats or the order.
pub proof fn is_dating_of_more(dated: Dated, gauge: u16, part: [Frame], whole: [Frame]) {
  require is_dating_of(dated, gauge, part)
  require every frame in part { whole.has(frame) }
  require every frame in whole {
    if frame.gauge == gauge { part.has(frame) }
  }

  claim is_dating_of(dated, gauge, whole)
}
