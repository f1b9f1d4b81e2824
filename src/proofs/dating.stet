// Why dating keeps each frame's tips, and keeps near to each set clock.
part of dating

spec fn is_whole_run(run: [Frame], saved: [Frame]) -> Bool {
  run.size > 0
    and frame.are_sorted(run)
    and runs.is_run_of(run, saved)
    and every heard in run { heard.run == run[0].run }
}

// Whether a run ends at its last set clock, and all of those are near enough to its beginning.
spec fn fits_clocks(run: RunDate, number: u16, saved: [Frame]) -> Bool {
  (any heard in saved {
    heard.run == number and was_set(heard) and heard.uptime == run.lasted
  })
    and every heard in saved {
      heard.run != number
        or not was_set(heard)
        or (heard.uptime <= run.lasted and -300 <= heard.started_at() - run.start <= 300)
    }
}

spec fn drifts(number: u16, saved: [Frame]) -> Bool {
  any a in saved {
    any b in saved {
      a.run == number
        and b.run == number
        and was_set(a)
        and was_set(b)
        and a.started_at() - b.started_at() > 300
    }
  }
}

// Whether `each` is what becomes of a saved frame, if its runs have these dates.
spec fn is_placing_of(each: Frame, heard: Frame, dates: Map<u16, RunDate>) -> Bool {
  if dates.get(heard.run) is some(run) and heard.uptime <= run.lasted {
    each == Frame { ..heard, sent_at: each.sent_at } and each.started_at() == run.start
  } else {
    each == heard and was_set(heard)
  }
}

spec fn are_placed(
  frames: [Frame],
  unset: [Frame],
  saved: [Frame],
  dates: Map<u16, RunDate>,
) -> Bool {
  (every each in frames {
    any heard in saved { is_placing_of(each, heard, dates) }
  })
    and every heard in saved {
      if (dates.get(heard.run) is some(run) and heard.uptime <= run.lasted) or was_set(heard) {
        any each in frames { is_placing_of(each, heard, dates) }
      } else {
        unset.has(heard)
      }
    }
}

proof fn dates_give_a_dating(dated: Dated, gauge: u16, saved: [Frame], dates: Map<u16, RunDate>) {
  require every heard in saved { heard.gauge == gauge }
  require every number, run in dates { fits_clocks(run, number, saved) }
  require every heard in saved {
    not was_set(heard) or dates.has(heard.run) or drifts(heard.run, saved)
  }

  require are_placed(dated.frames, dated.unset, saved, dates)
  claim is_dating_of(dated, gauge, saved)
}

// Other gauges' frames make no difference, and nor do repeats or the order.
pub proof fn is_dating_of_more(dated: Dated, gauge: u16, part: [Frame], whole: [Frame]) {
  require is_dating_of(dated, gauge, part)
  require every heard in part { whole.has(heard) }
  require every heard in whole {
    if heard.gauge == gauge { part.has(heard) }
  }

  claim is_dating_of(dated, gauge, whole)
}
