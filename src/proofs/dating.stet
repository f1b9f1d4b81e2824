// Why dating keeps each frame's tips, and keeps near to each set clock.
part of dating

spec fn is_whole_run(run: [Frame], saved: [Frame]) -> Bool {
  run.size > 0 and runs.is_run_of(run, saved) and every heard in run { heard.run == run[0].run }
}

// Whether a run has a set clock, and all of those are near enough to this beginning.
spec fn can_begin_at(start: Int, number: u16, saved: [Frame]) -> Bool {
  (any heard in saved { heard.run == number and was_set(heard) }) and every heard in saved {
    heard.run != number or not was_set(heard) or -300 <= heard.started_at() - start <= 300
  }
}

spec fn drifts(number: u16, saved: [Frame]) -> Bool {
  any a in saved {
    any b in saved {
      a.run == number
        and b.run == number
        and was_set(a)
        and was_set(b)
        and a.started_at() - b.started_at() > 300
    }
  }
}

// Whether `each` is what becomes of a saved frame, if its runs begin at `starts`.
spec fn is_placing_of(each: Frame, heard: Frame, starts: Map<u16, Time>) -> Bool {
  if starts.get(heard.run) is some(start) {
    each == Frame { ..heard, sent_at: each.sent_at } and each.started_at() == start
  } else {
    each == heard and was_set(heard)
  }
}

spec fn are_placed(
  frames: [Frame],
  unset: [Frame],
  saved: [Frame],
  starts: Map<u16, Time>,
) -> Bool {
  (every each in frames {
    any heard in saved { is_placing_of(each, heard, starts) }
  })
    and every heard in saved {
      if starts.has(heard.run) or was_set(heard) {
        any each in frames { is_placing_of(each, heard, starts) }
      } else {
        unset.has(heard)
      }
    }
}

proof fn starts_give_a_dating(dated: Dated, gauge: u16, saved: [Frame], starts: Map<u16, Time>) {
  require every heard in saved { heard.gauge == gauge }
  require every number, start in starts { can_begin_at(start, number, saved) }
  require every heard in saved {
    not was_set(heard) or starts.has(heard.run) or drifts(heard.run, saved)
  }

  require are_placed(dated.frames, dated.unset, saved, starts)
  claim is_dating_of(dated, gauge, saved)
}

// Other gauges' frames make no difference, and nor do repeats or the order.
pub proof fn is_dating_of_more(dated: Dated, gauge: u16, part: [Frame], whole: [Frame]) {
  require is_dating_of(dated, gauge, part)
  require every heard in part { whole.has(heard) }
  require every heard in whole {
    if heard.gauge == gauge { part.has(heard) }
  }

  claim is_dating_of(dated, gauge, whole)
}
