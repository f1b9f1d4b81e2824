// Decides when each of a gauge's frames was sent. The frames can't show which clock is right, so
// the newest setting is believed, so long as no set clock is then out by more than is harmless.
must only panic explicitly

part proofs/dating

import ./contradiction { Contradiction }
import ./frame { Frame, Time, are_one_run, are_sorted, distinct_in_order }
import ./proofs/chunks
import ./runs

const earliest_set_start = 1_262_304_000  // 2010-01-01T00:00:00Z
const harmless_error = 300                // Seconds.

// A clock is set or unset as it was sent, so a run that's moved back into 2009 keeps its date.
pub data Dated {
  frames: List<Frame>,  // In order and once each. A run that drifts too far keeps its own clocks.
  unset: List<Frame>,   // Those that nothing could date, as they were sent.
}

// The frames of a run that has a set clock, and the last of them that has one.
data SetRun { frames: [Frame], last_set: read Frame }

// When a run began, and the greatest uptime at which its clock was set.
data RunDate { start: Time, lasted: u32 }

pub spec fn was_set(frame: Frame) -> Bool { frame.sent_at - frame.uptime >= 1_262_304_000 }

// Whether a set clock shows that the run lasted until this frame. Any later one could be from a
// replacement gauge with the same numbers.
pub spec fn is_up_to_last_set_clock(frame: Frame, saved: [Frame]) -> Bool {
  any other in saved {
    are_one_run(other, frame) and was_set(other) and frame.uptime <= other.uptime
  }
}

// Whether two frames differ only in their clocks, and by a harmless amount if `frame` had a set
// one.
pub spec fn is_copy_of(dated: Frame, frame: Frame) -> Bool {
  are_one_run(dated, frame)
    and dated.uptime == frame.uptime
    and dated.total == frame.total
    and dated.ages == frame.ages
    and (not was_set(frame) or -300 <= dated.sent_at - frame.sent_at <= 300)
}

// Whether two of a run's set clocks are more than 300 seconds apart, and were left so.
spec fn has_drifted(each: Frame, frames: [Frame], saved: [Frame]) -> Bool {
  any a in frames {
    any b in frames {
      are_one_run(a, each)
        and are_one_run(b, each)
        and saved.has(a)
        and saved.has(b)
        and was_set(a)
        and was_set(b)
        and a.started_at() - b.started_at() > 300
    }
  }
}

// Whether all of a run's saved frames, up to its last set clock, were dated from the same beginning
// as this one.
pub spec fn dates_its_run(each: Frame, frames: [Frame], saved: [Frame]) -> Bool {
  (every other in frames {
    not are_one_run(other, each) or other.started_at() == each.started_at()
  })
    and every frame in saved {
      not (are_one_run(frame, each) and is_up_to_last_set_clock(frame, saved))
        or any other in frames { is_copy_of(other, frame) }
    }
}

// Whether no frame of the gauge was made up or lost, and each run that could be given one date was.
pub spec fn is_dating_of(dated: Dated, gauge: u16, saved: [Frame]) -> Bool {
  (every each in dated.frames {
    each.gauge == gauge
      and (any frame in saved { is_copy_of(each, frame) })
      and is_up_to_last_set_clock(each, saved)
      and (dates_its_run(each, dated.frames, saved) or has_drifted(each, dated.frames, saved))
  })
    and every frame in saved {
      frame.gauge != gauge
        or (any each in dated.frames { is_copy_of(each, frame) })
        or (not was_set(frame) and dated.unset.has(frame))
    }
}

fn has_set_clock(frame: Frame) -> Bool { frame.started_at() >= earliest_set_start }

// `saved` is one gauge's frames, in order.
pub fn date(saved: [Frame], edit contradictions: List<Contradiction>) -> Dated {
  proved require are_sorted(saved), every frame in saved { frame.gauge == saved[0].gauge }
  claim are_sorted(result.frames), every frame in result.frames { frame.started_at() >= 0 }
  claim saved.is_empty() or is_dating_of(result, saved[0].gauge, saved)

  dates = chosen_dates(saved, edit contradictions)
  dated = with_dates(saved, dates)
  proof if saved.size > 0 { dates_give_a_dating(dated, saved[0].gauge, saved, dates) }
  dated
}

// Each run's date, by its number. One that drifts too far has no entry, like one with no set clock.
fn chosen_dates(saved: [Frame], edit contradictions: List<Contradiction>) -> Map<u16, RunDate> {
  proved require are_sorted(saved), every frame in saved { frame.gauge == saved[0].gauge }
  claim every number, run in result { fits_clocks(run, number, saved) }
  claim every frame in saved {
    not was_set(frame) or result.has(frame.run) or drifts(frame.run, saved)
  }

  by_number = runs_with_set_clocks(saved, edit contradictions)
  oldest_first = runs.in_restart_order(by_number, run => run.last_set.run)
  var dates = Map<u16, RunDate>(), next_start: Int? = none
  for i, run in reverse oldest_first {
    invariant every done in oldest_first[i..] {
      dates.has(done.last_set.run) or drifts(done.last_set.run, saved)
    }

    var start = run.last_set.started_at()
    if not is_harmless(start, run.frames) { continue }

    lasted = run.last_set.uptime
    if next_start is some(next) {
      latest_start = next - lasted
      if latest_start < start and is_harmless(latest_start, run.frames) { start = latest_start }
    }

    dates[run.last_set.run] = RunDate { start, lasted }
    next_start = start
  }

  dates
}

// In order of their numbers. Reports each run that has no set clock, or goes on after its last.
fn runs_with_set_clocks(saved: [Frame], edit contradictions: List<Contradiction>) -> List<SetRun> {
  proved require are_sorted(saved), every frame in saved { frame.gauge == saved[0].gauge }
  claim are_set_runs_of(result, saved)

  proof chunks.are_parts(saved, frame => frame.run)
  proof chunks.are_whole(saved, frame => frame.run)
  proof chunks.leave_none_out(saved, frame => frame.run)
  var found = List<SetRun>()
  by_number = saved.chunks_by(frame => Int(frame.run))
  for i, frames in by_number {
    invariant every run in found { is_set_run_of(run, saved) }
    invariant every done in by_number[..i] {
      (every frame in done { not was_set(frame) })
        or any run in found { run.last_set.run == done[0].run }
    }

    last_set = frames.find_last_where(has_set_clock) else {
      contradictions.push(Contradiction.of(frames[0], :clock_unset))
      continue
    }

    if frames.get(last_set + 1) is some(next) {
      contradictions.push(Contradiction.of(next, :ends_unset))
    }

    found.push(SetRun { frames, last_set: frames[last_set] })
  }

  found
}

// Whether a run could begin at `start`, with each set clock near enough to what it said.
fn is_harmless(start: Int, run: [Frame]) -> Bool {
  run.all(
    frame => not has_set_clock(frame)
      or frame.started_at() - harmless_error <= start <= frame.started_at() + harmless_error
  )
}

fn with_dates(saved: [Frame], dates: Map<u16, RunDate>) -> Dated {
  claim are_sorted(result.frames), are_placed(result.frames, result.unset, saved, dates)

  var frames = List<Frame>(), unset = List<Frame>()
  frames.reserve(saved.size)
  for i, frame in saved {
    invariant are_placed(frames, unset, saved[..i], dates)

    if dates.get(frame.run) is some(run) and frame.uptime <= run.lasted {
      sent_at = Time.of(run.start + frame.uptime) else panic("it's no later than a set clock")
      frames.push(Frame { ..frame, sent_at })
    } else if has_set_clock(frame) {
      frames.push(frame)
    } else {
      unset.push(frame)
    }
  }

  // Frames that differed only in their clocks are now repeats.
  Dated { frames: distinct_in_order(frames), unset }
}
