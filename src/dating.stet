// Decides when each of a gauge's frames was sent. The frames can't show which clock is right, so
// the newest setting is believed, so long as no set clock is then out by more than is harmless.
must only panic explicitly

part proofs/dating

import ./frame { Frame, Time, are_one_run }
import ./proofs/chunks
import ./runs
import ./stretch { Contradiction, contradiction }

const earliest_set_start = 1_262_304_000  // 2010-01-01T00:00:00Z
const harmless_error = 300                // Seconds.

// A clock is set or unset as it was sent, so a run that's moved back into 2009 keeps its date.
pub data Dated {
  frames: List<Frame>,  // In order and once each. A run that drifts too far keeps its own clocks.
  unset: List<Frame>,   // Those that nothing could date, as they were sent.
}

pub spec fn was_set(heard: Frame) -> Bool { heard.sent_at - heard.uptime >= 1_262_304_000 }

// Whether two frames differ only in their clocks, and by a harmless amount if `heard` had a set
// one.
pub spec fn is_copy_of(dated: Frame, heard: Frame) -> Bool {
  are_one_run(dated, heard)
    and dated.uptime == heard.uptime
    and dated.total == heard.total
    and dated.ages == heard.ages
    and (not was_set(heard) or -300 <= dated.sent_at - heard.sent_at <= 300)
}

// Whether two of a run's set clocks are more than 300 seconds apart, and were left so.
spec fn has_drifted(each: Frame, frames: [Frame], saved: [Frame]) -> Bool {
  any a in frames {
    any b in frames {
      are_one_run(a, each)
        and are_one_run(b, each)
        and saved.has(a)
        and saved.has(b)
        and was_set(a)
        and was_set(b)
        and a.started_at() - b.started_at() > 300
    }
  }
}

// Whether all of a run's saved frames were dated from the same beginning as this one, and one of
// them had a set clock.
pub spec fn dates_its_run(each: Frame, frames: [Frame], saved: [Frame]) -> Bool {
  (any heard in saved { are_one_run(heard, each) and was_set(heard) })
    and (every other in frames {
      not are_one_run(other, each) or other.started_at() == each.started_at()
    })
    and every heard in saved {
      not are_one_run(heard, each) or any other in frames { is_copy_of(other, heard) }
    }
}

// Whether no frame of the gauge was made up or lost, and each run that could be given one date was.
pub spec fn is_dating_of(dated: Dated, gauge: u16, saved: [Frame]) -> Bool {
  (every each in dated.frames {
    each.gauge == gauge
      and (any heard in saved { is_copy_of(each, heard) })
      and (dates_its_run(each, dated.frames, saved) or has_drifted(each, dated.frames, saved))
  })
    and every heard in saved {
      heard.gauge != gauge
        or (any each in dated.frames { is_copy_of(each, heard) })
        or (not was_set(heard) and dated.unset.has(heard))
    }
}

fn has_set_clock(heard: Frame) -> Bool { heard.started_at() >= earliest_set_start }

// `saved` is one gauge's frames, in order.
pub fn date(saved: [Frame], edit contradictions: List<Contradiction>) -> Dated {
  proved require frame.are_sorted(saved), every heard in saved { heard.gauge == saved[0].gauge }
  claim frame.are_sorted(result.frames)
  claim saved.is_empty() or is_dating_of(result, saved[0].gauge, saved)

  for run in saved.chunks_by(heard => Int(heard.run)) {
    if not run.any(has_set_clock) { contradictions.push(contradiction(run[0], :clock_unset)) }
  }

  starts = chosen_starts(saved)
  dated = with_starts(saved, starts)
  proof if saved.size > 0 { starts_give_a_dating(dated, saved[0].gauge, saved, starts) }
  dated
}

fn with_starts(saved: [Frame], starts: Map<u16, Time>) -> Dated {
  claim frame.are_sorted(result.frames), are_placed(result.frames, result.unset, saved, starts)

  var frames = List<Frame>(), unset = List<Frame>()
  frames.reserve(saved.size)
  for i, heard in saved {
    invariant are_placed(frames, unset, saved[..i], starts)

    if starts.get(heard.run) is some(start) {
      sent_at = Time.of(start + heard.uptime) else panic("a clock and an uptime have 32 bits each")
      frames.push(Frame { ..heard, sent_at })
    } else if has_set_clock(heard) {
      frames.push(heard)
    } else {
      unset.push(heard)
    }
  }

  // Frames that differed only in their clocks are now repeats.
  Dated { frames: frame.distinct_in_order(frames), unset }
}

// The runs that have a set clock.
fn oldest_first(saved: [Frame]) -> List<[Frame]> {
  proved require frame.are_sorted(saved), every heard in saved { heard.gauge == saved[0].gauge }
  claim every run in result { is_whole_run(run, saved) }
  claim every heard in saved {
    not was_set(heard) or any run in result { run[0].run == heard.run }
  }

  proof chunks.are_parts(saved, heard => heard.run)
  proof chunks.are_whole(saved, heard => heard.run)
  proof chunks.leave_none_out(saved, heard => heard.run)
  by_number = saved.chunks_by(heard => Int(heard.run)).filter(run => run.any(has_set_clock))
  first = runs.first_number(by_number.map(run => run[0].run))
  by_number.sorted_by(run => run[0].run -% first)
}

// When each run began, by its number. One that drifts too far has no entry, like one with no set
// clock.
fn chosen_starts(saved: [Frame]) -> Map<u16, Time> {
  proved require frame.are_sorted(saved), every heard in saved { heard.gauge == saved[0].gauge }
  claim every number, start in result { can_begin_at(start, number, saved) }
  claim every heard in saved {
    not was_set(heard) or result.has(heard.run) or drifts(heard.run, saved)
  }

  var starts = Map<u16, Time>(), next_start: Int? = none
  in_order = oldest_first(saved)
  for i, run in reverse in_order {
    invariant every done in in_order[i..] { starts.has(done[0].run) or drifts(done[0].run, saved) }

    newest = run.last_where(has_set_clock) else panic("each of these runs has a set clock")
    var start = newest.started_at()
    if not is_harmless(start, run) { continue }

    if next_start is some(next) {
      latest_start = next - run[run.size - 1].uptime
      if latest_start < start and is_harmless(latest_start, run) { start = latest_start }
    }

    starts[newest.run] = start
    next_start = start
  }

  starts
}

// Whether a run could begin at `start`, with each set clock near enough to what it said.
fn is_harmless(start: Int, run: [Frame]) -> Bool {
  run.all(
    heard => not has_set_clock(heard)
      or heard.started_at() - harmless_error <= start <= heard.started_at() + harmless_error
  )
}
