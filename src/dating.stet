// Decides when each of a gauge's frames was sent. The frames can't show which clock is right, so
// the newest setting is believed, so long as no set clock is then out by more than is harmless.
must only panic explicitly

import ./frame { Frame, Time }
import ./runs
import ./stretch { Contradiction, contradiction }

const earliest_set_start = 1_262_304_000  // 2010-01-01T00:00:00Z
const harmless_error = 300                // Seconds.

// A clock is set or unset as it was sent, so a run that's moved back into 2009 keeps its date.
pub data Dated {
  frames: List<Frame>,  // In order and once each. A run that drifts too far keeps its own clocks.
  unset: List<Frame>,   // Those that nothing could date, as they were sent.
}

fn has_set_clock(heard: Frame) -> Bool { heard.started_at() >= earliest_set_start }

// `saved` is one gauge's frames, in order.
pub fn date(saved: [Frame], edit contradictions: List<Contradiction>) -> Dated {
  by_number = saved.chunks_by(heard => Int(heard.run))
  for run in by_number {
    if not run.any(has_set_clock) { contradictions.push(contradiction(run[0], :clock_unset)) }
  }

  starts = chosen_starts(in_restart_order(by_number.filter(run => run.any(has_set_clock))))
  var frames = List<Frame>(), unset = List<Frame>()
  frames.reserve(saved.size)
  for heard in saved {
    if starts.get(heard.run) is some(start) {
      sent_at = Time.of(start + heard.uptime) else panic("a clock and an uptime have 32 bits each")
      frames.push(Frame { ..heard, sent_at })
    } else if has_set_clock(heard) {
      frames.push(heard)
    } else {
      unset.push(heard)
    }
  }

  // Frames that differed only in their clocks are now repeats.
  Dated { frames: frame.distinct_in_order(frames), unset }
}

fn in_restart_order(by_number: [[Frame]]) -> List<[Frame]> {
  first = runs.first_number(by_number.map(run => run[0].run))
  by_number.sorted_by(run => run[0].run -% first)
}

// When each run began, by its number. One that drifts too far has no entry.
fn chosen_starts(oldest_first: [[Frame]]) -> Map<u16, Int> {
  var starts = Map<u16, Int>(), next_start: Int? = none
  for run in reverse oldest_first {
    newest = run.last_where(has_set_clock) else panic("each of these runs has a set clock")
    var start = newest.started_at()
    if not is_harmless(start, run) { continue }

    if next_start is some(next) {
      latest_start = next - run[run.size - 1].uptime
      if latest_start < start and is_harmless(latest_start, run) { start = latest_start }
    }

    starts[newest.run] = start
    next_start = start
  }

  starts
}

// Whether a run could begin at `start`, with each set clock near enough to what it said.
fn is_harmless(start: Int, run: [Frame]) -> Bool {
  run.all(heard => not has_set_clock(heard) or (heard.started_at() - start).abs() <= harmless_error)
}
