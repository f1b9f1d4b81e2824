// Splits a gauge's frames into runs, and leaves out the runs whose clock can't be believed.
must only panic explicitly

import ./contradiction { Contradiction }
import ./frame { Frame, are_sorted }
import ./proofs/chunks

// Neighboring frames of a run that agree on when it began, and the time that they say it covers.
data Span {
  run: u16,
  frames: [Frame],
  from: Int,
  to: Int,
  is_steady: Bool,  // These are all of the run's frames.
}

// The latest that a run began and the earliest that it ended, if any setting of its clock is right.
data Extent { run: u16, began_by: Int, lasted_to: Int }

// Whether these are sorted frames of one run, which agree on when it began.
pub spec fn keeps_time(run: [Frame]) -> Bool {
  run.size > 0 and are_sorted(run) and every frame in run {
    frame.gauge == run[0].gauge
      and frame.run == run[0].run
      and frame.started_at() == run[0].started_at()
  }
}

// Whether `run` has just the frames with its run number.
pub spec fn is_run_of(run: [Frame], frames: [Frame]) -> Bool {
  (every frame in run { frames.has(frame) }) and every frame in frames {
    if frame.run == run[0].run { run.has(frame) }
  }
}

spec fn is_sound(span: Span) -> Bool {
  keeps_time(span.frames)
    and span.from == span.frames[0].started_at()
    and every frame in span.frames { frame.sent_at <= span.to }
}

// Whether each run's last frame was sent by the time that the next one began.
pub spec fn are_in_order(runs: [[Frame]]) -> Bool {
  every j in 0..runs.size {
    keeps_time(runs[j]) and every i in 0..j {
      every frame in runs[i] { frame.sent_at <= runs[j][0].started_at() }
    }
  }
}

// Returns the runs of one gauge's dated frames, in order of time.
//
// When frames still disagree about the clock, there's no telling which is right, and the wrong one
// would put dry weather at a time that nobody heard. So all of each run that's involved is left
// out.
pub fn believed(frames: [Frame], edit contradictions: List<Contradiction>) -> List<[Frame]> {
  proved require are_sorted(frames), every frame in frames { frame.gauge == frames[0].gauge }
  claim are_in_order(result), every run in result { is_run_of(run, frames) }

  proof chunks.are_parts(frames, frame => frame.run)
  proof chunks.are_whole(frames, frame => frame.run)
  var spans = List<Span>()
  for run in frames.chunks_by(frame => Int(frame.run)) {
    invariant every span in spans {
      if span.is_steady { is_run_of(span.frames, frames) }
    }

    spans.append(spans_of(run, edit contradictions))
  }

  misplaced = out_of_order(in_restart_order(extents_of(spans), extent => extent.run))
  spans.sort_by(span => (span.from, span.to))
  without_clashes(spans, misplaced, edit contradictions)
}

// A run that dating gave one beginning is one span. One that drifted too far has kept its own
// clocks, so a new span starts, and is reported, wherever they give another beginning.
fn spans_of(run: [Frame], edit contradictions: List<Contradiction>) -> List<Span> {
  proved require are_sorted(run)
  proved require every frame in run { frame.gauge == run[0].gauge and frame.run == run[0].run }
  claim every span in result { is_sound(span) }
  claim every span in result {
    if span.is_steady { span.frames == run }
  }

  proof chunks.are_parts(run, frame => frame.started_at())
  var spans = List<Span>()
  for frames in run.chunks_by(frame => frame.started_at()) {
    invariant every span in spans { is_sound(span) }

    invariant every span in spans {
      if span.is_steady { span.frames == run }
    }

    from = frames[0].started_at()
    if not spans.is_empty() {
      contradictions.push(Contradiction.of(frames[0], :clock_moved))
    }

    to = frames[frames.size - 1].sent_at
    is_steady = frames.size == run.size
    spans.push(Span { run: frames[0].run, frames, from, to, is_steady })
  }

  spans
}

// `spans` is in order of run number.
fn extents_of(spans: [Span]) -> List<Extent> {
  var found = List<Extent>()
  for span in spans {
    if edit found.last() is some(last) and last.run == span.run {
      last.began_by = max(last.began_by, span.from)
      last.lasted_to = min(last.lasted_to, span.to)
    } else {
      found.push(Extent { run: span.run, began_by: span.from, lasted_to: span.to })
    }
  }

  found
}

// Puts a gauge's runs, which are given in order of their numbers, in the order of its restarts.
pub fn in_restart_order<Run: Copy>(by_number: [Run], number: fn(Run) -> u16) -> List<Run> {
  first = first_number(by_number.map(number))
  by_number.sorted_by(run => number(run) -% first)
}

// The run number wraps, so the first run is taken to be the one after the most numbers not heard.
fn first_number(sorted: [u16]) -> u16 {
  var before = sorted.last() else return 0
  var first: u16 = 0, widest: u16 = 0
  for number in sorted {
    if number -% before > widest {
      first = number
      widest = number -% before
    }

    before = number
  }

  first
}

// The runs that are dated before the end of an earlier one, or after the start of a later one.
fn out_of_order(runs: [Extent]) -> Set<u16> {
  var found = Set<u16>(), latest_end = 0, earliest_start = Int.max_value()
  for each in runs {
    if each.began_by < latest_end { found.add(each.run) }
    latest_end = max(latest_end, each.lasted_to)
  }

  for each in reverse runs {
    if each.lasted_to > earliest_start { found.add(each.run) }
    earliest_start = min(earliest_start, each.began_by)
  }

  found
}

// Returns the steady runs that overlap no other span, and aren't misplaced. `sorted` is in order of
// time.
fn without_clashes(
  take sorted: List<Span>,
  misplaced: Set<u16>,
  edit contradictions: List<Contradiction>,
) -> List<[Frame]> {
  from sorted
  proved require every span in sorted { is_sound(span) }
  claim are_in_order(result)
  claim every run in result {
    any span in sorted { span.is_steady and span.frames == run }
  }

  var kept = List<[Frame]>(), covered_to = 0
  for i, span in sorted {
    invariant every run in kept {
      every frame in run { frame.sent_at <= covered_to }
    }

    if span.is_steady {
      last = span.frames[span.frames.size - 1]
      if span.from < covered_to or (sorted.get(i + 1) is some(next) and next.from < span.to) {
        contradictions.push(Contradiction.of(last, :overlaps))
      } else if misplaced.has(span.run) {
        contradictions.push(Contradiction.of(last, :out_of_order))
      } else {
        kept.push(span.frames)
      }
    }

    covered_to = max(covered_to, span.to)
  }

  kept
}
