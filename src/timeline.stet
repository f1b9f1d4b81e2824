// Puts saved frames back in the order they were sent, and joins them into a timeline for each
// gauge.
must only panic explicitly

part proofs/timeline

import ./contradiction { Contradiction }
import ./dating { Dated }
import ./frame { Frame, are_one_run, are_sorted, distinct_in_order }
import ./proofs/chunks
import ./runs
import ./stretch { Stretch }

// Nothing is known about the time between one stretch and the next.
pub type Timeline {
  pub readonly gauge: u16,
  pub readonly dated: Dated,
  pub readonly stretches: List<Stretch>,
  pub readonly contradictions: List<Contradiction>,
}
  // No second is in two stretches, so neither is a tip.
  claim are_in_order(@stretches)

pub spec fn are_in_order(stretches: [Stretch]) -> Bool {
  every j in 0..stretches.size {
    every i in 0..j { stretches[i].to <= stretches[j].from }
  }
}

pub spec fn are_by_gauge(timelines: [Timeline]) -> Bool {
  every j in 0..timelines.size {
    every i in 0..j { timelines[i].gauge < timelines[j].gauge }
  }
}

// The stretches that have some of the time after `from`, up to and including `to`.
pub fn Timeline.touching(self, from: Int, to: Int) -> [Stretch] {
  require from < to

  first = @stretches.partition_point(each => each.to <= from)
  end = @stretches.partition_point(each => each.from < to)
  @stretches[first..end]
}

// The timeline of a gauge that has no frames, which is all silence.
pub fn unheard(gauge: u16) -> Timeline {
  Timeline { gauge, dated: Dated { frames: [], unset: [] }, stretches: [], contradictions: [] }
}

// Whether all of a frame's run agrees with its clock, and no different frame has its uptime.
pub spec fn is_undisputed(frame: Frame, frames: [Frame]) -> Bool {
  every other in frames {
    if are_one_run(other, frame) {
      other.started_at() == frame.started_at() and (other.uptime != frame.uptime or other == frame)
    }
  }
}

// Whether a stretch joins `later` to the start of its run, or to an earlier frame of the same run.
pub spec fn is_joined(each: Stretch, later: Frame, frames: [Frame]) -> Bool {
  (each.from == later.started_at() and stretch.leads_to(each, 0, later)) or any earlier in frames {
    are_one_run(earlier, later)
      and each.from == earlier.sent_at
      and stretch.leads_to(each, earlier.total, later)
  }
}

// Whether a stretch has each tip that `other` lists in its time, or untimed ones that may be it.
pub spec fn allows_tips_of(each: Stretch, other: Frame) -> Bool {
  every age in other.ages {
    at = other.sent_at - age
    if each.from < at <= each.to {
      each.tip_times.has(at) or (each.untimed_tips > 0 and at <= each.open_to)
    }
  }
}

pub spec fn rests_on(each: Stretch, gauge: u16, frames: [Frame]) -> Bool {
  any later in frames {
    later.gauge == gauge
      and is_undisputed(later, frames)
      and is_joined(each, later, frames)
      and every other in frames {
        if are_one_run(other, later) { allows_tips_of(each, other) }
      }
  }
}

// Returns a timeline for each gauge, in order of their numbers.
pub fn rebuild(take frames: List<Frame>) -> List<Timeline> {
  // Dating changes no frame's tips, and moves no set clock by more than 300 seconds.
  claim every timeline in result { dating.is_dating_of(timeline.dated, timeline.gauge, frames) }

  // No stretch crosses a restart, mixes two gauges, is dated by a clock that moved, or denies a tip
  // that a frame of its run lists.
  claim every timeline in result {
    every each in timeline.stretches { rests_on(each, timeline.gauge, timeline.dated.frames) }
  }

  // A gauge that was heard has one timeline, so none is left out of a report or is in it twice.
  claim every frame in frames {
    any timeline in result { timeline.gauge == frame.gauge }
  }

  claim are_by_gauge(result)

  timelines_of(distinct_in_order(frames))
}

// The order in which frames arrive, and how often each does, change nothing.
pub proof fn arrival_is_ignored(a: [Frame], b: [Frame]) {
  require every frame in a { b.has(frame) }, every frame in b { a.has(frame) }
  claim rebuild(a) == rebuild(b)

  same_members_sorted(distinct_in_order(a), distinct_in_order(b), (x, y) => x < y)
}

fn timelines_of(sorted: [Frame]) -> List<Timeline> {
  proved require are_sorted(sorted)
  claim every timeline in result { dating.is_dating_of(timeline.dated, timeline.gauge, sorted) }
  claim every timeline in result {
    every each in timeline.stretches { rests_on(each, timeline.gauge, timeline.dated.frames) }
  }

  claim every frame in sorted {
    any timeline in result { timeline.gauge == frame.gauge }
  }

  claim are_by_gauge(result)

  proof chunks.keys_rise(sorted, frame => frame.gauge)
  proof chunks.leave_none_out(sorted, frame => frame.gauge)
  proof chunks.are_parts(sorted, frame => frame.gauge)
  proof chunks.are_whole(sorted, frame => frame.gauge)
  var timelines = List<Timeline>()
  gauges = sorted.chunks_by(frame => Int(frame.gauge))
  for i, frames in gauges {
    invariant timelines.size == i and every k in 0..i { timelines[k].gauge == gauges[k][0].gauge }
    invariant every timeline in timelines {
      dating.is_dating_of(timeline.dated, timeline.gauge, sorted)
    }

    invariant every timeline in timelines {
      every each in timeline.stretches { rests_on(each, timeline.gauge, timeline.dated.frames) }
    }

    next = timeline_of(frames[0].gauge, frames)
    proof dating.is_dating_of_more(next.dated, next.gauge, frames, sorted)
    timelines.push(next)
  }

  timelines
}

fn timeline_of(gauge: u16, saved: [Frame]) -> Timeline {
  proved require saved.size > 0, are_sorted(saved), every frame in saved { frame.gauge == gauge }
  claim result.gauge == gauge, dating.is_dating_of(result.dated, gauge, saved)
  claim every each in result.stretches { rests_on(each, gauge, result.dated.frames) }

  var stretches = List<Stretch>(), contradictions = List<Contradiction>()
  dated = dating.date(saved, edit contradictions)
  believed = runs.believed(dated.frames, edit contradictions)
  for i, run in believed {
    invariant every each in stretches {
      every j in i..believed.size { each.to <= believed[j][0].started_at() }
    }

    kept = without_rivals(run, edit contradictions)
    joined = without_missing_tips(join_run(kept, edit contradictions), run, edit contradictions)
    prove every each in joined { rests_on(each, gauge, dated.frames) } by {
      rests_on_run(each, kept, run, dated.frames)
    }

    stretches.append(joined)
  }

  Timeline { gauge, dated, stretches, contradictions }
}

// Leaves out the frames that claim the same moment of a run, since there's no telling which is
// true.
fn without_rivals(run: [Frame], edit contradictions: List<Contradiction>) -> List<Frame> {
  proved require runs.keeps_time(run), run[0].started_at() >= 0
  claim are_unrivaled(result, run)
  claim are_steps_from(result, run[0].started_at())

  proof chunks.keys_rise(run, frame => frame.uptime)
  proof chunks.are_whole(run, frame => frame.uptime)
  var kept = List<Frame>()
  moments = run.chunks_by(frame => Int(frame.uptime))
  for i, rivals in moments {
    invariant every frame in kept {
      every j in i..moments.size { frame.uptime < moments[j][0].uptime }
    }

    if rivals is [only] {
      kept.push(only)
    } else {
      for frame in rivals { contradictions.push(Contradiction.of(frame, :has_rival)) }
    }
  }

  kept
}

// How a frame follows from the one before it in its run.
type Link =
  | start  // The frame only announces its run, so it covers no time.
  | joined(Stretch)
  | broken(Contradiction)  // They disagree about the tips.

// Returns one link for each frame.
fn links_of(run: [Frame]) -> List<Link> {
  proved require run.is_empty() or are_steps_from(run, run[0].started_at())
  claim are_chained(result, run), result.size == run.size

  var links = List<Link>()
  for i, frame in run {
    if frame.uptime == 0 {
      links.push(:start)
      continue
    }

    link = Link.joined(
      if i == 0 { stretch.since_start(frame) } else { stretch.between(run[i - 1], frame) }
    ) catch conflict {
      Link.broken(Contradiction.of(frame, conflict))
    }

    links.push(link)
  }

  links
}

// When two frames disagree about the tips, either may be the faulty one. So a stretch that ends or
// begins at one of them is only kept if the history of the next frame confirms all of it.
fn join_run(run: [Frame], edit contradictions: List<Contradiction>) -> List<Stretch> {
  proved require run.is_empty() or are_steps_from(run, run[0].started_at())
  claim are_in_order(result), every each in result { is_in_run(each, run) }

  var found = List<Stretch>()
  links = links_of(run)
  for i, link in links {
    invariant every each in found {
      any k in 0..i { links[k] is :joined(same) and same == each }
    }

    match link {
      :start => {}
      :broken(why) => contradictions.push(why)
      :joined(each) => if (disputes_tips(links.get(i - 1)) and not each.is_confirmed_by(run[i]))
          or (disputes_tips(links.get(i + 1)) and not each.is_confirmed_by(run[i + 1])) {
        contradictions.push(each.contradiction(:rain_in_doubt))
      } else {
        found.push(each)
      }
    }
  }

  found
}

fn disputes_tips(link: read Link?) -> Bool { link is some(:broken(_)) }

// Leaves out each stretch in which the run's frames list tips that it has no room for. Those frames
// may be rivals, or be sent long after it, and there's no telling that they're the faulty ones.
fn without_missing_tips(
  take joined: List<Stretch>,
  run: [Frame],
  edit contradictions: List<Contradiction>,
) -> List<Stretch> {
  proved require are_in_order(joined)
  claim are_in_order(result), every each in result { joined.has(each) }
  claim every each in result {
    every other in run { allows_tips_of(each, other) }
  }

  listed = listed_tips(run)
  var found = List<Stretch>()
  for each in take joined {
    first = listed.partition_point(at => at <= each.from)
    end = listed.partition_point(at => at <= each.to)
    missing = listed[first..end].filter(at => not each.tip_times.has(at))
    if missing.size > each.untimed_tips or missing.any(at => at > each.open_to) {
      contradictions.push(each.contradiction(:tip_missing))
    } else {
      found.push(each)
    }
  }

  found
}

// The time of every tip that any of the frames lists, once each and in order.
fn listed_tips(run: [Frame]) -> List<Int> {
  claim result.strictly_sorted((a, b) => a < b)
  claim every frame in run {
    every age in frame.ages { result.has(frame.sent_at - age) }
  }

  var times = run.flat_map(frame => frame.tip_times())
  times.sort()
  times.dedup()
  times
}
