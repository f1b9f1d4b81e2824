// Puts saved frames back in the order they were sent, and joins them into a timeline for each
// gauge.
must only panic explicitly

import ./frame { Frame }
import ./stretch { Conflict, Stretch }

// The time leading up to this frame is left unknown.
pub data Contradiction { run: u16, sent_at: u32, conflict: Conflict }

// Nothing is known about the time between one stretch and the next.
pub type Timeline {
  pub readonly gauge: u16,
  pub readonly stretches: List<Stretch>,
  pub readonly contradictions: List<Contradiction>,
}
  // No second is in two stretches, so neither is a tip.
  claim are_in_order(@stretches)

pub spec fn are_in_order(stretches: [Stretch]) -> Bool {
  every j in 0..stretches.size {
    every i in 0..j { stretches[i].to <= stretches[j].from }
  }
}

// Returns a timeline for each gauge, in order of their numbers.
pub fn rebuild(frames: [Frame]) -> List<Timeline> { timelines_of(distinct_in_order(frames)) }

// The order in which frames arrive, and how often each does, change nothing.
pub proof fn arrival_is_ignored(a: [Frame], b: [Frame]) {
  require every heard in a { b.has(heard) }, every heard in b { a.has(heard) }
  claim rebuild(a) == rebuild(b)

  same_members_sorted(distinct_in_order(a), distinct_in_order(b), (x, y) => x < y)
}

fn distinct_in_order(frames: [Frame]) -> List<Frame> {
  claim result.strictly_sorted((x, y) => x < y)
  claim every heard in result { frames.has(heard) }, every heard in frames { result.has(heard) }

  var sorted = frames.sorted()
  prove every i in 1..sorted.size { sorted[i - 1] <= sorted[i] }
  sorted.dedup()
  proof rising_is_sorted(sorted)
  sorted
}

proof fn rising_is_sorted(frames: [Frame]) {
  require every i in 1..frames.size { frames[i - 1] < frames[i] }
  claim frames.strictly_sorted((x, y) => x < y)

  if frames.size > 1 {
    last = frames.size - 1
    rising_is_sorted(frames[..last])
    prove every i in 0..last { frames[i] < frames[last] and not (frames[last] < frames[i]) } by {
      order_is_transitive(frames[i], frames[last - 1], frames[last])
    }
  }
}

proof fn order_is_transitive(a: Frame, b: Frame, c: Frame) {
  claim if a <= b and b < c { a < c and not (c < a) }
}

fn timelines_of(sorted: [Frame]) -> List<Timeline> {
  sorted.chunks_by(heard => heard.gauge).map(frames => timeline_of(frames[0].gauge, frames))
}

fn timeline_of(gauge: u16, frames: [Frame]) -> Timeline {
  var found = List<Stretch>(), contradictions = List<Contradiction>()
  for run in frames.chunks_by(heard => heard.run) {
    join_run(without_rivals(run, edit contradictions), edit found, edit contradictions)
  }

  found.sort_by(each => each.from)
  stretches = without_overlaps(found, edit contradictions)
  Timeline { gauge, stretches, contradictions }
}

// Leaves out the frames that claim the same moment of a run, since there's no telling which is
// true.
fn without_rivals(run: [Frame], edit contradictions: List<Contradiction>) -> List<Frame> {
  var kept = List<Frame>()
  for rivals in run.chunks_by(heard => heard.uptime) {
    if rivals is [only] {
      kept.push(only)
    } else {
      for heard in rivals { contradictions.push(contradiction(heard, :has_rival)) }
    }
  }

  kept
}

// How a frame follows from the one before it in its run.
type Link = joined(Stretch) | broken(Contradiction)

// Any tip that a later frame repeats is in the nearer frame's history too, so neighbors are enough.
fn links_of(run: [Frame]) -> List<Link> {
  var links = List<Link>()
  for i, heard in run {
    if heard.uptime == 0 { continue }  // This only announces a start, so it covers no time.
    if i > 0 and run[i - 1].uptime >= heard.uptime { panic("a run's frames are in order") }
    link = Link.joined(
      if i == 0 { stretch.since_start(heard) } else { stretch.between(run[i - 1], heard) }
    ) catch conflict {
      Link.broken(contradiction(heard, conflict))
    }

    links.push(link)
  }

  links
}

// When two frames disagree about the tips, either may have the wrong total. So the stretch on each
// side of them is only kept if it has no tips that rest on the total alone.
fn join_run(run: [Frame], edit found: List<Stretch>, edit contradictions: List<Contradiction>) {
  links = links_of(run)
  for i, link in links {
    match link {
      :broken(why) => contradictions.push(why)
      :joined(each) => if each.untimed_tips > 0
          and (disputes_tips(links.get(i - 1)) or disputes_tips(links.get(i + 1))) {
        contradictions.push(Contradiction {
          run: each.run,
          sent_at: each.to,
          conflict: :total_in_doubt,
        })
      } else {
        found.push(each)
      }
    }
  }
}

fn disputes_tips(link: read Link?) -> Bool {
  link is some(:broken(why)) and why.conflict is :history_differs | :total_differs
}

fn contradiction(heard: Frame, conflict: Conflict) -> Contradiction {
  Contradiction { run: heard.run, sent_at: heard.sent_at, conflict }
}

// Stretches overlap when a clock was set back. All of those are left out, since one of them may
// call a time dry when it wasn't. `sorted` is in order of `from`.
fn without_overlaps(sorted: [Stretch], edit contradictions: List<Contradiction>) -> List<Stretch> {
  claim are_in_order(result)

  var kept = List<Stretch>(), covered_to = u32(0)
  for i, each in sorted {
    invariant are_in_order(kept), every earlier in kept { earlier.to <= covered_to }

    if each.from < covered_to or (sorted.get(i + 1) is some(next) and next.from < each.to) {
      contradictions.push(Contradiction { run: each.run, sent_at: each.to, conflict: :overlaps })
    } else {
      kept.push(each)
    }

    covered_to = max(covered_to, each.to)
  }

  kept
}
