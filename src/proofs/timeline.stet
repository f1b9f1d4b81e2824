// Why a timeline's stretches are in order, and rest on the right frames.
part of timeline

// Whether each frame was sent later than the one before it, in a run that's dated from `start`,
// which isn't before 1970.
spec fn are_steps_from(run: [Frame], start: Int) -> Bool {
  every j in 0..run.size {
    are_one_run(run[j], run[0])
      and run[j].started_at() == start
      and start >= 0
      and every i in 0..j { run[i].uptime < run[j].uptime }
  }
}

// Whether each kept frame is the only one of its run with that uptime.
spec fn are_unrivaled(kept: [Frame], run: [Frame]) -> Bool {
  every frame in kept {
    run.has(frame) and every other in run { other.uptime != frame.uptime or other == frame }
  }
}

spec fn is_in_run(each: Stretch, run: [Frame]) -> Bool {
  any frame in run {
    frame.started_at() <= each.from and is_joined(each, frame, run)
  }
}

// Whether the stretches among these links are in order, and join frames of the run.
spec fn are_chained(links: [Link], run: [Frame]) -> Bool {
  every j, link in links {
    if link is :joined(each) {
      is_in_run(each, run) and every i in 0..j {
        if links[i] is :joined(earlier) { earlier.to <= each.from }
      }
    }
  }
}

// Other runs' frames make no difference, and nor do the rivals that were left out.
proof fn rests_on_run(each: Stretch, kept: [Frame], run: [Frame], frames: [Frame]) {
  require runs.keeps_time(run), runs.is_run_of(run, frames), are_unrivaled(kept, run)
  require is_in_run(each, kept), every other in run { allows_tips_of(each, other) }
  claim rests_on(each, run[0].gauge, frames)
}
