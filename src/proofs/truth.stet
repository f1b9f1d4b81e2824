// The lemmas behind truth.stet.
part of truth

proof fn fell_adds_up(rain: [Int], from: Int, middle: Int, to: Int) {
  require from <= middle <= to
  decreases to - middle
  claim fell(rain, from, to) == fell(rain, from, middle) + fell(rain, middle, to)

  if middle < to { fell_adds_up(rain, from, middle, to - 1) }
}

spec fn listed(each: Stretch, from: Int, to: Int) -> Int {
  each.tip_times.count(at => from < at <= to)
}

// Listed tips are in different seconds, so if each is real, there are no more than fell.
proof fn listed_tips_fell(each: Stretch, rain: [Int], from: Int, to: Int) {
  require every at in each.tip_times { rain.has(at) }
  decreases to - from
  claim listed(each, from, to) <= fell(rain, from, to)

  if from < to { listed_tips_fell(each, rain, from, to - 1) }
}

proof fn fallen_tips_are_listed(each: Stretch, rain: [Int], from: Int, to: Int) {
  require every second in from + 1..=to { not rain.has(second) or each.tip_times.has(second) }
  decreases to - from
  claim fell(rain, from, to) <= listed(each, from, to)

  if from < to { fallen_tips_are_listed(each, rain, from, to - 1) }
}

// The counter gives the tips apart from whole turns, and the history limits how many there can be.
proof fn join_is_true(each: Stretch, total: Int, later: Frame, rain: [Int]) {
  spec start = later.sent_at - later.uptime

  require stretch.leads_to(each, total, later), counts_truly(later, start, rain)
  require start <= each.from, total == fell(rain, start, each.from) % 4096

  claim is_true_to(each, rain)

  fell_adds_up(rain, start, each.from, each.to)
  listed_tips_fell(each, rain, each.from, each.to)
  fallen_tips_are_listed(each, rain, each.open_to, each.to)
}

proof fn stretch_is_true(each: Stretch, timeline: Timeline, frames: [Frame], rain: [Int]) {
  spec dated = timeline.dated.frames

  require dating.is_dating_of(timeline.dated, timeline.gauge, frames)
  require rests_on(each, timeline.gauge, dated), is_honest(timeline, frames, rain)

  claim is_true_to(each, rain)

  prove every later in dated {
    if is_undisputed(later, dated) and is_joined(each, later, dated) { is_true_to(each, rain) }
  } by {
    spec start = later.sent_at - later.uptime

    // This is the run's true start, and dating changed no frame's tips.
    prove every other in dated {
      not are_one_run(other, later) or counts_truly(other, start, rain)
    }

    // The stretch begins either there, or at an earlier frame whose total is true too.
    join_is_true(each, fell(rain, start, each.from) % 4096, later, rain)
  }
}

// How many tips can have fallen in part of a stretch, besides those that it lists there. At most
// one falls in each second, whether that's inside the part or outside it.
proof fn unlisted_tips_are_bounded(each: Stretch, rain: [Int], low: Int, high: Int) {
  spec unlisted = fell(rain, low, high) - listed(each, low, high)
  spec seconds_outside = (low - each.from) + (each.to - high)

  require is_true_to(each, rain), each.from <= low < high <= each.to

  claim 0 <= unlisted <= stretch.open_seconds_inside(each, low, high)
  claim unlisted >= each.untimed_tips - seconds_outside
  claim each.may_hide_wrap or unlisted <= each.untimed_tips

  // The stretch is cut into the time before, during and after.
  fell_adds_up(rain, each.from, low, each.to)
  fell_adds_up(rain, low, high, each.to)

  // Each of the three has at least its listed tips.
  listed_tips_fell(each, rain, each.from, low)
  listed_tips_fell(each, rain, low, high)
  listed_tips_fell(each, rain, high, each.to)

  spec known_from = min(max(each.open_to, low), high)

  // The time during is cut again where the open part ends.
  fell_adds_up(rain, low, known_from, high)

  // Every tip after that is listed.
  fallen_tips_are_listed(each, rain, known_from, high)
}

// What a stretch gives an interval, beside what fell in the time that they share.
proof fn share_is_true(each: Stretch, rain: [Int], from: Int, to: Int) {
  spec low = max(from, each.from)
  spec high = min(to, each.to)

  require is_true_to(each, rain), low < high

  claim interval.certain_tips(each, from, to) <= fell(rain, low, high)
  claim if interval.is_certain_at(each, high, from, to) {
    interval.certain_tips(each, from, to) == fell(rain, low, high)
  }

  unlisted_tips_are_bounded(each, rain, low, high)
}

spec fn are_certain_until(stretches: [Stretch], from: Int, to: Int, until: Int) -> Bool {
  every second in from + 1..=until {
    any each in stretches { interval.is_certain_at(each, second, from, to) }
  }
}

// By induction from the last stretch back. What's left of the interval ends at `until`.
proof fn certain_tips_fell(stretches: [Stretch], rain: [Int], from: Int, to: Int, until: Int) {
  require are_in_order(stretches), until <= to
  require every each in stretches { is_true_to(each, rain) and min(each.to, to) <= until }
  decreases stretches.size

  spec tips = stretches.sum(each => interval.certain_tips(each, from, to))
  claim tips <= fell(rain, from, until)
  claim if are_certain_until(stretches, from, to, until) { tips == fell(rain, from, until) }

  if stretches.last() is some(last) {
    before = stretches[..stretches.size - 1]
    low = max(from, last.from)
    high = min(to, last.to)
    prove tips
      == before.sum(each => interval.certain_tips(each, from, to))
        + interval.certain_tips(last, from, to)
    if low < high {
      certain_tips_fell(before, rain, from, to, low)
      share_is_true(last, rain, from, to)
    } else {
      certain_tips_fell(before, rain, from, to, until)
    }
  }
}

spec fn is_true_row(row: Row, rain: [Int]) -> Bool {
  tipped = fell(rain, row.rainfall.from, row.rainfall.to)
  row.rainfall.tips <= tipped and if is_exact(row) { row.rainfall.tips == tipped }
}

proof fn row_is_true(row: Row, timeline: Timeline, rain: [Int]) {
  require report.is_sound(row, timeline),
    every each in timeline.stretches { is_true_to(each, rain) }
  claim is_true_row(row, rain)

  certain_tips_fell(timeline.stretches, rain, row.rainfall.from, row.rainfall.to, row.rainfall.to)
}

spec fn is_dry_at(each: Stretch, second: Int) -> Bool {
  each.from < second <= each.to
    and (each.untimed_tips == 0 or second > each.open_to)
    and not each.tip_times.has(second)
}

proof fn dry_row_has_dry_stretches(row: Row, timeline: Timeline, second: Int) {
  spec from = row.rainfall.from
  spec to = row.rainfall.to

  require report.is_sound(row, timeline), row.rainfall.status() is :dry, from < second <= to

  claim any each in timeline.stretches { is_dry_at(each, second) }
}

proof fn dry_stretch_is_unlisted(each: Stretch, timeline: Timeline, frames: [Frame], second: Int) {
  require dating.is_dating_of(timeline.dated, timeline.gauge, frames)
  require rests_on(each, timeline.gauge, timeline.dated.frames), is_dry_at(each, second)
  claim has_run_without_tip(timeline, frames, second)
}

// Dry and measured intervals, the time that `--wet` omits and `below` all rest on this.
proof fn covered_second_was_heard(timeline: Timeline, frames: [Frame], second: Int) {
  spec dated = timeline.dated.frames

  require dating.is_dating_of(timeline.dated, timeline.gauge, frames)
  require every each in timeline.stretches { rests_on(each, timeline.gauge, dated) }
  require not interval.is_silent(timeline.stretches, second)

  claim any saved in frames {
    saved.gauge == timeline.gauge and is_heard_by(saved, frames, second)
  }
}
