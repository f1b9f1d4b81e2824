// The lemmas behind truth.stet.
part of truth

proof fn fell_adds_up(rain: [Int], from: Int, middle: Int, to: Int) {
  require from <= middle <= to
  decreases to - middle
  claim fell(rain, from, to) == fell(rain, from, middle) + fell(rain, middle, to)

  if middle < to { fell_adds_up(rain, from, middle, to - 1) }
}

spec fn listed(each: Stretch, from: Int, to: Int) -> Int {
  each.tip_times.count(at => from < at <= to)
}

proof fn one_second_more(each: Stretch, from: Int, to: Int) {
  require from < to
  claim listed(each, from, to)
    == listed(each, from, to - 1) + if each.tip_times.has(to) { 1 } else { 0 }

  prove each.tip_times.count(at => at == to) == if each.tip_times.has(to) { 1 } else { 0 }
}

// Listed tips are in different seconds, so if each is real, there are no more than fell.
proof fn listed_tips_fell(each: Stretch, rain: [Int], from: Int, to: Int) {
  require every at in each.tip_times { rain.has(at) }
  decreases to - from
  claim listed(each, from, to) <= fell(rain, from, to)

  if from < to {
    listed_tips_fell(each, rain, from, to - 1)
    one_second_more(each, from, to)
  }
}

proof fn fallen_tips_are_listed(each: Stretch, rain: [Int], from: Int, to: Int) {
  require every second in from + 1..=to { not rain.has(second) or each.tip_times.has(second) }
  decreases to - from
  claim fell(rain, from, to) <= listed(each, from, to)

  if from < to {
    fallen_tips_are_listed(each, rain, from, to - 1)
    one_second_more(each, from, to)
  }
}

// The counter gives the tips apart from whole turns, and the history limits how many there can be.
proof fn join_is_true(each: Stretch, total: Int, later: Frame, rain: [Int]) {
  spec start = later.sent_at - later.uptime

  require stretch.leads_to(each, total, later), counts_truly(later, start, rain)
  require start <= each.from, total == fell(rain, start, each.from) % 4096

  claim is_true_to(each, rain)

  spec unlisted_to = each.from + stretch.room_for_untimed(later, each.to - each.from)
  fell_adds_up(rain, start, each.from, each.to)
  fell_adds_up(rain, each.from, unlisted_to, each.to)
  listed_tips_fell(each, rain, each.from, each.to)
  fallen_tips_are_listed(each, rain, unlisted_to, each.to)
  prove listed(each, each.from, each.to) == each.tip_times.size
}

proof fn stretch_is_true(each: Stretch, gauge: u16, frames: [Frame], rain: [Int]) {
  require timeline.rests_on(each, gauge, frames), is_honest(gauge, frames, rain)
  claim is_true_to(each, rain)

  prove every later in frames {
    if later.gauge == gauge
        and timeline.is_undisputed(later, frames)
        and timeline.is_joined(each, later, frames) {
      is_true_to(each, rain)
    }
  } by {
    spec start = later.sent_at - later.uptime
    prove counts_truly(later, start, rain)
    if each.from == start and stretch.leads_to(each, 0, later) {
      join_is_true(each, 0, later, rain)
    }

    prove every earlier in frames {
      if earlier.gauge == gauge
          and earlier.run == later.run
          and each.from == earlier.sent_at
          and stretch.leads_to(each, earlier.total, later) {
        is_true_to(each, rain)
      }
    } by {
      prove counts_truly(earlier, start, rain)
      join_is_true(each, earlier.total, later, rain)
    }
  }
}
