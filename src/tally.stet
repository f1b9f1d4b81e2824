// The least and the most tips that a window can have had, however long it is.
must only panic explicitly

part proofs/tally

import ./stretch { Stretch, open_seconds_inside, seconds_inside }
import ./timeline { Timeline, are_in_order }

// A gap's untimed tips may be anywhere in its open part, at most one a second, so a window has two
// amounts.
pub data Amounts { least: Int, most: Int }

// The timed tips, and the untimed ones less one for each second of the gap outside the window.
pub spec fn least_of(each: Stretch, from: Int, to: Int) -> Int {
  outside = each.to - each.from - seconds_inside(each, from, to)
  each.tip_times.count(at => from < at <= to) + max(each.untimed_tips - outside, 0)
}

// The timed tips, and the untimed ones up to one for each second of the open part inside the
// window.
pub spec fn most_of(each: Stretch, from: Int, to: Int) -> Int {
  each.tip_times.count(at => from < at <= to)
    + min(each.untimed_tips, open_seconds_inside(each, from, to))
}

pub spec fn least(stretches: [Stretch], from: Int, to: Int) -> Int {
  claim result >= 0

  stretches.sum(each => least_of(each, from, to))
}

pub spec fn most(stretches: [Stretch], from: Int, to: Int) -> Int {
  claim result >= 0

  stretches.sum(each => most_of(each, from, to))
}

// A gauge's stretches, with a running total so that those inside a window needn't be visited.
pub type Tally {
  pub readonly stretches: [Stretch],
  tips_before: List<Int>,  // For each stretch, and then for the end.
  first: Size = 0,         // The stretches that the last window overlapped are first..end.
  end: Size = 0,
}
  claim are_in_order(@stretches), @first <= @stretches.size, @end <= @stretches.size
  claim are_running_totals(@tips_before, @stretches)

pub fn Tally.new(timeline: Timeline) -> Tally {
  claim result.stretches == timeline.stretches

  var tips_before: List<Int> = [0]
  for i, each in timeline.stretches { tips_before.push(tips_before[i] + each.tips()) }

  Tally { stretches: timeline.stretches, tips_before }
}

// For the time after `from`, up to and including `to`. It's quick if the last window was nearby.
pub fn Tally.amounts(edit self, from: Int, to: Int) -> Amounts {
  require from < to

  claim @stretches == old @stretches
  claim result.least == least(@stretches, from, to), result.most == most(@stretches, from, to)

  @first = seek(@stretches, @first, each => each.to <= from)
  @end = seek(@stretches, @end, each => each.from < to)
  proof only_the_edges_are_cut(@stretches, from, to, @first, @end)
  if @end <= @first { return Amounts { least: 0, most: 0 } }

  oldest = share(@stretches[@first], from, to)
  if @end == @first + 1 { return oldest }

  newest = share(@stretches[@end - 1], from, to)
  between = @tips_before[@end - 1] - @tips_before[@first + 1]
  Amounts {
    least: oldest.least + between + newest.least,
    most: oldest.most + between + newest.most,
  }
}

// Finds what `partition_point` would, by walking from `near`. A binary search for each window
// doubled the command's time when it rained all year.
fn seek(stretches: [Stretch], near: Size, is_before: fn(Stretch) -> Bool) -> Size {
  require near <= stretches.size

  claim result <= stretches.size
  claim result == 0 or is_before(stretches[result - 1])
  claim result == stretches.size or not is_before(stretches[result])

  var at = near
  while at > 0 and not is_before(stretches[at - 1]) { at -= 1 }
  while at < stretches.size and is_before(stretches[at]) { at += 1 }
  at
}

// What a stretch gives a window that it overlaps.
fn share(each: Stretch, from: Int, to: Int) -> Amounts {
  claim result.least == least_of(each, from, to), result.most == most_of(each, from, to)

  timed = each.tip_times.count(at => from < at <= to)
  outside = each.to - each.from - each.seconds_within(from, to)
  Amounts {
    least: timed + max(each.untimed_tips - outside, 0),
    most: timed + min(each.untimed_tips, each.open_seconds_within(from, to)),
  }
}
