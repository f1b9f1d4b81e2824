// The least and the most tips that a window can have had, however long it is.
must only panic explicitly

import ./stretch { Stretch }
import ./timeline { Timeline }

// A gap's untimed tips may be anywhere in it, at most one a second, so a window has two amounts.
pub data Amounts { least: Int, most: Int }

// A gauge's stretches, with a running total so that those inside a window needn't be visited.
pub type Tally {
  pub readonly stretches: [Stretch],
  tips_before: List<Int>,  // For each stretch, and then for the end.
  first: Size = 0,         // The stretches that the last window overlapped are first..end.
  end: Size = 0,
}

pub fn Tally.new(heard: Timeline) -> Tally {
  var tips_before: List<Int> = [0]
  for i, each in heard.stretches { tips_before.push(tips_before[i] + each.tips()) }
  Tally { stretches: heard.stretches, tips_before }
}

// For the time after `from`, up to and including `to`. It's quick if the last window was nearby.
pub fn Tally.amounts(edit self, from: Int, to: Int) -> Amounts {
  require from < to

  @first = seek(@stretches, @first, each => each.to <= from)
  @end = seek(@stretches, @end, each => each.from < to)
  if @end <= @first { return Amounts { least: 0, most: 0 } }

  oldest = share(@stretches[@first], from, to)
  if @end == @first + 1 { return oldest }

  newest = share(@stretches[@end - 1], from, to)
  between = @tips_before[@end - 1] - @tips_before[@first + 1]
  Amounts {
    least: oldest.least + between + newest.least,
    most: oldest.most + between + newest.most,
  }
}

// Finds what `partition_point` would, by walking from `near`. A binary search for each window
// doubled the command's time when it rained all year.
fn seek(stretches: [Stretch], near: Size, is_before: fn(Stretch) -> Bool) -> Size {
  var at = near
  while at > 0 and not is_before(stretches[at - 1]) { at -= 1 }
  while at < stretches.size and is_before(stretches[at]) { at += 1 }
  at
}

// What a stretch gives a window that it overlaps.
fn share(each: Stretch, from: Int, to: Int) -> Amounts {
  timed = each.tip_times.count(at => from < at <= to)
  inside = each.seconds_within(from, to)
  outside = each.to - each.from - inside
  Amounts {
    least: timed + max(each.untimed_tips - outside, 0),
    most: timed + min(each.untimed_tips, inside),
  }
}
