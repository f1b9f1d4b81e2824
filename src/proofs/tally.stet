// Why a tally only has to look at the stretches at a window's two edges.
part of tally

spec fn all_tips(stretches: [Stretch]) -> Int {
  stretches.sum(each => each.tip_times.size + each.untimed_tips)
}

spec fn are_running_totals(totals: [Int], stretches: [Stretch]) -> Bool {
  totals.size == stretches.size + 1
    and every i in 0..=stretches.size { totals[i] == all_tips(stretches[..i]) }
}

proof fn only_the_edges_are_cut(stretches: [Stretch], from: Int, to: Int, first: Int, end: Int) {
  require are_in_order(stretches), from < to
  require 0 <= first <= stretches.size, 0 <= end <= stretches.size
  require first == 0 or stretches[first - 1].to <= from
  require first == stretches.size or stretches[first].to > from
  require end == 0 or stretches[end - 1].from < to
  require end == stretches.size or stretches[end].from >= to

  spec fewest = least(stretches, from, to)
  spec greatest = most(stretches, from, to)
  claim if end <= first { fewest == 0 and greatest == 0 }
  claim if end == first + 1 {
    fewest == least_of(stretches[first], from, to)
      and greatest == most_of(stretches[first], from, to)
  }

  claim if end > first + 1 {
    between = all_tips(stretches[..end - 1]) - all_tips(stretches[..first + 1])
    fewest
        == least_of(stretches[first], from, to) + between + least_of(stretches[end - 1], from, to)
      and greatest
        == most_of(stretches[first], from, to) + between + most_of(stretches[end - 1], from, to)
  }

  outside_gives_nothing(stretches[..first], from, to)
  outside_gives_nothing(stretches[end..], from, to)
  if end > first + 1 {
    middle = stretches[first + 1..end - 1]
    inside_gives_all(middle, from, to)
  }
}

proof fn outside_gives_nothing(stretches: [Stretch], from: Int, to: Int) {
  require every each in stretches { each.to <= from or to <= each.from }
  claim least(stretches, from, to) == 0, most(stretches, from, to) == 0
}

proof fn inside_gives_all(stretches: [Stretch], from: Int, to: Int) {
  require every each in stretches { from <= each.from and each.to <= to }
  claim least(stretches, from, to) == all_tips(stretches)
  claim most(stretches, from, to) == all_tips(stretches)
}
