// Why the silent seconds are those left once each stretch's are taken away.
part of interval

spec fn seconds_heard(stretches: [Stretch], from: Int, to: Int) -> Int {
  stretches.sum(each => stretch.seconds_inside(each, from, to))
}

// No second is in two stretches.
proof fn one_second_more(stretches: [Stretch], from: Int, to: Int) {
  require are_in_order(stretches), from < to
  decreases stretches.size
  claim seconds_heard(stretches, from, to)
    == seconds_heard(stretches, from, to - 1) + if is_silent(stretches, to) { 0 } else { 1 }

  if stretches.size > 0 { one_second_more(stretches[..stretches.size - 1], from, to) }
}

proof fn the_rest_is_silent(stretches: [Stretch], from: Int, to: Int) {
  require are_in_order(stretches), from <= to
  decreases to - from
  claim count_silent(stretches, from, to) == to - from - seconds_heard(stretches, from, to)

  if from < to {
    the_rest_is_silent(stretches, from, to - 1)
    one_second_more(stretches, from, to)
  }
}
