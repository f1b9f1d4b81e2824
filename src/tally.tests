import ./interval
import ./simulated { Event, burst, midnight }
import ./timeline { rebuild }

fn amounts_of_burst(from: Int, to: Int) -> (Int, Int) {
  timelines = rebuild(burst())
  var tips = Tally(timelines[0])
  found = tips.amounts(midnight + from, midnight + to)
  (found.least, found.most)
}

test amounts_of_burst {
  -50, 100 => (0, 0)
  0, 102   => (0, 2)
  200, 203 => (0, 3)
  200, 300 => (0, 4)
  0, 400   => (10, 10)
  101, 500 => (9, 10)
  102, 399 => (6, 9)
  347, 360 => (2, 4)
  349, 360 => (2, 2)
  350, 360 => (1, 1)
  400, 500 => (0, 0)
}

test "a window's rain is between its amounts, unless some can have gone unseen" (
  events: List<Event>,
  start: u16,
  length: u16,
) {
  (gauge, saved) = simulated.live_through(events)
  [timeline] = rebuild(saved) else return
  from = midnight + Int(start)
  to = from + length + 1
  var tips = Tally(timeline)
  found = tips.amounts(from, to)
  notes = interval.measure(timeline, from, to).notes
  expect found.least <= gauge.tips_between(from, to)
  expect notes.silence or notes.possible_wrap or gauge.tips_between(from, to) <= found.most
}
