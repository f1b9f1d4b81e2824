import ./contradiction { Conflict }
import ./frame { Time }
import ./plain { Complaint, Piece }
import ./simulated {
  Event, Gauge, Pause, Weather, midnight, with_clock_moved, with_clock_unset, year_2000,
}

// Each stretch as its seconds after midnight, and its tips.
fn outline(frames: [Frame]) -> List<(Int, Int, Int)> {
  rebuild(frames)[0].stretches.map(each => (each.from - midnight, each.to - midnight, each.tips()))
}

fn conflicts(frames: [Frame]) -> List<Conflict> {
  rebuild(frames)[0].contradictions.map(each => each.conflict)
}

// Frames at 100, 200, 300 and 400 seconds after midnight, with two tips before each.
fn steady_rain() -> List<Frame> {
  var gauge = Gauge {}
  List.filled_by(4, _ => {
    gauge.rain(2, 50)
    gauge.send()
  })
}

// The same with twenty tips before each, so that fourteen are known only from the total.
fn heavy_rain() -> List<Frame> {
  var gauge = Gauge {}
  List.filled_by(4, _ => {
    gauge.rain(20, 5)
    gauge.send()
  })
}

test "repeated, late and lost frames give each tip once" {
  sent = steady_rain()
  expect outline([sent[3], sent[0], sent[3], sent[1], sent[0]])
    == [(0, 100, 2), (100, 200, 2), (200, 400, 4)]
}

test "a restart isn't taken for a wrap, whether the total is then lower, the same or higher" {
  tips_after = each(0, 50, 60)
  var gauge = Gauge {}
  gauge.rain(50, 2)
  before = gauge.send()
  gauge.wait(900)
  gauge.restart()
  gauge.rain(tips_after, 1)
  gauge.wait(100 - tips_after)
  expect outline([gauge.send(), before]) == [(0, 100, 50), (1000, 1100, tips_after)]
}

test "the run number can wrap" {
  sent = steady_rain()
  after = Frame { ..with_clock_moved(sent[0], 500), run: 0 }
  expect outline([Frame { ..sent[0], run: 65_535 }, after]) == [(0, 100, 2), (500, 600, 2)]
}

test "gauges are kept apart" {
  sent = steady_rain()
  timelines = rebuild([sent[0], Frame { ..sent[1], gauge: 2 }, sent[2]])
  expect timelines.map(each => (each.gauge, each.stretches.size)) == [(2, 1), (7, 2)]
  expect rebuild([]).is_empty()
}

test "rival frames are all left out, and their neighbors bridge the time" {
  sent = steady_rain()
  rivals = each(1, 2, 3)
  frames = sent + List.filled_by(rivals, i => Frame { ..sent[1], total: 99 + i })
  expect outline(frames) == [(0, 100, 2), (100, 300, 4), (300, 400, 2)]
  expect conflicts(frames) == List.filled(rivals + 1, Conflict.has_rival)
}

test "a total that another frame contradicts creates no rain" {
  var frames = heavy_rain()
  wrong_total = each(10, 70)
  frames[1].total = wrong_total
  expect outline(frames).all(each => each.2 == 20)
  expect conflicts(frames) == [:rain_in_doubt, :total_differs, :rain_in_doubt]
}

test "a history that another frame contradicts puts the totals on both sides in doubt" {
  var gauge = Gauge {}, frames = List<Frame>()
  for tips in [20, 20, 1, 20, 20] {
    gauge.rain(tips, 5)
    frames.push(gauge.send())
  }

  frames[2].ages = [0, 5, 10, 15, 20, 26]
  expect outline(frames) == [(0, 100, 20), (305, 405, 20)]
  expect conflicts(frames) == [:rain_in_doubt, :history_differs, :rain_in_doubt]
}

test "tips that are all listed are kept beside a contradiction" {
  var frames = steady_rain()
  frames[1].total = 0
  expect outline(frames) == [(0, 100, 2), (300, 400, 2)]
  expect conflicts(frames) == [:total_differs, :total_differs]
}

test "a disputed total can't show that there were no untimed tips" {
  var gauge = Gauge {}
  sent = List.filled_by(3, _ => {
    gauge.rain(20, 1)
    gauge.send()
  })

  // Each wrong total leaves just six tips for one of its frame's stretches.
  expect outline([sent[0], Frame { ..sent[1], total: 54 }, sent[2]]).is_empty()
  expect outline([sent[0], Frame { ..sent[1], total: 26 }, sent[2]]) == [(0, 20, 20)]
}

test "a time isn't dry if the next frame's total needs tips in it" {
  var gauge = Gauge {}
  gauge.rain(44, 10)
  stuck = Frame { ..gauge.send(), total: 0, ages: [] }
  gauge.rain(6, 1)
  expect outline([stuck, gauge.send()]).is_empty()
}

test "a tip isn't counted if only one frame lists it, and the next denies it" {
  var frames = dry_spell()
  frames[0] = Frame { ..frames[0], total: 1, ages: [50] }
  expect outline(frames) == [(200, 300, 0), (300, 400, 0)]
}

// Frames at 100, 200, 300 and 400 seconds after midnight, with no tips.
fn dry_spell() -> List<Frame> {
  var gauge = Gauge {}
  List.filled_by(4, _ => {
    gauge.wait(100)
    gauge.send()
  })
}

test "a time isn't dry if a later frame lists a tip in it" {
  var frames = dry_spell()
  frames[3] = Frame { ..frames[3], total: 1, ages: [each(300, 399)] }
  expect outline(frames) == [(100, 200, 0), (200, 300, 0)]
  expect conflicts(frames) == [:history_differs, :tip_missing]
}

test "a time isn't dry if rival frames list a tip in it" {
  sent = dry_spell()
  rivals = [Frame { ..sent[1], total: 1, ages: [50] }, Frame { ..sent[1], total: 2, ages: [0, 50] }]
  expect outline(rivals + [sent[0], sent[2]]) == [(0, 100, 0)]
}

test "the tips that rivals list can be among the untimed ones of the stretch that bridges them" {
  sent = heavy_rain()
  expect outline(sent + [Frame { ..sent[1], total: 99 }])
    == [(0, 100, 20), (100, 300, 40), (300, 400, 20)]
}

// The frame of 300 seconds lists the tips at 275 to 300, so the open part ends at 274.
test "a rival's tip can't be among the untimed ones if it's after the open part" {
  (at, is_kept) = each((274, true), (275, true), (276, false))
  sent = heavy_rain()
  rival = Frame { ..sent[2], uptime: 290, sent_at: midnight + 290, ages: [u16(290 - at)] }
  expect outline(sent + [rival, Frame { ..rival, total: 99 }]).has((200, 300, 20)) == is_kept
}

// A later run of steady rain, which began this many seconds after midnight.
fn restarted(run: u16, seconds: Int) -> List<Frame> {
  steady_rain().map(frame => Frame { ..with_clock_moved(frame, seconds), run })
}

test "a clock that is set far forward or back isn't taken for a restart, and dates none of its run" {
  seconds = each(5000, 301, -301, -5000)
  sent = steady_rain()
  frames = sent[..2] + sent[2..].map(frame => with_clock_moved(frame, seconds))
  expect outline(frames).is_empty()
  expect conflicts(frames) == [:clock_moved]

  // The gauge's other runs are still believed.
  expect outline(frames + restarted(2, 9000)) == outline(restarted(2, 9000))
}

test "a clock that is set a little forward or back dates all of its run" {
  seconds = each(300, 1, -1, -150, -300)
  sent = steady_rain()
  frames = sent[..2] + sent[2..].map(frame => with_clock_moved(frame, seconds))
  expect outline(frames) == outline(restarted(1, seconds))
  expect conflicts(frames).is_empty()
}

const start_of_2010 = 1_262_304_000

test "a run that would have begun before 2010 is left out" {
  frames = restarted(1, each(-1, 0, 1, start_of_2010 - 1) - midnight)
  expect outline(frames).is_empty()
  expect conflicts(frames) == [:clock_unset]
  expect conflicts(restarted(1, start_of_2010 - midnight)).is_empty()
}

test "a run that's moved back into 2009 is kept" {
  start = start_of_2010 - midnight
  expect outline(restarted(1, start) + restarted(2, start + 399))[0] == (start - 1, start + 99, 2)
}

test "a run that ends a little after the next begins is moved back" {
  seconds = each(100, 150, 399)
  frames = steady_rain() + restarted(2, seconds)
  expect outline(frames) == outline(restarted(1, seconds - 400) + restarted(2, seconds))
  expect outline(frames).size == 8
}

test "runs whose clocks overlap by more than is harmless are both left out" {
  frames = steady_rain() + restarted(2, each(-399, 0, 99))
  expect outline(frames).is_empty()
  expect conflicts(frames) == [:overlaps, :overlaps]
  expect outline(steady_rain() + restarted(2, 400)).size == 8
  expect outline(steady_rain() + restarted(0, -400)).size == 8
}

test "runs that are dated out of order are all left out, and the others are kept" {
  good = restarted(1, 0) + restarted(5, 9000)
  frames = good + restarted(2, 3000) + restarted(3, 5000) + restarted(4, 1000)
  expect outline(frames) == outline(good)
  expect conflicts(frames) == [:out_of_order, :out_of_order, :out_of_order]
}

test "a run whose clock moved rules out another only if all of its settings do" {
  next = restarted(3, 1000)
  set_later = restarted(2, 5000)[2..] + next
  expect outline(restarted(2, 3000)[..2] + set_later).is_empty()
  expect outline(restarted(2, -midnight)[..2] + set_later).is_empty()
  expect outline(restarted(2, 500)[..2] + set_later) == outline(next)
}

test "a run is left out if any setting of another run's clock overlaps it" {
  frames = steady_rain() + restarted(2, 300)[..2] + restarted(2, 9000)[2..]
  expect outline(frames).is_empty()
  expect conflicts(frames) == [:clock_moved, :overlaps]

  // The time between two settings isn't covered by either.
  from_before = steady_rain() + restarted(2, -9000)[..2] + restarted(2, 9000)[2..]
  expect outline(from_before) == outline(steady_rain())
}

test "whatever the clock does, no more tips are counted than fell" (shifts: [i8; 4]) {
  sent = steady_rain()
  frames = List.filled_by(4, i => with_clock_moved(sent[i], Int(shifts[i]) % 3 * 250))
  expect outline(frames).sum(each => each.2) <= 8
}

test "a timeline tells the truth, and covers each run up to its last frame" (events: List<Event>) {
  (gauge, saved) = simulated.live_through(events)
  for timeline in rebuild(saved) {
    expect timeline.contradictions.is_empty()
    for each in timeline.stretches {
      tipped = gauge.tips_between(each.from, each.to)
      expect each.tips() == tipped or (each.may_hide_wrap and each.tips() < tipped)
    }

    for frame in saved {
      so_far = timeline.stretches.filter(each => each.run == frame.run and each.to <= frame.sent_at)
      expect so_far.sum(each => each.to - each.from) == frame.uptime
    }
  }
}

type Fault =
  | one_more_tip
  | one_less_tip
  | other_total
  | newest_age_lost
  | oldest_age_lost
  | tip_added(ago: Pause)
  | clock(Shift)
  | clock_unset
  | next_run
  | other_gauge

table Shift      | seconds: Int {
  second_back    | -1
  second_forward | 1
  limit_back     | -300
  limit_forward  | 300
  day_back       | -86_400
  day_forward    | 86_400
}

fn with_tip_added(frame: Frame, seconds_ago: Int) -> Frame {
  age = u16.of(seconds_ago) else return frame
  if age >= frame.uptime or frame.ages.has(age) { return frame }
  ages = (frame.ages + [age]).sorted()
  Frame { ..frame, total: (frame.total + 1) % 4096, ages: ages.first_items(6) }
}

fn with_fault(frame: Frame, fault: Fault) -> Frame {
  match fault {
    :one_more_tip => Frame { ..frame, total: (frame.total + 1) % 4096 }
    :one_less_tip => Frame { ..frame, total: (frame.total + 4095) % 4096 }
    :other_total => Frame { ..frame, total: (frame.total + 2000) % 4096 }
    :newest_age_lost => Frame { ..frame, ages: frame.ages.last_items(max(frame.ages.size - 1, 0)) }
    :oldest_age_lost => Frame { ..frame, ages: frame.ages.first_items(max(frame.ages.size - 1, 0)) }
    :tip_added(ago) => with_tip_added(frame, ago.seconds)
    :clock(shift) => with_clock_moved(frame, shift.seconds)
    :clock_unset => with_clock_unset(frame, year_2000)
    :next_run => Frame { ..frame, run: frame.run + 1 }
    :other_gauge => Frame { ..frame, gauge: frame.gauge + 1 }
  }
}

// A fault is in one frame, in a second copy of it, or in all of its run.
type Reach = one_frame | extra_copy | whole_run
data Tampering { pick: u8, fault: Fault, reach: Reach }

fn tamper(edit frames: List<Frame>, tampering: Tampering) {
  picked = frames[Int(tampering.pick) % frames.size]
  if tampering.reach is :extra_copy { return frames.push(with_fault(picked, tampering.fault)) }
  for edit frame in frames {
    if frame == picked or (tampering.reach is :whole_run and frame.run == picked.run) {
      frame = with_fault(frame, tampering.fault)
    }
  }
}

test "whatever is wrong with the frames, the timelines are those of a plain version" (
  events: List<Event>,
  tamperings: List<Tampering>,
) {
  var frames = simulated.live_through(events).1
  if frames.is_empty() { return }

  // Each fault is checked as it's added, since a few can leave nothing to believe.
  for tampering in tamperings {
    tamper(edit frames, tampering)
    timelines = rebuild(frames)
    expect timelines.map(each => each.gauge)
      == Set.of(frames.map(frame => frame.gauge)).keys().sorted()
    for timeline in timelines { expect_plain(timeline, frames) }
  }
}

test "whatever is wrong with the frames, no timeline denies a tip that one of them lists" (
  events: List<Event>,
  tamperings: List<Tampering>,
) {
  var frames = simulated.live_through(events).1
  if frames.is_empty() { return }

  for tampering in tamperings {
    tamper(edit frames, tampering)
    for timeline in rebuild(frames) {
      listed = timeline.dated.frames.flat_map(frame => frame.ages.map(age => frame.sent_at - age))
      for each in timeline.stretches {
        expect Set.of(listed.filter(at => each.from < at <= each.to)).size <= each.tips()

        // The later frame's history has room for no other tip.
        for later in timeline.dated.frames {
          if later.run != each.run or later.sent_at != each.to { continue }
          known_from = max(simulated.history_start(later), each.from)
          expect listed.all(at => not (known_from < at <= each.to) or each.tip_times.has(at))
        }
      }
    }
  }
}

// Tries each frame in turn as the faulty one, so that every neighbor of a dispute is seen.
test "once a run's one faulty frame is noticed, what's left tells the truth" (
  events: List<Event>,
  faults: List<Fault>,
) {
  (gauge, saved) = simulated.live_through(events)
  for picked in Set.of(saved) {
    var faulty = copy picked
    for fault in faults.first_items(2) { faulty = with_fault(faulty, fault) }
    faulty = Frame { ..picked, total: faulty.total, ages: faulty.ages }

    timeline = rebuild(saved.filter(frame => frame != picked) + [faulty])[0]
    if timeline.contradictions.is_empty() { continue }
    for each in timeline.stretches {
      tipped = gauge.tips_between(each.from, each.to)
      expect each.tips() == tipped or (each.may_hide_wrap and each.tips() < tipped)
      expect each.tip_times.all(at => gauge.tips_between(at - 1, at) == 1)
      expect gauge.tips_between(each.open_to, each.to) == each.tip_times.size
    }
  }
}

fn expect_plain(timeline: Timeline, frames: [Frame]) {
  expected = plain.timeline_of(timeline.gauge, frames)
  expect timeline.dated.frames == expected.frames
  expect expected.pieces == timeline.stretches.map(each => {
    Stretch { run, from, to, open_to, starts_run, tip_times, untimed_tips, may_hide_wrap } = each
    Piece { run, from, to, open_to, starts_run, tip_times, untimed_tips, may_hide_wrap }
  })

  complaints = timeline.contradictions.map(each => {
    Complaint { run: each.run, sent_at: each.sent_at, conflict: each.conflict }
  })

  expect complaints.size == expected.complaints.size
  expect Set.of(complaints) == Set.of(expected.complaints)
}

// What a gauge's clock is like for all of a run.
type RunClock = right | never_set | slow(Pause) | fast(Pause)

fn RunClock.reading(self, frame: Frame) -> Time {
  match self {
    :right => frame.sent_at
    :never_set => frame.uptime
    :slow(error) => frame.sent_at - error.seconds
    :fast(error) => frame.sent_at + error.seconds
  }
}

// A run of a gauge's life, and the outage before it.
data Run { outage: Pause, weather: List<Weather>, clock: RunClock }

test "a misdated run is only believed if it keeps its place among those with right clocks" (
  life: List<Run>,
  numbers_wrap: Bool,
) {
  var gauge = Gauge { run: if numbers_wrap { 65_533 } else { 0 } }
  var frames = List<Frame>(), lasts = List<Frame>()
  for run in life {
    gauge.wait(run.outage.seconds)
    gauge.restart()
    for weather in run.weather.first_items(2) { gauge.undergo(weather) }
    lasts.push(gauge.send())
    frames.push(Frame { ..gauge.send(), sent_at: run.clock.reading(gauge.send()) })

    timeline = rebuild(frames)[0]
    expect_plain(timeline, frames)
    if frames == lasts { expect timeline.contradictions.is_empty() }
    for each in timeline.stretches {
      place = lasts.find_where(last => last.run == each.run) else panic("the run was frame")
      expect life[place].clock is not :never_set
      for i, last in lasts {
        if life[i].clock is not :right { continue }
        dated =
          timeline.dated.frames.first_where(frame => frame.run == last.run) else panic("it's set")
        expect last.sent_at - 300 <= dated.sent_at <= last.sent_at
        if i < place { expect dated.sent_at <= each.from }
        if i > place { expect each.to <= dated.started_at() }
      }
    }
  }
}

// No two of these set clocks are more than 300 seconds apart.
table SmallError | seconds: Int {
  right          | 0
  second_slow    | -1
  second_fast    | 1
  slowest        | -150
  fastest        | 150
}

// A stretch in seconds since its run began, so without its date.
fn undated(timeline: Timeline, each: Stretch) -> Piece {
  first = timeline.stretches.first_where(other => other.run == each.run) else panic("it's there")
  start = first.from
  Stretch { run, starts_run, untimed_tips, may_hide_wrap, .. } = each
  tip_times = each.tip_times.map(at => at - start)
  Piece {
    run,
    from: each.from - start,
    to: each.to - start,
    open_to: each.open_to - start,
    starts_run,
    tip_times,
    untimed_tips,
    may_hide_wrap,
  }
}

test "clocks that are a little out, or are set late, lose no rain and create none" (
  events: List<Event>,
  errors: List<SmallError>,
  unset_picks: List<u8>,
) {
  (_, saved) = simulated.live_through(events)
  if saved.is_empty() or errors.is_empty() { return }

  var frames =
    List.filled_by(saved.size, i => with_clock_moved(saved[i], errors[i % errors.size].seconds))
  for pick in unset_picks {
    i = Int(pick) % frames.size
    run = frames[i].run
    if frames.count(frame => frame.run == run and frame.started_at() > 0) > 1 {
      frames[i].sent_at = frames[i].uptime
    }
  }

  // A run is only heard up to its last set clock.
  set = frames.filter(frame => frame.started_at() > 0)
  datable =
    saved.filter(frame => set.any(other => other.run == frame.run and other.uptime >= frame.uptime))
  cut_short = Set.of(saved.filter(frame => not datable.has(frame)).map(frame => frame.run))

  found = rebuild(frames)[0]
  truth = rebuild(datable)[0]
  expect found.contradictions.map(each => (each.run, each.conflict))
    == cut_short.keys().sorted().map(run => (run, Conflict.ends_unset))
  expect found.stretches.map(each => undated(found, each))
    == truth.stretches.map(each => undated(truth, each))
  for i, each in found.stretches { expect (each.to - truth.stretches[i].to).abs() <= 150 }
}

// A frame from another gauge with the same numbers, which has been up for longer than the run was.
data Replacement { pick: u8, longer_by: Pause, tips: u8 }

fn Replacement.frame(self, saved: [Frame]) -> Frame {
  run = saved[Int(@pick) % saved.size].run
  lasted = saved.filter(frame => frame.run == run).map(frame => frame.uptime).max() else 0
  var gauge = Gauge { run, started_at: 0, now: Int(lasted) + @longer_by.seconds }
  gauge.rain(@tips % 8, 1)
  gauge.send()
}

test "whatever else is wrong, a replacement's unset frames only add a report for each run" (
  events: List<Event>,
  errors: List<Shift>,
  replacements: List<Replacement>,
) {
  var saved = simulated.live_through(events).1
  if saved.is_empty() { return }

  for i, error in errors.first_items(saved.size) {
    saved[i] = with_clock_moved(saved[i], error.seconds)
  }

  extras = replacements.map(each => each.frame(saved))
  alone = rebuild(saved)[0]
  found = rebuild(saved + extras)[0]
  expect found.stretches == alone.stretches
  expect found.dated.frames == alone.dated.frames
  expect found.contradictions.filter(each => alone.contradictions.has(each)) == alone.contradictions

  added = found.contradictions.filter(each => not alone.contradictions.has(each))
  expect added.map(each => each.run).sorted()
    == Set.of(extras.map(frame => frame.run)).keys().sorted()
}
