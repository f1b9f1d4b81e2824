// A gauge for tests, written from the words in legacy/gauge_frame.h. It knows when every tip fell.
import ./frame { Frame }

pub const midnight = 1_791_763_200  // 2026-10-12T00:00:00Z
pub const year_2000 = 946_684_800

pub data Gauge {
  number: u16 = 7,
  run: u16 = 1,
  now: Int = midnight,
  started_at: Int = midnight,
  run_tips: Int = 0,
  tip_times: List<Int> = [],  // Every tip of every run, oldest first.
}

pub fn Gauge.wait(edit self, seconds: Int) { @now += seconds }

pub fn Gauge.rain(edit self, tips: Int, seconds_apart: Int) {
  for _ in 0..tips {
    @now += seconds_apart
    @run_tips += 1
    @tip_times.push(@now)
  }
}

pub fn Gauge.restart(edit self) {
  @run = @run +% 1
  @started_at = @now
  @run_tips = 0
}

pub fn Gauge.send(self) -> Frame {
  newest_first = @tip_times.last_items(min(@run_tips, 6)).reversed()
  Frame {
    gauge: @number,
    run: @run,
    sent_at: u32(@now),
    uptime: u32(@now - @started_at),
    total: @run_tips % 4096,
    ages: newest_first.filter_map(at => u16.of(@now - at)),
  }
}

// How many tips really fell after `from`, up to and including `to`.
pub fn Gauge.tips_between(self, from: Int, to: Int) -> Int {
  @tip_times.partition_point(at => at <= to) - @tip_times.partition_point(at => at <= from)
}

// Ten tips between frames at 100 and 400 seconds after midnight. The six that are listed are at 350
// to 400.
pub fn burst() -> List<Frame> {
  var gauge = Gauge {}
  gauge.wait(100)
  before = gauge.send()
  gauge.wait(200)
  gauge.rain(10, 10)
  [before, gauge.send()]
}

// The frame as a clock that was this many seconds fast would have sent it.
pub fn with_clock_moved(frame: Frame, seconds: Int) -> Frame {
  Frame { ..frame, sent_at: frame.sent_at + seconds }
}

// The frame as sent by a clock that has only counted on from `start`, which is 1970 by default.
pub fn with_clock_unset(frame: Frame, start: Int = 0) -> Frame {
  Frame { ..frame, sent_at: start + frame.uptime }
}

// A frame lists every tip after this time.
pub fn history_start(frame: Frame) -> Int {
  max(
    frame.started_at(),
    frame.sent_at - if frame.ages.size == 6 { Int(frame.ages[5]) + 1 } else { 65_536 },
  )
}

// Whether each second after `from`, up to `to`, is in some frame's history, so that its rain is
// known.
pub fn histories_cover(saved: [Frame], from: Int, to: Int) -> Bool {
  var covered_to = from
  for frame in saved.sorted_by(history_start) {
    if history_start(frame) <= covered_to { covered_to = max(covered_to, frame.sent_at) }
  }

  covered_to >= to
}

// The sizes here sit on both sides of each limit: six ages, a turn of the counter, and 16 bits.
pub table Pause | seconds: Int {
  second        | 1
  minute        | 60
  quarter_hour  | 900
  counter_turn  | 4096
  oldest_age    | 65_535
  two_days      | 172_800
}

pub table Shower | tips: Int | seconds_apart: Int {
  one_tip        | 1         | 1
  drizzle        | 5         | 400
  full_history   | 6         | 10
  downpour       | 40        | 30
  almost_a_turn  | 4090      | 1
  whole_turn     | 4096      | 1
}

pub type Weather = dry(Pause) | wet(Shower)

pub fn Gauge.undergo(edit self, weather: Weather) {
  match weather {
    :dry(pause) => @wait(pause.seconds)
    :wet(shower) => @rain(shower.tips, shower.seconds_apart)
  }
}

pub type Delivery = lost | once | twice | late

// The gauge sends a frame after each event.
pub type Event = weather(Weather, Delivery) | outage(Pause, Delivery)

// Returns the gauge as it ends up, and the frames that were saved, in order of arrival. It rains
// once during each outage, which the gauge doesn't see.
pub fn live_through(events: [Event]) -> (Gauge, List<Frame>) {
  var gauge = Gauge {}, saved = List<Frame>(), delayed = List<Frame>()
  for event in events {
    delivery = match event {
      :weather(weather, delivery) => {
        gauge.undergo(weather)
        delivery
      }
      :outage(pause, delivery) => {
        gauge.rain(1, pause.seconds)
        gauge.restart()
        delivery
      }
    }

    if delivery is :once | :twice { saved.push(gauge.send()) }
    if delivery is :twice | :late { delayed.push(gauge.send()) }
  }

  (gauge, saved + delayed.reversed())
}
