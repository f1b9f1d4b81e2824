// Makes frames from what happened to a gauge, so that a test shows why its answer is right. A time
// such as "01:30" or "01:30:05" is in UTC on 2026-10-12.
import time
import /src/frame { Frame }
import /src/simulated { Gauge, midnight }

pub const day = 86_400

pub fn at(time_of_day: Str) -> Int {
  seconds = if time_of_day.count(":") == 1 { ":00" } else { "" }
  moment = time.parse("2026-10-12T{time_of_day}{seconds}Z") else panic("{time_of_day} isn't a time")
  moment.seconds()
}

pub fn tips_at(times: [Str]) -> List<Int> { times.map(at) }

// Evenly spaced tips, the last of which falls at `until`.
pub fn shower(tips: Size, seconds_apart: Int, until: Int) -> List<Int> {
  List.filled_by(tips, i => until - (tips - 1 - i) * seconds_apart)
}

// One run of a gauge whose clock is right, and the times of its tips, oldest first.
pub data Run { gauge: u16 = 7, number: u16 = 1, began: Int = midnight, tips: List<Int> = [] }

pub fn Run.frame(self, time_of_day: Str) -> Frame {
  now = at(time_of_day)
  tip_times = @tips.filter(tip => tip <= now)
  run_tips = tip_times.size
  Gauge { number: @gauge, run: @number, now, started_at: @began, run_tips, tip_times }.send()
}

pub fn Run.frames(self, times: [Str]) -> List<Frame> { times.map(each => @frame(each)) }

// A dry hour, a shower, a burst whose frames are lost, and an hour without power.
pub fn stormy_night() -> List<Frame> {
  var gauge = Gauge {}, sent = List<Frame>()
  gauge.wait(3600)
  gauge.rain(3, 1200)
  sent.push(gauge.send())
  gauge.rain(60, 90)
  sent.push(gauge.send())
  gauge.wait(3600)
  gauge.restart()
  gauge.wait(5400)
  sent.push(gauge.send())
  sent
}

// One day's frames, from runs that began a month before. Gauge 7 had 60 mm long ago, gauge 8 had it
// by 23:00 the night before, and gauge 9's total is still zero.
pub fn dry_morning() -> List<Frame> {
  began = midnight - 30 * day
  runs = [
    Run { gauge: 7, began, tips: shower(300, seconds_apart: 10, until: began + day) },
    Run { gauge: 8, began, tips: shower(300, seconds_apart: 10, until: at("23:00") - day) },
    Run { gauge: 9, began },
  ]
  runs.flat_map(run => run.frames(["00:15", "04:00"]))
}
