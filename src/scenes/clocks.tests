// What the commands make of clocks that are corrected, wrong or unset.
import server/scenarios { CommandResult, run_command }
import /src/frame { Frame }
import /src/main { with_tool }
import /src/simulated { Event, Gauge, midnight, with_clock_moved, with_clock_unset, year_2000 }
import ./story { Run, at, day, shower, tips_at }
import ./tool { alert_header, decode_header, one_hour, rain_header, run_alert, saved }

const clock_moved = "its clock doesn't fit its uptime, so its run is left out"
const out_of_order = "its clock doesn't fit the order of the runs, so its run is left out"
const unset_at_end = "its clock is unset and no set one follows, so the rest of its run is left out"

test "a storm is still measured after the clock is corrected by a second" with scenarios {
  run = Run { tips: shower(300, seconds_apart: 5, until: at("01:34:56")) }
  slow = run.frames(["01:00", "02:00"]).map(frame => with_clock_moved(frame, -1))
  input = saved(slow + [run.frame("03:00")])
  with_tool(() => {
    expect run_command("rain", input: input) == CommandResult {
      stdout: rain_header
        + "7,interval,2026-10-12T00:00:00Z,2026-10-12T01:00:00Z,dry,0,0.0,restart\n"
        + "7,interval,2026-10-12T01:00:00Z,2026-10-12T02:00:00Z,measured,300,60.0,\n"
        + "7,interval,2026-10-12T02:00:00Z,2026-10-12T03:00:00Z,dry,0,0.0,\n",
    }
  })
}

// The first frames of gauges 7, 8 and 9 are 300 seconds ahead, 300 behind and 301 ahead.
test "a clock can be corrected by 300 seconds either way, and no more" with scenarios {
  input = saved([(7, 300), (8, -300), (9, 301)].flat_map(((gauge, error)) => {
    run = Run { gauge: u16(gauge), tips: tips_at(["00:58:20", "01:01:40"]) }
    [with_clock_moved(run.frame("01:00"), error), run.frame("02:00")]
  }))

  with_tool(() => {
    expect run_command("rain --from 2026-10-12T00:00:00Z --to 2026-10-12T02:00:00Z", input: input)
      == CommandResult {
        exit_code: 1,
        stdout: rain_header
          + "7,interval,2026-10-12T00:00:00Z,2026-10-12T01:00:00Z,measured,1,0.2,restart\n"
          + "7,interval,2026-10-12T01:00:00Z,2026-10-12T02:00:00Z,measured,1,0.2,\n"
          + "8,interval,2026-10-12T00:00:00Z,2026-10-12T01:00:00Z,measured,1,0.2,restart\n"
          + "8,interval,2026-10-12T01:00:00Z,2026-10-12T02:00:00Z,measured,1,0.2,\n"
          + "9,interval,2026-10-12T00:00:00Z,2026-10-12T02:00:00Z,unknown,,,silence\n",
        stderr: "wadi: gauge 9, run 1, frame of 2026-10-12T02:00:00Z: {clock_moved}\n",
      }
  })
}

test "corrections of a second every six hours lose their run after 76 days" with scenarios {
  (days, exit_code, status) = each((75, 0, "dry,0,0.0,"), (76, 1, "unknown,,,silence"))
  input = saved(List.filled_by(4 * days, i => {
    with_clock_moved(Gauge { now: midnight + (i + 1) * 6 * 3600 }.send(), i)
  }))

  with_tool(() => {
    printed = run_command("rain {one_hour}", input: input)
    expect printed.stdout
      == "{rain_header}7,interval,2026-10-12T01:00:00Z,2026-10-12T02:00:00Z,{status}\n"
    expect printed.exit_code == exit_code
  })
}

// The gauge was off from 01:00 to 11:00, restarted with its clock where it had stopped, and was set
// right by 14:00.
test "an outage that the clock slept through isn't reported as dry" with scenarios {
  after = Run { number: 2, began: at("11:00") }
  slow = after.frames(["12:00", "13:00"]).map(frame => with_clock_moved(frame, -10 * 3600))
  input = saved(Run {}.frames(["01:00"]) + slow + after.frames(["14:00", "15:00"]))
  with_tool(() => {
    expect run_command("rain", input: input) == CommandResult {
      exit_code: 1,
      stdout: rain_header
        + "7,interval,2026-10-12T00:00:00Z,2026-10-12T01:00:00Z,dry,0,0.0,restart\n"
        + "7,interval,2026-10-12T01:00:00Z,2026-10-12T15:00:00Z,unknown,,,silence\n",
      stderr: "wadi: gauge 7, run 2, frame of 2026-10-12T14:00:00Z: {clock_moved}\n",
    }
  })
}

test "a restart that's dated a second before the last frame loses neither run" with scenarios {
  first = Run { tips: tips_at(["00:01:40", "00:03:20", "01:00"]) }
  second = Run { number: 2, began: at("01:00"), tips: tips_at(["01:01"]) }
  input = saved([second.frame("02:00"), with_clock_moved(first.frame("01:00"), 1)])
  with_tool(() => {
    expect run_command("rain", input: input) == CommandResult {
      stdout: rain_header
        + "7,interval,2026-10-12T00:00:00Z,2026-10-12T01:00:00Z,measured,3,0.6,restart\n"
        + "7,interval,2026-10-12T01:00:00Z,2026-10-12T02:00:00Z,measured,1,0.2,restart\n",
    }
  })
}

// The gauge was off from 00:25 to 00:35.
test "clocks that are 300 seconds out each way hide an outage of ten minutes" with scenarios {
  before = with_clock_moved(Run { began: midnight - day }.frame("00:25"), 300)
  after = with_clock_moved(Run { number: 2, began: at("00:35") }.frame("02:00"), -300)
  input = saved([before, after])
  with_tool(() => {
    arguments = "rain --from 2026-10-12T00:00:00Z --to 2026-10-12T01:00:00Z"
    expect run_command(arguments, input: input) == CommandResult {
      stdout: "{rain_header}7,interval,2026-10-12T00:00:00Z,2026-10-12T01:00:00Z,dry,0,0.0,restart\n",
    }
  })
}

// The second run moves back 200 seconds, so gauge 7's first run has to move back 300, and gauge 8's
// would have to move back 301.
test "each run makes way for the next, but by no more than 300 seconds" with scenarios {
  input = saved([(7, 300), (8, 301)].flat_map(((number, error)) => {
    gauge = u16(number)
    first = Run { gauge, number: 65_535, tips: shower(1, 1, until: at("00:56:40")) }
    second = Run { gauge, number: 0, began: at("01:00"), tips: shower(2, 1, until: at("01:56:41")) }
    third = Run { gauge, number: 1, began: at("02:00"), tips: shower(3, 1, until: at("02:56:42")) }
    [
      with_clock_moved(first.frame("01:00"), error),
      with_clock_moved(second.frame("02:00"), 200),
      third.frame("03:00"),
    ]
  }))

  with_tool(() => {
    expect run_command("rain --from 2026-10-12T00:00:00Z --to 2026-10-12T03:00:00Z", input: input)
      == CommandResult {
        exit_code: 1,
        stdout: rain_header
          + "7,interval,2026-10-12T00:00:00Z,2026-10-12T01:00:00Z,measured,1,0.2,restart\n"
          + "7,interval,2026-10-12T01:00:00Z,2026-10-12T02:00:00Z,measured,2,0.4,restart\n"
          + "7,interval,2026-10-12T02:00:00Z,2026-10-12T03:00:00Z,measured,3,0.6,restart\n"
          + "8,interval,2026-10-12T00:00:00Z,2026-10-12T02:00:00Z,unknown,,,silence\n"
          + "8,interval,2026-10-12T02:00:00Z,2026-10-12T03:00:00Z,measured,3,0.6,restart\n",
        stderr: "wadi: gauge 8, run 65535, frame of 2026-10-12T01:05:01Z: "
          + "its clock overlaps another run, so its run is left out\n"
          + "wadi: gauge 8, run 0, frame of 2026-10-12T02:00:00Z: "
          + "its clock overlaps another run, so its run is left out\n",
      }
  })
}

// A run that was dry for an hour, and began this many hours after midnight by its clock.
fn dry_hour(run: u16, hours: Int) -> Frame {
  started_at = simulated.midnight + hours * 3600
  Gauge { run, started_at, now: started_at + 3600 }.send()
}

// The gauge was off from 01:00 to 10:00, and then restarted at 11:00 with its clock at 03:00.
test "an outage isn't dry because a later run's clock went back into it" with scenarios {
  input = saved([dry_hour(1, 0), dry_hour(2, 10), dry_hour(3, 3)])
  with_tool(() => {
    printed = run_command("rain", input: input)
    expect printed.stdout
      == rain_header
        + "7,interval,2026-10-12T00:00:00Z,2026-10-12T01:00:00Z,dry,0,0.0,restart\n"
        + "7,interval,2026-10-12T01:00:00Z,2026-10-12T11:00:00Z,unknown,,,silence\n"
    expect printed.exit_code == 1
    expect printed.stderr.lines() == [
      "wadi: gauge 7, run 3, frame of 2026-10-12T04:00:00Z: {out_of_order}",
      "wadi: gauge 7, run 2, frame of 2026-10-12T11:00:00Z: {out_of_order}",
    ]
  })
}

test "runs that are dated out of order are left out where their numbers wrap too" with scenarios {
  input = saved([
    Run { number: 65_534, began: at("00:00"), tips: [at("00:10")] }.frame("01:00"),
    Run { number: 65_535, began: at("03:00"), tips: [at("03:10")] }.frame("04:00"),
    Run { number: 0, began: at("01:00"), tips: [at("01:10")] }.frame("02:00"),
    Run { number: 1, began: at("04:00"), tips: [at("04:10")] }.frame("05:00"),
  ])
  with_tool(() => {
    expect run_command("rain", input: input) == CommandResult {
      exit_code: 1,
      stdout: rain_header
        + "7,interval,2026-10-12T00:00:00Z,2026-10-12T01:00:00Z,measured,1,0.2,restart\n"
        + "7,interval,2026-10-12T01:00:00Z,2026-10-12T04:00:00Z,unknown,,,silence\n"
        + "7,interval,2026-10-12T04:00:00Z,2026-10-12T05:00:00Z,measured,1,0.2,restart\n",
      stderr: "wadi: gauge 7, run 0, frame of 2026-10-12T02:00:00Z: {out_of_order}\n"
        + "wadi: gauge 7, run 65535, frame of 2026-10-12T04:00:00Z: {out_of_order}\n",
    }
  })
}

// Both settings of gauge 7's second run put it after the third, and only one of gauge 8's does.
test "a run that drifts too far only costs the next if each setting comes after it" with scenarios {
  input = saved([(7, 5), (8, 0)].flat_map(((number, hours_fast)) => {
    gauge = u16(number)
    second = Run { gauge, number: 2, began: at("01:00") }
    [
      Run { gauge, number: 1, tips: [at("00:10")] }.frame("01:00"),
      with_clock_moved(second.frame("01:15"), hours_fast * 3600),
      with_clock_moved(second.frame("01:30"), 7 * 3600),
      Run { gauge, number: 3, began: at("03:00"), tips: [at("03:10")] }.frame("04:00"),
    ]
  }))

  with_tool(() => {
    arguments = "rain --from 2026-10-12T00:00:00Z --to 2026-10-12T04:00:00Z"
    expect run_command(arguments, input: input) == CommandResult {
      exit_code: 1,
      stdout: rain_header
        + "7,interval,2026-10-12T00:00:00Z,2026-10-12T01:00:00Z,measured,1,0.2,restart\n"
        + "7,interval,2026-10-12T01:00:00Z,2026-10-12T04:00:00Z,unknown,,,silence\n"
        + "8,interval,2026-10-12T00:00:00Z,2026-10-12T01:00:00Z,measured,1,0.2,restart\n"
        + "8,interval,2026-10-12T01:00:00Z,2026-10-12T03:00:00Z,unknown,,,silence\n"
        + "8,interval,2026-10-12T03:00:00Z,2026-10-12T04:00:00Z,measured,1,0.2,restart\n",
      stderr: "wadi: gauge 7, run 2, frame of 2026-10-12T08:30:00Z: {clock_moved}\n"
        + "wadi: gauge 7, run 3, frame of 2026-10-12T04:00:00Z: {out_of_order}\n"
        + "wadi: gauge 8, run 2, frame of 2026-10-12T08:30:00Z: {clock_moved}\n",
    }
  })
}

test "frames from before the clock was set are dated by the rest of their run" with scenarios {
  first_hour = shower(10, seconds_apart: 60, until: at("00:19"))
  run = Run { tips: first_hour + shower(8, seconds_apart: 60, until: at("01:17")) }
  unset = with_clock_unset(run.frame("01:00"), year_2000)
  input = saved([run.frame("02:00"), unset, unset])
  with_tool(() => {
    expect run_command("rain", input: input) == CommandResult {
      stdout: rain_header
        + "7,interval,2026-10-12T00:00:00Z,2026-10-12T01:00:00Z,measured,10,2.0,restart\n"
        + "7,interval,2026-10-12T01:00:00Z,2026-10-12T02:00:00Z,measured,8,1.6,\n",
    }
  })
}

test "a run whose clock was never set is reported, and costs no other run" with scenarios {
  var unset = Gauge { run: 2, started_at: 0, now: 0 }
  unset.rain(3, 1200)
  input = saved([dry_hour(1, 0), unset.send()])
  with_tool(() => {
    printed = run_command("rain", input: input)
    expect printed.stdout
      == rain_header + "7,interval,2026-10-12T00:00:00Z,2026-10-12T01:00:00Z,dry,0,0.0,restart\n"
    expect printed.exit_code == 1
  })
}

// Gauge 7's second run began in 2000 by its clock, and gauge 8's only run in 1970.
test "a run that's dated in 2000 is reported, and the gauge's other runs are kept" with scenarios {
  second = Run { number: 2, began: at("01:00"), tips: tips_at(["01:00:05"]) }
  input = saved([
    Run { tips: tips_at(["00:00:10", "00:00:20"]) }.frame("01:00"),
    with_clock_unset(second.frame("01:30"), year_2000),
    Run { number: 3, began: at("02:00") }.frame("03:00"),
    with_clock_unset(Run { gauge: 8 }.frame("00:15")),
  ])
  with_tool(() => {
    expect run_command("rain", input: input) == CommandResult {
      exit_code: 1,
      stdout: rain_header
        + "7,interval,2026-10-12T00:00:00Z,2026-10-12T01:00:00Z,measured,2,0.4,restart\n"
        + "7,interval,2026-10-12T01:00:00Z,2026-10-12T02:00:00Z,unknown,,,silence\n"
        + "7,interval,2026-10-12T02:00:00Z,2026-10-12T03:00:00Z,dry,0,0.0,restart\n"
        + "8,interval,2026-10-12T00:00:00Z,2026-10-12T03:00:00Z,unknown,,,silence\n",
      stderr: "wadi: gauge 7, run 2, frame of 2000-01-01T00:30:00Z: "
        + "its clock was never set, so its run is left out\n"
        + "wadi: gauge 8, run 1, frame of 1970-01-01T00:15:00Z: "
        + "its clock was never set, so its run is left out\n",
    }
  })
}

// When a run began, by a clock that wasn't set.
table UnsetStart | time: Int {
  before_1970    | -100
  in_1970        | 0
  in_2000        | year_2000
  end_of_2009    | 1_262_303_999
}

// With a long uptime, the clock reads later than 2010, and passes the times of other runs.
data UnsetFrame { gauge: u16, run: u16, start: UnsetStart, has_long_uptime: Bool }

fn UnsetFrame.frame(self) -> Frame {
  now = if @has_long_uptime { simulated.midnight + 3600 } else { @start.time + 3600 }
  Gauge { number: 7 + @gauge % 2, run: @run, started_at: @start.time, now }.send()
}

test "runs with no set clock are reported, and change no other run's rows" (
  events: List<Event>,
  extras: List<UnsetFrame>,
) with scenarios {
  (_, frames) = simulated.live_through(events)
  unset = extras
    .map(extra => extra.frame())
    .filter(extra => frames.all(frame => (frame.gauge, frame.run) != (extra.gauge, extra.run)))
  if frames.is_empty() or unset.is_empty() { return }

  without_unset = saved(frames)
  with_unset = saved(unset + frames)
  with_tool(() => {
    expected = run_command("rain --minutes 1440", input: without_unset).stdout
    printed = run_command("rain --minutes 1440", input: with_unset)
    expect printed.stdout.starts_with(expected)
    expect printed.exit_code == 1
    expect printed.stderr.lines().size == Set.of(unset.map(frame => (frame.gauge, frame.run))).size

    // A gauge that has only such runs is unknown throughout.
    other_rows = printed.stdout[expected.size..].lines()
    expect other_rows.size == if unset.any(frame => frame.gauge == 8) { 1 } else { 0 }
    expect other_rows.all(row => row.starts_with("8,") and row.ends_with("unknown,,,silence"))
  })
}

// Each gauge's last frame is a replacement's, with an unset clock. Gauge 8's first is unset too.
test "a replacement with the old numbers doesn't make a dead gauge's silence dry" with scenarios {
  rainy = Run { gauge: 8, tips: tips_at(["00:10", "01:10", "02:10"]) }
  input = saved([
    Run {}.frame("01:00"),
    with_clock_unset(Run {}.frame("04:00")),
    with_clock_unset(rainy.frame("01:00")),
    rainy.frame("02:00"),
    with_clock_unset(rainy.frame("02:00")),
    with_clock_unset(rainy.frame("03:00")),
  ])
  with_tool(() => {
    expect run_command("rain --from 2026-10-12T00:00:00Z --to 2026-10-12T04:00:00Z", input: input)
      == CommandResult {
        exit_code: 1,
        stdout: rain_header
          + "7,interval,2026-10-12T00:00:00Z,2026-10-12T01:00:00Z,dry,0,0.0,restart\n"
          + "7,interval,2026-10-12T01:00:00Z,2026-10-12T04:00:00Z,unknown,,,silence\n"
          + "8,interval,2026-10-12T00:00:00Z,2026-10-12T01:00:00Z,measured,1,0.2,restart\n"
          + "8,interval,2026-10-12T01:00:00Z,2026-10-12T02:00:00Z,measured,1,0.2,\n"
          + "8,interval,2026-10-12T02:00:00Z,2026-10-12T04:00:00Z,unknown,,,silence\n",
        stderr: "wadi: gauge 7, run 1, frame of 1970-01-01T04:00:00Z: {unset_at_end}\n"
          + "wadi: gauge 8, run 1, frame of 1970-01-01T03:00:00Z: {unset_at_end}\n",
      }
  })
}

test "a replacement with the old numbers doesn't put a dead gauge below its limit" with scenarios {
  input = saved([Run {}.frame("01:00"), with_clock_unset(Run {}.frame("04:00"))])
  with_tool(() => {
    expect run_alert("7,Wadi Dayqah,60,40\n", 2, 4, input) == CommandResult {
      exit_code: 1,
      stdout: "{alert_header}7,Wadi Dayqah,60,40.0,unknown,,,,,10800,silence\n",
      stderr: "wadi: gauge 7, run 1, frame of 1970-01-01T04:00:00Z: {unset_at_end}\n",
    }
  })
}

test "the default period can pass the last time that a clock can show, and no frame does"
    with scenarios {
  last = Gauge { started_at: (1 << 32) - 1696, now: (1 << 32) - 1 }.send()
  input = saved([last, Frame { ..last, uptime: each(3600, 7200), sent_at: 1904 }])
  with_tool(() => {
    expect run_command("rain", input: input) == CommandResult {
      exit_code: 1,
      stdout: rain_header
        + "7,interval,2106-02-07T06:00:00Z,2106-02-07T07:00:00Z,unknown,,,silence restart\n",
      stderr: "wadi: gauge 7, run 1, frame of 1970-01-01T00:31:44Z: {unset_at_end}\n",
    }
  })
}

test "decode shows each clock as it was sent" with scenarios {
  input = saved([Gauge { started_at: 0, now: 60 }.send(), dry_hour(1, 0)])
  with_tool(() => {
    expect run_command("decode", input: input) == CommandResult {
      stdout: "{decode_header}7,1,1970-01-01T00:01:00Z,60,0,\n7,1,2026-10-12T01:00:00Z,3600,0,\n",
    }
  })
}
