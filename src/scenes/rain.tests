// The full table that `rain` prints.
import server/scenarios { CommandResult, run_command }
import /src/frame { Frame }
import /src/main { with_tool }
import /src/simulated { Event, Gauge, midnight }
import ./story { Run, at, day, shower, stormy_night, tips_at }
import ./tool { one_hour, rain_header, saved }

const has_rival = "a different frame has the same run and uptime"
const total_differs = "its total doesn't fit its history"

test "rain reports each interval, and marks what's uncertain" with scenarios {
  input = saved(stormy_night())
  with_tool(() => {
    expect run_command("rain", input: input) == CommandResult {
      stdout: rain_header
        + "7,interval,2026-10-12T00:00:00Z,2026-10-12T01:00:00Z,dry,0,0.0,restart\n"
        + "7,interval,2026-10-12T01:00:00Z,2026-10-12T02:00:00Z,measured,3,0.6,\n"
        + "7,interval,2026-10-12T02:00:00Z,2026-10-12T03:00:00Z,unknown,,,gap possible_wrap\n"
        + "7,gap,2026-10-12T02:00:00Z,2026-10-12T03:30:00Z,at_least,54,10.8,possible_wrap\n"
        + "7,interval,2026-10-12T03:00:00Z,2026-10-12T04:00:00Z,at_least,6,1.2,silence gap possible_wrap\n"
        + "7,interval,2026-10-12T04:00:00Z,2026-10-12T05:00:00Z,unknown,,,silence restart\n"
        + "7,interval,2026-10-12T05:00:00Z,2026-10-12T06:00:00Z,dry,0,0.0,\n",
    }
  })
}

test "intervals begin at --from, which can be in local time" with scenarios {
  input = saved(stormy_night())
  with_tool(() => {
    arguments = "rain --minutes 45 --from 2026-10-12T04:50:00+04:00 --to 2026-10-12T02:00:00Z"
    expect run_command(arguments, input: input) == CommandResult {
      stdout: rain_header
        + "7,interval,2026-10-12T00:50:00Z,2026-10-12T01:35:00Z,measured,1,0.2,\n"
        + "7,interval,2026-10-12T01:35:00Z,2026-10-12T02:00:00Z,measured,2,0.4,\n",
    }
  })
}

// The total wraps in the second interval, which holds that whole gap.
test "--to can be in local time too, and cuts the last interval short" with scenarios {
  old_rain = shower(4090, seconds_apart: 10, until: midnight - day)
  tips = old_rain + shower(10, seconds_apart: 120, until: at("01:05")) + [at("01:40")]
  input =
    saved(Run { began: midnight - 2 * day, tips }.frames(["00:00", "00:45", "01:30", "02:00"]))
  with_tool(() => {
    arguments = "rain --minutes 45 --from 2026-10-12T04:00:00+04:00 --to 2026-10-12T05:50:00+04:00"
    expect run_command(arguments, input: input) == CommandResult {
      stdout: rain_header
        + "7,interval,2026-10-12T00:00:00Z,2026-10-12T00:45:00Z,dry,0,0.0,\n"
        + "7,interval,2026-10-12T00:45:00Z,2026-10-12T01:30:00Z,measured,10,2.0,\n"
        + "7,interval,2026-10-12T01:30:00Z,2026-10-12T01:50:00Z,measured,1,0.2,\n",
    }
  })
}

test "an interval can last from a minute to 366 days" with scenarios {
  (minutes, end) = each((1, "2026-10-13T00:01:00Z"), (527_040, "2027-10-14T00:00:00Z"))
  with_tool(() => {
    expect run_command("rain in --from 2026-10-13T00:00:00Z --minutes {minutes}") == CommandResult {
      stdout: "{rain_header}7,interval,2026-10-13T00:00:00Z,{end},unknown,,,silence\n",
    }
  })
}

test "a gauge that goes quiet is unknown for as long as others are heard" with scenarios {
  input = saved([Gauge { number: 2 }.send()] + stormy_night())
  with_tool(() => {
    expect run_command("rain", input: input).stdout.lines()[1]
      == "2,interval,2026-10-12T00:00:00Z,2026-10-12T06:00:00Z,unknown,,,silence"
    expect run_command("rain", input: "") == CommandResult { stdout: rain_header }
  })
}

// Gauge 7's open part ends at 01:00:00, just before the oldest of its six listed tips. So does
// gauge 9's, which is 65,536 seconds before its frame. Those of 8 and 10 end a second later.
test "a gap only counts in a period that has some of its open part" with scenarios {
  untimed = shower(10, seconds_apart: 60, until: at("00:30"))
  input = saved([
    Run { gauge: 7, tips: untimed + shower(6, 60, until: at("01:05:01")) }.frame("02:00"),
    Run { gauge: 8, tips: untimed + shower(6, 60, until: at("01:05:02")) }.frame("02:00"),
    Run { gauge: 9, tips: untimed }.frame("19:12:16"),
    Run { gauge: 10, tips: untimed }.frame("19:12:17"),
  ])
  with_tool(() => {
    expect run_command("rain {one_hour}", input: input) == CommandResult {
      stdout: rain_header
        + "7,interval,2026-10-12T01:00:00Z,2026-10-12T02:00:00Z,measured,6,1.2,\n"
        + "8,gap,2026-10-12T00:00:00Z,2026-10-12T02:00:00Z,measured,10,2.0,\n"
        + "8,interval,2026-10-12T01:00:00Z,2026-10-12T02:00:00Z,at_least,6,1.2,gap\n"
        + "9,interval,2026-10-12T01:00:00Z,2026-10-12T02:00:00Z,dry,0,0.0,\n"
        + "10,gap,2026-10-12T00:00:00Z,2026-10-12T19:12:17Z,measured,10,2.0,\n"
        + "10,interval,2026-10-12T01:00:00Z,2026-10-12T02:00:00Z,unknown,,,gap\n",
    }
  })
}

test "the report is the same however often and late frames arrive" (events: List<Event>)
    with scenarios {
  (_, frames) = simulated.live_through(events)
  once_each = saved(Set.of(frames).keys())
  again_and_late = saved(frames.reversed() + frames)
  with_tool(() => {
    expected = run_command("rain --minutes 1440", input: once_each)
    expect (expected.exit_code, expected.stderr) == (0, "")
    expect run_command("rain --minutes 1440", input: again_and_late) == expected
  })
}

test "a contradiction is reported, and its time is unknown" with scenarios {
  input = saved([Frame { ..stormy_night()[0], total: 2 }])
  with_tool(() => {
    expect run_command("rain", input: input) == CommandResult {
      exit_code: 1,
      stdout: rain_header
        + "7,interval,2026-10-12T00:00:00Z,2026-10-12T02:00:00Z,unknown,,,silence\n",
      stderr: "wadi: gauge 7, run 1, frame of 2026-10-12T02:00:00Z: {total_differs}\n",
    }

    expect run_command("rain", input: "static") == CommandResult {
      exit_code: 1,
      stdout: rain_header,
      stderr: "wadi: stdin:1: the line isn't hex\n",
    }
  })
}

test "one gauge's contradiction gives exit code 1, whatever the others and the period"
    with scenarios {
  faulty = Frame { ..stormy_night()[0], gauge: each(2, 9), total: 2 }
  input = saved(stormy_night() + [faulty])
  arguments = each("rain", "rain --from 2027-01-01T00:00:00Z")
  with_tool(() => {
    printed = run_command(arguments, input: input)
    expect printed.exit_code == 1
    expect printed.stderr
      == "wadi: gauge {faulty.gauge}, run 1, frame of 2026-10-12T02:00:00Z: {total_differs}\n"
    expect run_command("decode", input: input).exit_code == 0
  })
}

// Gauge 7's frame of 02:00 is heard with both totals, and gauge 8's only with the wrong one.
test "rivals are bridged by their neighbors, but a lone wrong total leaves silence" with scenarios {
  tips = tips_at(["00:10", "00:20", "01:10", "01:20", "02:10", "02:20", "03:10", "03:20"])
  hours: List<Str> = ["01:00", "02:00", "03:00", "04:00"]
  seven = Run { gauge: 7, tips }.frames(hours)
  var eight = Run { gauge: 8, tips }.frames(hours)
  eight[1].total = 9
  input = saved(seven + [Frame { ..seven[1], total: 9 }] + eight)
  with_tool(() => {
    expect run_command("rain", input: input) == CommandResult {
      exit_code: 1,
      stdout: rain_header
        + "7,interval,2026-10-12T00:00:00Z,2026-10-12T01:00:00Z,measured,2,0.4,restart\n"
        + "7,interval,2026-10-12T01:00:00Z,2026-10-12T02:00:00Z,measured,2,0.4,\n"
        + "7,interval,2026-10-12T02:00:00Z,2026-10-12T03:00:00Z,measured,2,0.4,\n"
        + "7,interval,2026-10-12T03:00:00Z,2026-10-12T04:00:00Z,measured,2,0.4,\n"
        + "8,interval,2026-10-12T00:00:00Z,2026-10-12T01:00:00Z,measured,2,0.4,restart\n"
        + "8,interval,2026-10-12T01:00:00Z,2026-10-12T03:00:00Z,unknown,,,silence\n"
        + "8,interval,2026-10-12T03:00:00Z,2026-10-12T04:00:00Z,measured,2,0.4,\n",
      stderr: "wadi: gauge 7, run 1, frame of 2026-10-12T02:00:00Z: {has_rival}\n".repeat(2)
        + "wadi: gauge 8, run 1, frame of 2026-10-12T02:00:00Z: {total_differs}\n"
        + "wadi: gauge 8, run 1, frame of 2026-10-12T03:00:00Z: {total_differs}\n",
    }
  })
}

// One of the rivals of 02:30 lists a tip at 02:15, which the history of 03:00 covers and lacks.
test "a gap is silence if a rival lists another tip after its open part" with scenarios {
  run = Run { tips: shower(20, seconds_apart: 100, until: at("01:33:20")) }
  with_extra_tip = Run { tips: run.tips + [at("02:15")] }
  input = saved(run.frames(["01:00", "02:30", "03:00"]) + [with_extra_tip.frame("02:30")])
  rival = "wadi: gauge 7, run 1, frame of 2026-10-12T02:30:00Z: {has_rival}\n"
  with_tool(() => {
    expect run_command("rain --from 2026-10-12T00:00:00Z --to 2026-10-12T03:00:00Z", input: input)
      == CommandResult {
        exit_code: 1,
        stdout: rain_header
          + "7,interval,2026-10-12T00:00:00Z,2026-10-12T01:00:00Z,dry,0,0.0,restart\n"
          + "7,interval,2026-10-12T01:00:00Z,2026-10-12T03:00:00Z,unknown,,,silence\n",
        stderr: "{rival}{rival}wadi: gauge 7, run 1, frame of 2026-10-12T03:00:00Z: "
          + "it leaves out a tip that another frame lists\n",
      }
  })
}
