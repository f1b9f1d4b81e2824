// The rows that `alert` prints.
import server/scenarios { CommandResult, run_command }
import /src/frame { Frame }
import /src/main { with_tool }
import /src/simulated { Event }
import ./story { Run, at, dry_morning, shower, stormy_night, tips_at }
import ./tool { alert_header, run_alert, saved }

// The ten tips are from 01:51 to 02:09, so a window of 18 minutes just misses one.
test "a limit is reached by a window that crosses the hour" with scenarios {
  limits = """
    7,Wadi Dayqah,60,2
    7,Wadi Dayqah,60,2.1
    7,Wadi Dayqah,60,0.9
    7,Wadi Dayqah,18,2
    7,Wadi Dayqah,19,2
    """
  run = Run { tips: shower(10, seconds_apart: 120, until: at("02:09")) }
  input = saved(run.frames([
    "00:15", "00:30", "00:45", "01:00", "01:15", "01:30", "01:45", "02:00", "02:15", "02:30",
    "02:45", "03:00",
  ]))
  with_tool(() => {
    expect run_alert(limits, 1, 3, input) == CommandResult {
      stdout: alert_header
        + "7,Wadi Dayqah,60,2.0,reached,2.0,2.0,2026-10-12T02:09:00Z,2026-10-12T02:09:00Z,0,\n"
        + "7,Wadi Dayqah,60,2.1,below,2.0,2.0,2026-10-12T02:09:00Z,,0,\n"
        + "7,Wadi Dayqah,60,0.9,reached,2.0,2.0,2026-10-12T02:09:00Z,2026-10-12T01:59:00Z,0,\n"
        + "7,Wadi Dayqah,18,2.0,below,1.8,1.8,2026-10-12T02:07:00Z,,0,\n"
        + "7,Wadi Dayqah,19,2.0,reached,2.0,2.0,2026-10-12T02:09:00Z,2026-10-12T02:09:00Z,0,\n",
    }
  })
}

test "a window has the tip at its end, and not the one at its start" with scenarios {
  limits = """
    7,,60,0.4
    7,,60,0.5
    7,,61,0.5
    """
  input = saved([Run { tips: tips_at(["01:00", "01:00:01", "02:00", "02:00:01"]) }.frame("03:00")])
  with_tool(() => {
    expect run_alert(limits, 2, 2, input) == CommandResult {
      stdout: alert_header
        + "7,,60,0.4,reached,0.4,0.4,2026-10-12T02:00:00Z,2026-10-12T02:00:00Z,0,\n"
        + "7,,60,0.5,below,0.4,0.4,2026-10-12T02:00:00Z,,0,\n"
        + "7,,61,0.5,reached,0.6,0.6,2026-10-12T02:00:00Z,2026-10-12T02:00:00Z,0,\n",
    }
  })
}

// The gap is two seconds longer than 15 minutes, so two of its tips can be outside such a window.
test "a gap's tips count toward the least only where they can't be outside the window"
    with scenarios {
  limits = """
    7,,15,20.8
    7,,15,21
    7,,15,21.3
    7,,5,10
    7,,60,10
    """
  untimed = shower(100, seconds_apart: 5, until: at("01:10"))
  listed = shower(6, seconds_apart: 10, until: at("01:15:02"))
  input = saved(Run { tips: untimed + listed }.frames(["01:00", "01:15:02", "02:00"]))
  with_tool(() => {
    expect run_alert(limits, 1, 2, input) == CommandResult {
      stdout: alert_header
        + "7,,15,20.8,reached,20.8,21.2,2026-10-12T01:15:02Z,2026-10-12T01:15:02Z,0,\n"
        + "7,,15,21.0,possible,20.8,21.2,2026-10-12T01:15:02Z,,0,\n"
        + "7,,15,21.3,below,20.8,21.2,2026-10-12T01:15:02Z,,0,\n"
        + "7,,5,10.0,possible,1.2,21.2,2026-10-12T01:15:02Z,,0,\n"
        + "7,,60,10.0,reached,21.2,21.2,2026-10-12T01:15:02Z,2026-10-12T01:14:12Z,0,\n",
    }
  })
}

// Gauge 10's open part ends at 00:10:10, so the first window of 50 minutes has ten seconds of it.
test "old rain only counts toward a window's most where it can have fallen" with scenarios {
  limits = "7,,60,40\n8,,60,40\n8,,121,40\n9,,60,40\n10,,50,3.2\n10,,50,3.3\n"
  untimed = shower(100, seconds_apart: 1, until: at("00:05"))
  listed = shower(6, seconds_apart: 10, until: at("00:11:01"))
  input =
    saved(dry_morning() + Run { gauge: 10, tips: untimed + listed }.frames(["00:15", "04:00"]))
  with_tool(() => {
    expect run_alert(limits, 1, 4, input) == CommandResult {
      stdout: alert_header
        + "7,,60,40.0,below,0.0,0.0,,,0,\n"
        + "8,,60,40.0,below,0.0,0.0,,,0,\n"
        + "8,,121,40.0,unknown,1.2,,2026-10-12T01:00:00Z,,0,possible_wrap\n"
        + "9,,60,40.0,below,0.0,0.0,,,0,\n"
        + "10,,50,3.2,possible,1.2,3.2,2026-10-12T01:00:00Z,,0,\n"
        + "10,,50,3.3,below,1.2,3.2,2026-10-12T01:00:00Z,,0,\n",
    }
  })
}

// Gauge 7's total goes from 4,090 to 10. Gauge 8's gap is long enough to hide a whole turn.
test "a wrap loses no rain, and a possible one is never below the limit" with scenarios {
  limits = """
    7,,60,3.2
    7,,60,3.3
    8,,60,1.2
    8,,60,2
    8,,60,2.1
    """
  almost_a_turn = shower(4090, seconds_apart: 1, until: at("01:08:10"))
  wrapping = Run { tips: almost_a_turn + shower(16, seconds_apart: 30, until: at("04:08")) }
  seldom_heard = Run { gauge: 8, tips: shower(10, seconds_apart: 60, until: at("04:59")) }
  input = saved(
    wrapping.frames(["01:00", "02:00", "04:00", "04:15", "05:00"])
      + seldom_heard.frames(["03:00", "05:00"])
  )
  with_tool(() => {
    expect run_alert(limits, 4, 5, input) == CommandResult {
      stdout: alert_header
        + "7,,60,3.2,reached,3.2,3.2,2026-10-12T04:15:00Z,2026-10-12T04:15:00Z,0,\n"
        + "7,,60,3.3,below,3.2,3.2,2026-10-12T04:15:00Z,,0,\n"
        + "8,,60,1.2,reached,1.2,,2026-10-12T04:59:00Z,2026-10-12T04:59:00Z,0,possible_wrap\n"
        + "8,,60,2.0,possible,1.2,,2026-10-12T04:59:00Z,,0,possible_wrap\n"
        + "8,,60,2.1,unknown,1.2,,2026-10-12T04:59:00Z,,0,possible_wrap\n",
    }
  })
}

// Gauge 7 is off from 01:15 to 01:25, and a window of 61 minutes starts before gauge 8's run does.
test "silence is never below the limit, and a gauge with no limit is named" with scenarios {
  limits = """
    9,Wadi Aday,60,30
    7,Wadi Dayqah,60,1
    7,Wadi Dayqah,60,30
    8,Wadi Tiwi,60,0.1
    8,Wadi Tiwi,61,0.1
    """
  input = saved([
    Run { tips: tips_at(["01:01", "01:02", "01:03"]) }.frame("01:15"),
    Run { number: 2, began: at("01:25"), tips: tips_at(["01:31", "01:32"]) }.frame("02:00"),
    Run { gauge: 8 }.frame("02:00"),
    Run { gauge: 12 }.frame("02:00"),
  ])
  with_tool(() => {
    expect run_alert(limits, 1, 2, input) == CommandResult {
      stdout: alert_header
        + "9,Wadi Aday,60,30.0,unknown,,,,,7200,silence\n"
        + "7,Wadi Dayqah,60,1.0,reached,1.0,,2026-10-12T01:32:00Z,2026-10-12T01:32:00Z,600,silence\n"
        + "7,Wadi Dayqah,60,30.0,unknown,1.0,,2026-10-12T01:32:00Z,,600,silence\n"
        + "8,Wadi Tiwi,60,0.1,below,0.0,0.0,,,0,\n"
        + "8,Wadi Tiwi,61,0.1,unknown,,,,,60,silence\n",
      stderr: "wadi: gauge 12 has no limit\n",
    }
  })
}

test "a limit has its row even if there are no frames" with scenarios {
  with_tool(() => {
    expect run_alert("7,Wadi Dayqah,1440,50\n", 0, 1, "") == CommandResult {
      stdout: "{alert_header}7,Wadi Dayqah,1440,50.0,unknown,,,,,90000,silence\n",
    }
  })
}

test "a row can have both notes, and never notes a gap or a restart" with scenarios {
  input = saved(stormy_night())
  with_tool(() => {
    expect run_alert("7,,60,40", 1, 6, input) == CommandResult {
      stdout: alert_header
        + "7,,60,40.0,unknown,1.2,,2026-10-12T03:30:00Z,,3600,silence possible_wrap\n",
    }
  })
}

test "alert reports a contradiction as rain does, and its time is silence" with scenarios {
  input = saved([Frame { ..stormy_night()[0], total: 2 }])
  with_tool(() => {
    expect run_alert("7,,60,0.2", 1, 2, input) == CommandResult {
      exit_code: 1,
      stdout: "{alert_header}7,,60,0.2,unknown,,,,,7200,silence\n",
      stderr: run_command("rain", input: input).stderr,
    }
  })
}

test "the alerts are the same however often and late frames arrive" (events: List<Event>)
    with scenarios {
  (_, frames) = simulated.live_through(events)
  limits = "7,,1,1\n7,,60,8\n7,,1440,820"
  once_each = saved(Set.of(frames).keys())
  again_and_late = saved(frames.reversed() + frames)
  with_tool(() => {
    expected = run_alert(limits, 1, 23, once_each)
    expect (expected.exit_code, expected.stderr) == (0, "")
    expect run_alert(limits, 1, 23, again_and_late) == expected
  })
}
