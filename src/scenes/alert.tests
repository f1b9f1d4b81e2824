// The rows that `alert` prints.
import server/scenarios { CommandResult, run_command }
import /src/frame { Frame }
import /src/main { with_tool }
import /src/simulated { Event }
import ./tool { alert_header, dry_morning, run_alert, saved, stormy_night }

test "a limit is reached by a window that crosses the hour" with scenarios {
  limits = """
    7,Wadi Dayqah,60,2
    7,Wadi Dayqah,60,2.1
    7,Wadi Dayqah,60,0.9
    7,Wadi Dayqah,18,2
    7,Wadi Dayqah,19,2
    """
  input = """
    01000700016acc26840000038400009509
    01000700016acc2a08000007080000f9e6
    01000700016acc2d8c00000a8c00008add
    01000700016acc311000000e100000af9e
    01000700016acc3494000011940000a5cc
    01000700016acc3818000015180000c923
    01000700016acc3b9c0000189c0000b575
    01000700016acc3f2000001c205005003c00b4012c01a4021cb964
    01000700016acc42a400001fa4600a016801e0025802d0034803c0a2f8
    01000700016acc462800002328600a04ec056405dc065406cc07443c13
    01000700016acc49ac000026ac600a087008e8096009d80a500ac836ea
    01000700016acc4d3000002a30600a0bf40c6c0ce40d5c0dd40e4cda38
    """
  with_tool(() => {
    expect run_alert(limits, 1, 3, input) == CommandResult {
      stdout: alert_header
        + "7,Wadi Dayqah,60,2.0,reached,2.0,2.0,2026-10-12T02:09:00Z,2026-10-12T02:09:00Z,0,\n"
        + "7,Wadi Dayqah,60,2.1,below,2.0,2.0,2026-10-12T02:09:00Z,,0,\n"
        + "7,Wadi Dayqah,60,0.9,reached,2.0,2.0,2026-10-12T02:09:00Z,2026-10-12T01:59:00Z,0,\n"
        + "7,Wadi Dayqah,18,2.0,below,1.8,1.8,2026-10-12T02:07:00Z,,0,\n"
        + "7,Wadi Dayqah,19,2.0,reached,2.0,2.0,2026-10-12T02:09:00Z,2026-10-12T02:09:00Z,0,\n",
    }
  })
}

test "a window has the tip at its end, and not the one at its start" with scenarios {
  limits = """
    7,,60,0.4
    7,,60,0.5
    7,,61,0.5
    """
  input = """
    01000700016acc4d3000002a3040040e0f0e101c1f1c20fa15
    """
  with_tool(() => {
    expect run_alert(limits, 2, 2, input) == CommandResult {
      stdout: alert_header
        + "7,,60,0.4,reached,0.4,0.4,2026-10-12T02:00:00Z,2026-10-12T02:00:00Z,0,\n"
        + "7,,60,0.5,below,0.4,0.4,2026-10-12T02:00:00Z,,0,\n"
        + "7,,61,0.5,reached,0.6,0.6,2026-10-12T02:00:00Z,2026-10-12T02:00:00Z,0,\n",
    }
  })
}

test "a gap's tips count toward the least only where they can't be outside the window"
    with scenarios {
  limits = """
    7,,15,20.8
    7,,15,21
    7,,15,21.3
    7,,5,10
    7,,60,10
    """
  input = """
    01000700016acc311000000e100000af9e
    01000700016acc349600001196606a0000000a0014001e00280032be25
    01000700016acc3f2000001c20606a0a8a0a940a9e0aa80ab20abc6a70
    """
  with_tool(() => {
    expect run_alert(limits, 1, 2, input) == CommandResult {
      stdout: alert_header
        + "7,,15,20.8,reached,20.8,21.2,2026-10-12T01:15:02Z,2026-10-12T01:15:02Z,0,\n"
        + "7,,15,21.0,possible,20.8,21.2,2026-10-12T01:15:02Z,,0,\n"
        + "7,,15,21.3,below,20.8,21.2,2026-10-12T01:15:02Z,,0,\n"
        + "7,,5,10.0,possible,1.2,21.2,2026-10-12T01:15:02Z,,0,\n"
        + "7,,60,10.0,reached,21.2,21.2,2026-10-12T01:15:02Z,2026-10-12T01:14:12Z,0,\n",
    }
  })
}

test "old rain only counts toward a window's most where it can have fallen" with scenarios {
  limits = "7,,60,40\n8,,60,40\n8,,121,40\n9,,60,40\n10,,50,3.2\n10,,50,3.3\n"
  input = """
    {dry_morning}
    01000a00016acc268400000384606a00ef00f90103010d011701219159
    01000a00016acc5b4000003840606a35ab35b535bf35c935d335ddebeb
    """
  with_tool(() => {
    expect run_alert(limits, 1, 4, input) == CommandResult {
      stdout: alert_header
        + "7,,60,40.0,below,0.0,0.0,,,0,\n"
        + "8,,60,40.0,below,0.0,0.0,,,0,\n"
        + "8,,121,40.0,unknown,1.2,,2026-10-12T01:00:00Z,,0,possible_wrap\n"
        + "9,,60,40.0,below,0.0,0.0,,,0,\n"
        + "10,,50,3.2,possible,1.2,3.2,2026-10-12T01:00:00Z,,0,\n"
        + "10,,50,3.3,below,1.2,3.2,2026-10-12T01:00:00Z,,0,\n",
    }
  })
}

test "a wrap loses no rain, and a possible one is never below the limit" with scenarios {
  limits = """
    7,,60,3.2
    7,,60,3.3
    8,,60,1.2
    8,,60,2
    8,,60,2.1
    """
  input = """
    01000700016acc311000000e106e10000000010002000300040005f1b0
    01000700016acc3f2000001c206ffa0c260c270c280c290c2a0c2be566
    01000700016acc5b40000038406ffa2846284728482849284a284b4488
    01000700016acc5ec400003bc4600a01a401c201e001fe021c023a0468
    01000700016acc695000004650600a0c300c4e0c6c0c8a0ca80cc668ec
    01000800016acc4d3000002a300000daf8
    01000800016acc695000004650600a003c007800b400f0012c01686eb9
    """
  with_tool(() => {
    expect run_alert(limits, 4, 5, input) == CommandResult {
      stdout: alert_header
        + "7,,60,3.2,reached,3.2,3.2,2026-10-12T04:15:00Z,2026-10-12T04:15:00Z,0,\n"
        + "7,,60,3.3,below,3.2,3.2,2026-10-12T04:15:00Z,,0,\n"
        + "8,,60,1.2,reached,1.2,,2026-10-12T04:59:00Z,2026-10-12T04:59:00Z,0,possible_wrap\n"
        + "8,,60,2.0,possible,1.2,,2026-10-12T04:59:00Z,,0,possible_wrap\n"
        + "8,,60,2.1,unknown,1.2,,2026-10-12T04:59:00Z,,0,possible_wrap\n",
    }
  })
}

test "silence is never below the limit, and a gauge with no limit is named" with scenarios {
  limits = """
    9,Wadi Aday,60,30
    7,Wadi Dayqah,60,1
    7,Wadi Dayqah,60,30
    8,Wadi Tiwi,60,0.1
    8,Wadi Tiwi,61,0.1
    """
  input = """
    01000700016acc349400001194300302d0030c03484a64
    01000700026acc3f20000008342002069006cce2e2
    01000800016acc3f2000001c2000009a3a
    01000c00016acc3f2000001c2000009f97
    """
  with_tool(() => {
    expect run_alert(limits, 1, 2, input) == CommandResult {
      stdout: alert_header
        + "9,Wadi Aday,60,30.0,unknown,,,,,7200,silence\n"
        + "7,Wadi Dayqah,60,1.0,reached,1.0,,2026-10-12T01:32:00Z,2026-10-12T01:32:00Z,600,silence\n"
        + "7,Wadi Dayqah,60,30.0,unknown,1.0,,2026-10-12T01:32:00Z,,600,silence\n"
        + "8,Wadi Tiwi,60,0.1,below,0.0,0.0,,,0,\n"
        + "8,Wadi Tiwi,61,0.1,unknown,,,,,60,silence\n",
      stderr: "wadi: gauge 12 has no limit\n",
    }
  })
}

test "a limit has its row even if there are no frames" with scenarios {
  with_tool(() => {
    expect run_alert("7,Wadi Dayqah,1440,50\n", 0, 1, "") == CommandResult {
      stdout: "{alert_header}7,Wadi Dayqah,1440,50.0,unknown,,,,,90000,silence\n",
    }
  })
}

test "a row can have both notes, and never notes a gap or a restart" with scenarios {
  input = saved(stormy_night())
  with_tool(() => {
    expect run_alert("7,,60,40", 1, 6, input) == CommandResult {
      stdout: alert_header
        + "7,,60,40.0,unknown,1.2,,2026-10-12T03:30:00Z,,3600,silence possible_wrap\n",
    }
  })
}

test "alert reports a contradiction as rain does, and its time is silence" with scenarios {
  input = saved([Frame { ..stormy_night()[0], total: 2 }])
  with_tool(() => {
    expect run_alert("7,,60,0.2", 1, 2, input) == CommandResult {
      exit_code: 1,
      stdout: "{alert_header}7,,60,0.2,unknown,,,,,7200,silence\n",
      stderr: run_command("rain", input: input).stderr,
    }
  })
}

test "the alerts are the same however often and late frames arrive" (events: List<Event>)
    with scenarios {
  (_, frames) = simulated.live_through(events)
  limits = "7,,1,1\n7,,60,8\n7,,1440,820"
  once_each = saved(Set.of(frames).keys())
  again_and_late = saved(frames.reversed() + frames)
  with_tool(() => {
    expected = run_alert(limits, 1, 23, once_each)
    expect (expected.exit_code, expected.stderr) == (0, "")
    expect run_alert(limits, 1, 23, again_and_late) == expected
  })
}
