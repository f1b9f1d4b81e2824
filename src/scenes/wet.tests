// The short table that `rain --wet` prints.
import server/scenarios { CommandResult, run_command }
import /src/frame { Frame }
import /src/main { with_tool }
import /src/simulated { Gauge }
import ./story { Run, at, dry_morning, shower, stormy_night, tips_at }
import ./tool { Line, rain_header, saved, with_bad_checksum }

test "--wet leaves out the dry rows, even one with a restart" with scenarios {
  run = Run { tips: tips_at(["01:10", "01:20", "01:30", "04:01"]) }
  input = saved(run.frames(["01:00", "02:00", "03:00", "04:00", "05:00", "06:00"]))
  with_tool(() => {
    expect run_command("rain --wet", input: input) == CommandResult {
      stdout: rain_header
        + "7,interval,2026-10-12T01:00:00Z,2026-10-12T02:00:00Z,measured,3,0.6,\n"
        + "7,interval,2026-10-12T04:00:00Z,2026-10-12T05:00:00Z,measured,1,0.2,\n",
    }
  })
}

test "--wet has no rows for a gauge that was dry" with scenarios {
  runs = [
    Run { gauge: 12, tips: tips_at(["00:01:40", "00:03:20"]) },
    Run { gauge: 8 },
    Run { gauge: 7, tips: tips_at(["02:00:05"]) },
  ]
  input = saved(runs.flat_map(run => run.frames(["01:00", "02:00", "03:00"])))
  with_tool(() => {
    expect run_command("rain --wet", input: input) == CommandResult {
      stdout: rain_header
        + "7,interval,2026-10-12T02:00:00Z,2026-10-12T03:00:00Z,measured,1,0.2,\n"
        + "12,interval,2026-10-12T00:00:00Z,2026-10-12T01:00:00Z,measured,2,0.4,restart\n",
    }
  })
}

test "--wet prints just the header for a dry period" with scenarios {
  run = Run { tips: tips_at(["01:00", "03:00:01"]) }
  input = saved(run.frames(["01:00", "02:00", "03:00", "04:00"]))
  with_tool(() => {
    arguments = "rain --wet --from 2026-10-12T01:00:00Z --to 2026-10-12T03:00:00Z"
    expect run_command(arguments, input: input) == CommandResult { stdout: rain_header }
  })
}

test "--wet lists no old rain on a morning that the frames show was dry" with scenarios {
  input = saved(dry_morning())
  with_tool(() => {
    arguments = "rain --wet --from 2026-10-12T00:00:00Z --to 2026-10-12T04:00:00Z"
    expect run_command(arguments, input: input) == CommandResult { stdout: rain_header }
  })
}

test "--wet keeps a gap row in its place" with scenarios {
  in_gap = shower(20, seconds_apart: 170, until: at("02:26:40"))
  run = Run { tips: tips_at(["01:05", "01:10"]) + in_gap }
  input = saved(run.frames(["01:00", "01:30", "02:30", "04:00"]))
  with_tool(() => {
    expect run_command("rain --wet", input: input) == CommandResult {
      stdout: rain_header
        + "7,interval,2026-10-12T01:00:00Z,2026-10-12T02:00:00Z,at_least,2,0.4,gap\n"
        + "7,gap,2026-10-12T01:30:00Z,2026-10-12T02:30:00Z,measured,14,2.8,\n"
        + "7,interval,2026-10-12T02:00:00Z,2026-10-12T03:00:00Z,at_least,6,1.2,gap\n",
    }
  })
}

test "--wet neither moves intervals nor joins them" with scenarios {
  run = Run { tips: tips_at(["00:30", "00:30:01", "01:20", "01:20:01"]) }
  input = saved(run.frames(["01:00", "02:00"]))
  with_tool(() => {
    arguments = "rain --wet --minutes 15 --from 2026-10-12T00:00:00Z --to 2026-10-12T01:20:00Z"
    expect run_command(arguments, input: input) == CommandResult {
      stdout: rain_header
        + "7,interval,2026-10-12T00:15:00Z,2026-10-12T00:30:00Z,measured,1,0.2,\n"
        + "7,interval,2026-10-12T00:30:00Z,2026-10-12T00:45:00Z,measured,1,0.2,\n"
        + "7,interval,2026-10-12T01:15:00Z,2026-10-12T01:20:00Z,measured,1,0.2,\n",
    }
  })
}

test "--wet keeps silence, but not an unknown row that a gap row speaks for" with scenarios {
  input = saved([Gauge { number: 2 }.send()] + stormy_night())
  with_tool(() => {
    expect run_command("rain --wet", input: input) == CommandResult {
      stdout: rain_header
        + "2,interval,2026-10-12T00:00:00Z,2026-10-12T06:00:00Z,unknown,,,silence\n"
        + "7,interval,2026-10-12T01:00:00Z,2026-10-12T02:00:00Z,measured,3,0.6,\n"
        + "7,gap,2026-10-12T02:00:00Z,2026-10-12T03:30:00Z,at_least,54,10.8,possible_wrap\n"
        + "7,interval,2026-10-12T03:00:00Z,2026-10-12T04:00:00Z,at_least,6,1.2,silence gap possible_wrap\n"
        + "7,interval,2026-10-12T04:00:00Z,2026-10-12T05:00:00Z,unknown,,,silence restart\n",
    }
  })
}

// Gauge 7 goes quiet, and gauge 8's six tips leave two hours in which its total could have wrapped.
test "--wet keeps silence and a possible wrap, though they have no tips" with scenarios {
  input = saved([
    Run { gauge: 7 }.frame("01:00"),
    Run { gauge: 8, tips: shower(6, seconds_apart: 60, until: at("02:06")) }.frame("03:00"),
    Run { gauge: 9 }.frame("03:00"),
  ])
  with_tool(() => {
    arguments = "rain --wet --from 2026-10-12T00:00:00Z --to 2026-10-12T03:00:00Z"
    expect run_command(arguments, input: input) == CommandResult {
      stdout: rain_header
        + "7,interval,2026-10-12T01:00:00Z,2026-10-12T03:00:00Z,unknown,,,silence\n"
        + "8,interval,2026-10-12T00:00:00Z,2026-10-12T01:00:00Z,unknown,,,restart possible_wrap\n"
        + "8,interval,2026-10-12T01:00:00Z,2026-10-12T02:00:00Z,unknown,,,possible_wrap\n"
        + "8,interval,2026-10-12T02:00:00Z,2026-10-12T03:00:00Z,at_least,6,1.2,possible_wrap\n",
    }
  })
}

test "--wet reports a contradiction, and keeps its silence" with scenarios {
  input = saved([Frame { ..stormy_night()[0], total: 2 }])
  with_tool(() => {
    expect run_command("rain --wet", input: input) == run_command("rain", input: input)
  })
}

test "--wet reports a damaged frame, and counts a repeated one once" with scenarios {
  run = Run { tips: shower(5, seconds_apart: 100, until: at("01:08:20")) }
  sound = saved(run.frames(["03:00", "02:00", "01:00", "02:00"]))
  input = "{sound}\n{with_bad_checksum(run.frame("01:00"))}"
  with_tool(() => {
    scenarios.write_file("frames.txt", input)
    expect run_command("rain frames.txt --wet") == CommandResult {
      exit_code: 1,
      stdout: rain_header
        + "7,interval,2026-10-12T01:00:00Z,2026-10-12T02:00:00Z,measured,5,1.0,\n",
      stderr: "wadi: frames.txt:5: the frame's checksum is wrong\n",
    }
  })
}

test "--wet only shows that the receiver died at 01:00 if --to is given" with scenarios {
  input = saved([Run {}.frame("01:00")])
  with_tool(() => {
    arguments = "rain --wet --from 2026-10-12T00:00:00Z"
    expect run_command(arguments, input: input) == CommandResult { stdout: rain_header }
    expect run_command("{arguments} --to 2026-10-13T00:00:00Z", input: input) == CommandResult {
      stdout: "{rain_header}7,interval,2026-10-12T01:00:00Z,2026-10-13T00:00:00Z,unknown,,,silence\n",
    }
  })
}

test "--wet prints no table if the receiver saved no frames" with scenarios {
  with_tool(() => {
    arguments = "rain --wet --from 2026-10-12T00:00:00Z --to 2026-10-13T00:00:00Z"
    expect run_command(arguments, input: "# saved frames\n\n")
      == CommandResult { exit_code: 2, stderr: "wadi: no readable frames\n" }
  })
}

// Time that the short table doesn't list is read as dry, so it can't be printed for nobody.
test "whatever is read, --wet prints a table just when some gauge was heard" (
  lines: List<Line>,
  has_from: Bool,
  has_to: Bool,
  is_file: Bool,
) with scenarios {
  input = lines.map(line => line.content).join("\n")
  var arguments = if is_file { "frames.txt frames.txt" } else { "" }
  if has_from { arguments.add(" --from 2026-10-12T00:00:00Z") }
  if has_to { arguments.add(" --to 2026-10-13T00:00:00Z") }
  with_tool(() => {
    scenarios.write_file("frames.txt", input)
    full = run_command("rain {arguments}", input: input)
    expect full.stdout.starts_with(rain_header)
    expect full.exit_code == if lines.has(:damaged) { 1 } else { 0 }

    short = run_command("rain --wet {arguments}", input: input)
    if lines.has(:sound) {
      expect short.stdout.starts_with(rain_header)
      expect (short.exit_code, short.stderr) == (full.exit_code, full.stderr)
    } else {
      expect short
        == CommandResult { exit_code: 2, stderr: "{full.stderr}wadi: no readable frames\n" }
    }
  })
}
