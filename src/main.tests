// These tests run the real main, and the real C code, on a simulated machine. Those here are about
// the command line and its failures, and scenes/ has a file for each other subject.
import server/scenarios { CommandResult, run_command, start_command }
import ./scenes/story { Run, at, shower, stormy_night, tips_at }
import ./scenes/tool { limits_header, one_hour, rain_header, sample, saved }

// Runs a test's commands on a machine that starts with the sample frame in the file "in".
pub fn with_tool(scene: fn()) {
  scenarios.run(main, autostart: false, files: [("in", sample)], scene)
}

test "a period that makes no sense is refused" with scenarios {
  options = each(
    "--minutes 0",
    "--minutes 527041",
    "--from yesterday",
    "--from 1969-12-31T23:59:59Z",
    "--to 2026-10-12T00:00:00.5Z",
    "--from 2026-10-12T00:00:00Z --to 2026-10-12T00:00:00Z",
  )

  with_tool(() => {
    refused = run_command("rain in {options}")
    expect (refused.exit_code, refused.stdout) == (2, "")
  })
}

test "alert needs all three options, and a period that makes sense" with scenarios {
  options = each(
    "--from 2026-10-12T01:00:00Z --to 2026-10-12T02:00:00Z",
    "--limits limits.csv --from 2026-10-12T01:00:00Z",
    "--limits limits.csv --to 2026-10-12T02:00:00Z",
    "--limits limits.csv --from 2026-10-12T01:00:01Z --to 2026-10-12T01:00:00Z",
    "--limits limits.csv --from 1969-12-31T23:59:59Z --to 2026-10-12T01:00:00Z",
    "--limits limits.csv --from 2026-10-12T01:00:00Z --to 2026-10-12T02:00:00.5Z",
  )

  with_tool(() => {
    scenarios.write_file("limits.csv", "{limits_header}7,,60,1")
    refused = run_command("alert in {options}")
    expect (refused.exit_code, refused.stdout) == (2, "")
  })
}

test "--wet can come anywhere among the options" with scenarios {
  input = saved(stormy_night())
  var options: List<Str> = [
    "--to 2026-10-12T01:30:00Z",
    "--minutes 30",
    "--from 2026-10-12T00:00:00Z",
  ]
  options.insert(each(0..=3), "--wet")
  with_tool(() => {
    expect run_command("rain {options.join(" ")}", input: input) == CommandResult {
      stdout: "{rain_header}7,interval,2026-10-12T01:00:00Z,2026-10-12T01:30:00Z,measured,1,0.2,\n",
    }
  })
}

test "only rain has --wet" with scenarios {
  command = each("decode", "alert --limits limits.csv {one_hour}")
  input = saved([Run {}.frame("01:00")])
  with_tool(() => {
    scenarios.write_file("limits.csv", "{limits_header}7,,60,1")
    refused = run_command("{command} --wet", input: input)
    expect (refused.exit_code, refused.stdout) == (2, "")
    expect refused.stderr.contains("--wet")
    expect run_command("rain --help").stdout.contains("--wet")
  })
}

test "a second --limits is refused, so that no limit's row can vanish" with scenarios {
  second = each("--limits daily.csv", "--limits=daily.csv", "--limits limits.csv")
  run = Run { tips: shower(300, seconds_apart: 10, until: at("01:50")) }
  input = saved(run.frames(["01:00", "02:00"]))
  with_tool(() => {
    scenarios.write_file("limits.csv", "{limits_header}7,Wadi Dayqah,60,40\n")
    scenarios.write_file("daily.csv", "{limits_header}7,Wadi Dayqah,1440,100\n")
    period = "--from 2026-10-12T02:00:00Z --to 2026-10-12T02:00:00Z"
    refused = run_command("alert --limits limits.csv {second} {period}", input: input)
    expect (refused.exit_code, refused.stdout) == (2, "")
    expect refused.stderr.contains("--limits was given twice")
  })
}

test "any other option that takes a value is refused a second time too" with scenarios {
  (command, option) = each(
    ("rain in --minutes 5", "--minutes 10"),
    ("rain in {one_hour}", "--from 2026-10-12T00:00:00Z"),
    ("alert in --limits limits.csv {one_hour}", "--to 2026-10-12T03:00:00Z"),
  )

  with_tool(() => {
    refused = run_command("{command} {option}")
    expect (refused.exit_code, refused.stdout) == (2, "")
    expect refused.stderr.contains("{option.cut(' ').0} was given twice")
  })
}

test "nothing is printed if a file can't be read" with scenarios {
  with_tool(() => {
    expect run_command("decode in x")
      == CommandResult { exit_code: 2, stderr: "wadi: \"x\": no such file or folder\n" }
  })
}

test "rain prints no table for the files before one that can't be read" with scenarios {
  north = saved(Run { tips: tips_at(["01:10", "01:15"]) }.frames(["01:00", "02:00"]))
  with_tool(() => {
    scenarios.write_file("north.txt", north)
    expect run_command("rain north.txt south.txt")
      == CommandResult { exit_code: 2, stderr: "wadi: \"south.txt\": no such file or folder\n" }
  })
}

test "a bad limit stops alert before it looks for its frames" with scenarios {
  with_tool(() => {
    scenarios.write_file("limits.csv", "{limits_header}7,Wadi Dayqah,0,40\n")
    expect run_command("alert south.txt --limits limits.csv {one_hour}") == CommandResult {
      exit_code: 2,
      stderr: "wadi: limits.csv:2: the minutes must be a whole number from 1 to 527040\n",
    }
  })
}

test "a reader that goes away ends the tool with 141" with scenarios {
  with_tool(() => {
    process = start_command("decode in")
    process.close_output()
    expect process.wait_for_exit(1m) == 141
  })
}
