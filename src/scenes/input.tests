// How the files of frames and of limits are read, and what `decode` shows of them.
import server/scenarios { CommandResult, run_command }
import /src/main { with_tool }
import /src/simulated { with_clock_moved, with_clock_unset }
import ./story { Run, at, shower, stormy_night, tips_at }
import ./tool {
  Line, LineEnd, alert_header, decode_header, limits_header, one_hour, rain_header, run_alert,
  sample, saved, with_bad_checksum,
}

const sample_row = "7,3,2026-10-12T04:00:00Z,86400,4095,0 300\n"

test "decode lists the frames of each file, or of standard input" with scenarios {
  with_tool(() => {
    expect run_command("decode in in")
      == CommandResult { stdout: "{decode_header}{sample_row}{sample_row}" }
    expect run_command("decode", input: "# Wadi Aday\r\n\r\n {sample.upper_ascii()} \r\n")
      == CommandResult { stdout: "{decode_header}{sample_row}" }
    expect run_command("decode", input: "") == CommandResult { stdout: decode_header }
  })
}

test "decode keeps the frames' order and repeats, and names a damaged line's file" with scenarios {
  run = Run { tips: tips_at(["01:10", "01:15"]) }
  north = saved([run.frame("02:00"), with_clock_unset(run.frame("01:00")), run.frame("02:00")])
  version_two = "02000700016acc311000000e1000004cbb"  // The old encoder only writes version 1.
  south = "{saved([Run { gauge: 8 }.frame("00:15")])}\n{version_two}"
  with_tool(() => {
    scenarios.write_file("north.txt", north)
    scenarios.write_file("south.txt", south)
    expect run_command("decode north.txt south.txt") == CommandResult {
      exit_code: 1,
      stdout: decode_header
        + "7,1,2026-10-12T02:00:00Z,7200,2,2700 3000\n"
        + "7,1,1970-01-01T01:00:00Z,3600,0,\n"
        + "7,1,2026-10-12T02:00:00Z,7200,2,2700 3000\n"
        + "8,1,2026-10-12T00:15:00Z,900,0,\n",
      stderr: "wadi: south.txt:2: the frame's version is unknown\n",
    }
  })
}

test "a damaged line is reported, and the rest are still read" with scenarios {
  with_tool(() => {
    damaged = "static\n{sample[..40]}00\n0100\n{sample}\n"
    expect run_command("decode", input: damaged) == CommandResult {
      exit_code: 1,
      stdout: "{decode_header}{sample_row}",
      stderr: "wadi: stdin:1: the line isn't hex\n"
        + "wadi: stdin:2: the frame's checksum is wrong\n"
        + "wadi: stdin:3: the frame has the wrong length\n",
    }
  })
}

test "a damaged line changes only rain's exit code and messages" with scenarios {
  input = saved(stormy_night())
  with_tool(() => {
    expect run_command("rain", input: "static\n{input}") == CommandResult {
      exit_code: 1,
      stdout: run_command("rain", input: input).stdout,
      stderr: "wadi: stdin:1: the line isn't hex\n",
    }
  })
}

test "a file whose lines end in CR alone is read, although it begins with a comment"
    with scenarios {
  lines = saved(Run { tips: tips_at(["01:00:05"]) }.frames(["01:00", "02:00"])).replace("\n", "\r")
  with_tool(() => {
    scenarios.write_file("frames.txt", "# saved frames\r{lines}\r")
    expect run_command("rain frames.txt") == CommandResult {
      stdout: rain_header
        + "7,interval,2026-10-12T00:00:00Z,2026-10-12T01:00:00Z,dry,0,0.0,restart\n"
        + "7,interval,2026-10-12T01:00:00Z,2026-10-12T02:00:00Z,measured,1,0.2,\n",
    }
  })
}

test "line ends change neither the table nor the line numbers" (
  lines: List<(Line, LineEnd)>,
  is_last_ended: Bool,
) with scenarios {
  var mixed = "", plain = ""
  for index, (line, end) in lines {
    // A CR and then an LF are one line end, so a blank line between them needs a space.
    mixed.add(
      if line is :blank and end is :lf and mixed.ends_with("\r") { " " } else { line.content }
    )
    if is_last_ended or index < lines.size - 1 { mixed.add(end.characters) }
    plain.add("{line.content}\n")
  }

  with_tool(() => {
    for command in ["decode", "rain --minutes 1440"] {
      expect run_command(command, input: mixed) == run_command(command, input: plain)
    }
  })
}

test "alert reads a spreadsheet's limits, and frames that are repeated or damaged" with scenarios {
  limits = "\u{feff}gauge,name,minutes,limit_mm\r\n# upper catchment\r\n\r\n"
    + " 7 , وادي ضيقة , 30 , 1.0 \r\n7,وادي ضيقة,30,1.2\r\n"
  run = Run { tips: shower(5, seconds_apart: 100, until: at("01:08:20")) }
  last = run.frame("02:00")
  fast = with_clock_moved(run.frame("01:15"), 7)
  sound = saved([last, fast, run.frame("01:00"), fast, last])
  frames = "{sound}\n{with_bad_checksum(run.frame("01:15"))}"
  with_tool(() => {
    scenarios.write_file("limits.csv", limits)
    scenarios.write_file("frames.txt", frames)
    period = "--from 2026-10-12T01:00:00Z --to 2026-10-12T02:00:00Z"
    expect run_command("alert frames.txt --limits limits.csv {period}") == CommandResult {
      exit_code: 1,
      stdout: alert_header
        + "7,وادي ضيقة,30,1.0,reached,1.0,1.0,2026-10-12T01:08:20Z,2026-10-12T01:08:20Z,0,\n"
        + "7,وادي ضيقة,30,1.2,below,1.0,1.0,2026-10-12T01:08:20Z,,0,\n",
      stderr: "wadi: frames.txt:6: the frame's checksum is wrong\n",
    }
  })
}

test "a bad limit is reported by its line, and there's no table" with scenarios {
  limits = "7,Wadi Dayqah,60,30\n# next\n7,Wadi Dayqah,15,12.25\n"
  input = saved([Run {}.frame("01:00")])
  with_tool(() => {
    expect run_alert(limits, 0, 1, input) == CommandResult {
      exit_code: 2,
      stderr: "wadi: limits.csv:4: "
        + "the limit must be from 0.1 to 9999.9, with at most one decimal place\n",
    }
  })
}

test "every bad line of the limits is reported, however the lines end" with scenarios {
  end = each(LineEnd.all).characters
  with_tool(() => {
    scenarios.write_file("limits.csv", ["# limits", "7,,60,1", "", "7,,60,1", "7,,0,1"].join(end))
    expect run_command("alert --limits limits.csv {one_hour}", input: "static") == CommandResult {
      exit_code: 2,
      stderr: "wadi: limits.csv:2: the header must be gauge,name,minutes,limit_mm\n"
        + "wadi: limits.csv:5: the minutes must be a whole number from 1 to 527040\n",
    }
  })
}

test "a limits file that's missing, or has no limits, is refused" with scenarios {
  limits = each("", "# none yet\n", limits_header)
  with_tool(() => {
    arguments = "alert in --limits limits.csv {one_hour}"
    expect run_command(arguments)
      == CommandResult { exit_code: 2, stderr: "wadi: \"limits.csv\": no such file or folder\n" }
    scenarios.write_file("limits.csv", limits)
    expect run_command(arguments)
      == CommandResult { exit_code: 2, stderr: "wadi: limits.csv: the file has no limits\n" }
  })
}
