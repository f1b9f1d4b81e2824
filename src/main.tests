// These tests run the real main, and the real C code, on a simulated machine.
import server/scenarios { CommandResult, run_command, start_command }

const sample = "01000700036acc5b40000151802fff0000012cb64f"
const sample_row = "7,3,2026-10-12T04:00:00Z,86400,4095,0 300\n"
const decode_header = "gauge,run,sent_at,uptime,total,ages\n"

// Runs a test's commands on a machine that starts with the sample frame in the file "in".
fn with_tool(scene: fn()) {
  scenarios.run(main, autostart: false, files: [("in", sample)], scene)
}

test "decode lists the frames of each file, or of standard input" with scenarios {
  with_tool(() => {
    expect run_command("decode in in")
      == CommandResult { stdout: "{decode_header}{sample_row}{sample_row}" }
    expect run_command("decode", input: "# Wadi Aday\r\n\r\n {sample.upper_ascii()} \r\n")
      == CommandResult { stdout: "{decode_header}{sample_row}" }
    expect run_command("decode", input: "") == CommandResult { stdout: decode_header }
  })
}

test "a damaged line is reported, and the rest are still read" with scenarios {
  with_tool(() => {
    damaged = "static\n{sample[..40]}00\n0100\n{sample}\n"
    expect run_command("decode", input: damaged) == CommandResult {
      exit_code: 1,
      stdout: "{decode_header}{sample_row}",
      stderr: "wadi: stdin:1: the line isn't hex\n"
        + "wadi: stdin:2: the frame's checksum is wrong\n"
        + "wadi: stdin:3: the frame has the wrong length\n",
    }
  })
}

test "nothing is printed if a file can't be read" with scenarios {
  with_tool(() => {
    expect run_command("decode in x")
      == CommandResult { exit_code: 2, stderr: "wadi: \"x\": no such file or folder\n" }
  })
}

test "a reader that goes away ends the tool with 141" with scenarios {
  with_tool(() => {
    process = start_command("decode in")
    process.close_output()
    expect process.wait_for_exit(1m) == 141
  })
}
